type PageNumber = u32 where it < 6
type FrameNumber = u32 where it < 2

fn AliasLists.pages_of(self, frame: Frame) -> List<Page> {
  var pages = List<Page>(), cursor = @first(frame)
  while cursor is some(page) {
    pages.push(page)
    cursor = @next(page)
  }

  pages
}

// A step removes its page if that's in a list, and otherwise adds it to its frame's.
test "the links agree with plain lists" (steps: List<(PageNumber, FrameNumber)>) {
  var lists = AliasLists.new(6, 2), model = [List<Page>(), List<Page>()]
  for (number, frame) in steps {
    page = Page(number)
    if model.find_where(pages => pages.has(page)) is some(owner) {
      lists.remove(Frame(u32(owner)), page)
      model[owner].retain(other => other != page)
    } else {
      lists.add(Frame(frame), page)
      model[frame].insert(0, page)
    }

    for owner, pages in model { expect lists.pages_of(Frame(u32(owner))) == pages }
  }
}
