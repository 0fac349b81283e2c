// A list of pages for each frame, where no page is in two lists. The links are in a table that's
// indexed by page, so adding and removing take constant time and never allocate.

import ./units { Frame, PackedPage, Page, no_page }

type Neighbors { previous: PackedPage = no_page, next: PackedPage = no_page }

// Where a page is, for the proofs alone. Ranks fall from the front of a list to its back.
spec data Place { frame: Frame?, rank: Int }

pub type AliasLists {
  heads: List<PackedPage>,
  neighbors: List<Neighbors>,
  places: ProofOnly<List<Place>>,
}
  claim @places.size == @neighbors.size <= no_page
  claim every page: Page { @rank(page) >= 0 }
  claim every frame: Frame { @has_sound_head(frame) }
  claim every page: Page {
    if @frame_of(page) is some(frame) { @has_sound_links(page, frame) }
  }
  claim every page: Page, other: Page {
    if page != other and @frame_of(page) is not none and @frame_of(page) == @frame_of(other) {
      @rank(other) > @rank(page) or @reaches(@after(page), other)
    }
  }

pub fn AliasLists.new(pages: u32, frames: u32) -> AliasLists {
  claim result.has_size(pages, frames)
  claim every page: Page { result.frame_of(page) is none }

  AliasLists {
    heads: List.filled(frames, no_page),
    neighbors: List.filled(pages, Neighbors {}),
    places: proof_only(range_list(0, pages).map(_ => Place { frame: none, rank: 0 })),
  }
}

pub fn AliasLists.first(self, frame: Frame) -> Page? {
  require Int(frame) < @heads.size
  claim if result is some(page) { @frame_of(page) == frame }
  claim every page: Page {
    if @frame_of(page) == frame { @reaches(result, page) }
  }

  page_at(@heads[Int(frame)])
}

pub fn AliasLists.next(self, page: Page) -> Page? {
  proved require @frame_of(page) is not none
  claim if result is some(next) {
    @frame_of(next) == @frame_of(page) and @rank(next) < @rank(page)
  }

  claim every other: Page {
    if other != page and @frame_of(other) == @frame_of(page) and @reaches(page, other) {
      @reaches(result, other)
    }
  }

  page_at(@neighbors[Int(page)].next)
}

// Puts a page at the front of a frame's list.
pub fn AliasLists.add(edit self, frame: Frame, page: Page) {
  require Int(frame) < @heads.size, Int(page) < @neighbors.size
  proved require @frame_of(page) is none
  claim every other: Page {
    @frame_of(other) == if other == page { some(frame) } else { (old self).frame_of(other) }
  }

  next = @heads[Int(frame)]
  @places = proof_only(with_place(@places, page, Place { frame, rank: @rank(Page(next)) + 1 }))
  if next != no_page { @neighbors[next].previous = u32(page) }
  @neighbors[Int(page)] = Neighbors { next }
  @heads[Int(frame)] = u32(page)
}

pub fn AliasLists.remove(edit self, frame: Frame, page: Page) {
  proved require @frame_of(page) == frame
  claim every other: Page {
    @frame_of(other) == if other == page { none } else { (old self).frame_of(other) }
  }

  claim every other: Page { @rank(other) == (old self).rank(other) }

  @places = proof_only(with_place(@places, page, Place { frame: none, rank: @rank(page) }))
  Neighbors { previous, next } = @neighbors[Int(page)]
  if previous == no_page { @heads[Int(frame)] = next } else { @neighbors[previous].next = next }
  if next != no_page { @neighbors[next].previous = previous }
}

fn page_at(link: PackedPage) -> Page? {
  if link == no_page { none } else { Page(link) }
}

// The claims above are written in these terms, which are never compiled.

pub spec fn AliasLists.has_size(self, pages: Int, frames: Int) -> Bool {
  @neighbors.size == pages and @heads.size == frames
}

// The frame whose list a page is in.
pub spec fn AliasLists.frame_of(self, page: Page) -> Frame? {
  if Int(page) < @places.size { @places[Int(page)].frame } else { none }
}

pub spec fn AliasLists.rank(self, page: Page) -> Int {
  if Int(page) < @places.size { @places[Int(page)].rank } else { 0 }
}

// Whether a walk that has got to `cursor` has yet to visit a page of the same list.
pub spec fn AliasLists.reaches(self, cursor: Page?, page: Page) -> Bool {
  cursor is some(start) and @rank(page) <= @rank(start)
}

// A limit on the pages that a walk has yet to visit.
pub spec fn AliasLists.steps_left(self, cursor: Page?) -> Int {
  if cursor is some(page) { @rank(page) + 1 } else { 0 }
}

spec fn AliasLists.after(self, page: Page) -> Page? {
  if Int(page) < @neighbors.size { page_at(@neighbors[Int(page)].next) } else { none }
}

spec fn AliasLists.before(self, page: Page) -> Page? {
  if Int(page) < @neighbors.size { page_at(@neighbors[Int(page)].previous) } else { none }
}

spec fn AliasLists.head(self, frame: Frame) -> Page? {
  if Int(frame) < @heads.size { page_at(@heads[Int(frame)]) } else { none }
}

spec fn AliasLists.has_sound_head(self, frame: Frame) -> Bool {
  if @head(frame) is some(head) { @frame_of(head) == frame and @before(head) is none } else { true }
}

spec fn AliasLists.has_sound_links(self, page: Page, frame: Frame) -> Bool {
  is_sound_ahead = match @after(page) {
    some(next) => @frame_of(next) == frame and @before(next) == page and @rank(next) < @rank(page)
    none => true
  }

  is_sound_behind = match @before(page) {
    some(previous) => @frame_of(previous) == frame and @after(previous) == page
    none => @head(frame) == page
  }

  is_sound_ahead and is_sound_behind and @reaches(@head(frame), page)
}

spec fn with_place(places: [Place], page: Page, place: Place) -> [Place] {
  claim result.size == places.size
  claim every at in 0..places.size {
    result[at] == if at == Int(page) { place } else { places[at] }
  }

  range_list(0, places.size).map(at => if at == Int(page) { place } else { places[at] })
}
