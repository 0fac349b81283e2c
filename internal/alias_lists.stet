// A list of pages for each frame, where no page is in two lists. The links are in a table that's
// indexed by page, so adding and removing take constant time and never allocate.

import ./units { Frame, PackedPage, Page, no_page }

type Neighbors { previous: PackedPage = no_page, next: PackedPage = no_page }

pub type AliasLists { heads: List<PackedPage>, neighbors: List<Neighbors> }

pub fn AliasLists.new(pages: u32, frames: u32) -> AliasLists {
  AliasLists { heads: List.filled(frames, no_page), neighbors: List.filled(pages, Neighbors {}) }
}

pub fn AliasLists.first(self, frame: Frame) -> Page? { page_at(@heads[Int(frame)]) }

// Returns the page after one that's in a list.
pub fn AliasLists.next(self, page: Page) -> Page? { page_at(@neighbors[Int(page)].next) }

// Puts a page that's in no list at the front of a frame's.
pub fn AliasLists.add(edit self, frame: Frame, page: Page) {
  next = @heads[Int(frame)]
  if next != no_page { @neighbors[next].previous = u32(page) }
  @neighbors[Int(page)] = Neighbors { next }
  @heads[Int(frame)] = u32(page)
}

// Takes a page out of a frame's list, which it has to be in.
pub fn AliasLists.remove(edit self, frame: Frame, page: Page) {
  Neighbors { previous, next } = @neighbors[Int(page)]
  if previous == no_page { @heads[Int(frame)] = next } else { @neighbors[previous].next = next }
  if next != no_page { @neighbors[next].previous = previous }
}

fn page_at(link: PackedPage) -> Page? {
  if link == no_page { none } else { Page(link) }
}
