// Sets up a Mapper for a test, and reads its bytes and counts.

import vcache { Frame, Geometry, Mapper, Page, Transfer }

// Returns a new Mapper in which these pages can read and write one frame.
pub fn mapper_with_aliases(geometry: Geometry, frame: Frame, pages: [Page]) -> Mapper {
  var mapper = Mapper.new(geometry)
  for page in pages { mapper.map(page, frame, :read_write) }
  mapper
}

// Most tests start here. Pages 0 and 4 are aligned aliases of frame 0, and page 1 is an unaligned
// one.
pub fn aliased_mapper() -> Mapper {
  geometry = Geometry { pages: 16, frames: 4, colors: 4 }
  mapper_with_aliases(geometry, Frame(0), [Page(0), Page(1), Page(4)])
}

pub fn read_bytes(edit mapper: Mapper, page: Page, offset: Int, size: Size) -> List<u8> {
  var out = unread(size)
  mapper.read(page, offset, edit out)
  out
}

pub fn device_bytes(edit mapper: Mapper, frame: Frame, offset: Int, size: Size) -> List<u8> {
  var out = unread(size)
  mapper.device_read(frame, offset, edit out)
  out
}

pub fn moved_bytes(edit mapper: Mapper, transfer: Transfer, size: Size) -> List<u8> {
  var out = unread(size)
  mapper.move_out(transfer, edit out)
  out
}

// A buffer doesn't start as zeros, or a read that did nothing could pass for one of a new frame.
fn unread(size: Size) -> List<u8> { List.filled(size, u8('?')) }

// Returns the faults, flushes, purges and flushes saved.
pub fn totals(mapper: Mapper) -> (Int, Int, Int, Int) {
  counts = mapper.counts()
  (counts.faults, counts.flushes, counts.purges, counts.flushes_saved())
}
