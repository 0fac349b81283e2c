// Transfers that take time, as an importer sees them.

import vcache { Direction, Frame, Geometry, Mapper, Page, Transfer, page_size }

const frame = Frame(0)

fn aliased_mapper() -> Mapper {
  var mapper = Mapper.new(Geometry { pages: 16, frames: 4, colors: 4 })
  for page in [Page(0), Page(1), Page(4)] { mapper.map(page, frame, :read_write) }
  mapper
}

fn read_bytes(edit mapper: Mapper, page: Page, offset: Int, size: Size) -> List<u8> {
  var out = List.filled(size, u8('?'))
  mapper.read(page, offset, edit out)
  out
}

fn device_bytes(edit mapper: Mapper, offset: Int, size: Size) -> List<u8> {
  var out = List.filled(size, u8('?'))
  mapper.device_read(frame, offset, edit out)
  out
}

// Returns the faults, flushes, purges and flushes saved.
fn totals(mapper: Mapper) -> (Int, Int, Int, Int) {
  counts = mapper.counts()
  (counts.faults, counts.flushes, counts.purges, counts.flushes_saved())
}

test "busy comes after a call's other refusals, and none of them is a fault" {
  var mapper = aliased_mapper()
  mapper.protect(Page(4), :read_only)
  _ = mapper.begin_transfer(frame, 0, 1, :inbound)
  expect mapper.write(Page(4), 0, "x") fails :not_writable
  expect read_bytes(edit mapper, Page(0), 4095, 2) fails :outside_page
  expect read_bytes(edit mapper, Page(0), 0, 0) fails :busy
  expect mapper.reuse(Page(16), frame) fails :no_such_page
  expect mapper.begin_transfer(Frame(4), 0, 1, :outbound) fails :no_such_frame
  expect mapper.begin_transfer(frame, 0, 4097, :outbound) fails :outside_page
  expect mapper.begin_transfer(frame, 0, 0, :outbound) fails :no_bytes
  expect mapper.hold(Frame(4)) fails :no_such_frame
  expect totals(mapper) == (0, 0, 0, 0)
}

test "a negative or huge offset or length is outside the page" {
  var mapper = aliased_mapper()
  direction = each(Direction.all)
  bad = each(Int.min_value(), -1, page_size + 1, 1 << 56, Int.max_value())
  for other in [0, 1, bad] {
    expect mapper.begin_transfer(frame, bad, other, direction) fails :outside_page
    expect mapper.begin_transfer(frame, other, bad, direction) fails :outside_page
  }
}

test "a write of no bytes can be busy, but overlaps nothing" {
  var mapper = aliased_mapper()
  _ = mapper.begin_transfer(frame, 0, page_size, :inbound)
  _ = mapper.begin_transfer(Frame(1), 0, 1, :outbound)
  mapper.device_write(frame, 100, "")
  expect mapper.write(Page(0), 100, "") fails :busy
  expect mapper.device_write(Frame(1), 100, "") fails :busy
}

test "changing a held frame's mappings neither ends the hold nor opens a page for writing" {
  var mapper = aliased_mapper()
  mapper.write(Page(0), 0, "hello")
  transfer = mapper.begin_transfer(frame, 0, 5, :outbound)
  mapper.unmap_all(frame)
  mapper.map(Page(8), frame, :read_only)
  expect read_bytes(edit mapper, Page(8), 0, 5) == "hello"
  mapper.protect(Page(8), :read_write)
  expect mapper.access(Page(8)) == :readable
  expect mapper.write(Page(8), 0, "x") fails :busy
  expect mapper.hold(frame) == :held(:outbound, 1) and mapper.bytes_left(transfer) == 5
}
