// Long transfers as an importer sees them, grouped by rule.

import vcache { Direction, Frame, Hold, Mapper, Page, Transfer, page_size }
import ./helpers { aliased_mapper, device_bytes, moved_bytes, read_bytes, totals }

const frame = Frame(0)

type Ending = finish | stop | stop_all

// Begins `count` outbound transfers of a frame's first `length` bytes.
fn begin_saves(edit mapper: Mapper, saved: Frame, count: Size, length: Size = 1) -> List<Transfer> {
  List.filled_by(count, _ => mapper.begin_transfer(saved, 0, length, :outbound))
}

// An outbound transfer delivers the bytes that its range had when it began.

test "a frame that's being saved can be read, but not written until the transfer is finished" {
  var mapper = aliased_mapper()
  mapper.write(Page(0), 0, "hello")
  transfer = mapper.begin_transfer(frame, 0, 5, :outbound)
  expect totals(mapper) == (1, 1, 0, 0)
  expect moved_bytes(edit mapper, transfer, 2) == "he"
  expect mapper.bytes_left(transfer) == 3

  expect read_bytes(edit mapper, Page(1), 0, 5) == "hello"
  expect mapper.access(Page(1)) == :readable
  expect mapper.write(Page(0), 0, "x") fails :busy
  expect mapper.write(Page(1), 100, "x") fails :busy
  expect mapper.finish_transfer(transfer) fails :unfinished

  expect moved_bytes(edit mapper, transfer, 3) == "llo"
  expect mapper.write(Page(0), 0, "x") fails :busy
  mapper.finish_transfer(transfer)
  expect totals(mapper) == (2, 1, 0, 0)

  mapper.write(Page(0), 0, "J")
  expect read_bytes(edit mapper, Page(1), 0, 5) == "Jello"
  expect totals(mapper) == (4, 2, 1, 0)
}

test "a frame can be written again once its failed save is stopped" {
  var mapper = aliased_mapper()
  mapper.write(Page(0), 0, "hello")
  transfer = mapper.begin_transfer(frame, 0, 5, :outbound)
  expect moved_bytes(edit mapper, transfer, 2) == "he"
  expect mapper.stop_transfer(transfer) == 2
  expect totals(mapper) == (1, 1, 0, 0)

  mapper.write(Page(0), 0, "J")
  expect read_bytes(edit mapper, Page(4), 0, 5) == "Jello"
  expect totals(mapper) == (3, 1, 0, 1)
}

// An inbound transfer writes the bytes that it moves and no others, however it ends.

test "filling a part of a frame keeps the rest, and holds all of it" {
  var mapper = aliased_mapper()
  mapper.write(Page(0), 0, "hello")
  expect read_bytes(edit mapper, Page(1), 0, 5) == "hello"
  transfer = mapper.begin_transfer(frame, 1, 2, :inbound)
  expect totals(mapper) == (2, 1, 0, 1)
  expect mapper.status(frame, 0) == :empty and mapper.status(frame, 1) == :stale
  expect mapper.access(Page(1)) == :closed
  expect read_bytes(edit mapper, Page(1), 4000, 1) fails :busy
  expect device_bytes(edit mapper, frame, 4000, 1) fails :busy

  mapper.move_in(transfer, "E")
  mapper.move_in(transfer, "L")
  mapper.finish_transfer(transfer)
  expect totals(mapper) == (2, 1, 0, 1)
  expect read_bytes(edit mapper, Page(1), 0, 5) == "hELlo"
  expect totals(mapper) == (3, 1, 1, 0)
}

test "filling a whole frame in pieces flushes its dirty lines first" {
  var mapper = aliased_mapper()
  mapper.write(Page(0), 0, "hello")
  transfer = mapper.begin_transfer(frame, 0, 4096, :inbound)
  expect totals(mapper) == (1, 1, 0, 0)
  for _ in 0..8 { mapper.move_in(transfer, [7; 512]) }
  mapper.finish_transfer(transfer)
  expect read_bytes(edit mapper, Page(4), 0, 4096) == [7; 4096]
  expect totals(mapper) == (2, 1, 0, 0)
}

test "a short packet is stopped, and the rest of its range is as it was" {
  var mapper = aliased_mapper()
  mapper.write(Page(0), 0, "hello")
  expect read_bytes(edit mapper, Page(1), 0, 5) == "hello"
  transfer = mapper.begin_transfer(frame, 0, 1536, :inbound)
  expect totals(mapper) == (2, 1, 0, 1)
  mapper.move_in(transfer, "J")
  expect mapper.finish_transfer(transfer) fails :unfinished

  expect mapper.stop_transfer(transfer) == 1
  expect mapper.hold(frame) == :free and mapper.access(Page(1)) == :closed
  expect totals(mapper) == (2, 1, 0, 1)
  expect read_bytes(edit mapper, Page(1), 0, 5) == "Jello"
  expect totals(mapper) == (3, 1, 1, 0)
}

test "a transfer of a whole frame is stopped after three sectors of eight" {
  var mapper = aliased_mapper()
  transfer = mapper.begin_transfer(frame, 0, 4096, :inbound)
  for _ in 0..3 { mapper.move_in(transfer, [7; 512]) }
  expect mapper.stop_transfer(transfer) == 1536
  expect read_bytes(edit mapper, Page(0), 1535, 2) == [7, 0]
  expect totals(mapper) == (1, 0, 0, 0)
}

test "stopping a transfer of a whole frame keeps the latest write to the part it didn't reach" {
  var mapper = aliased_mapper()
  mapper.write(Page(0), 0, "hello")
  transfer = mapper.begin_transfer(frame, 0, page_size, :inbound)
  mapper.move_in(transfer, "J")
  before = mapper.counts()
  expect mapper.stop_transfer(transfer) == 1
  expect mapper.counts() == before
  expect read_bytes(edit mapper, each(Page(0), Page(1)), 0, 5) == "Jello"
  expect device_bytes(edit mapper, frame, 0, 5) == "Jello"
}

test "a dead driver's transfers are all stopped, and the bytes that they moved stay" {
  var mapper = aliased_mapper()
  mapper.write(Page(0), 0, "hello")
  first = mapper.begin_transfer(frame, 0, 2, :inbound)
  _ = mapper.begin_transfer(frame, 2, 3, :inbound)
  mapper.move_in(first, "J")

  expect mapper.stop_all(frame) == 2
  expect mapper.hold(frame) == :free and mapper.access(Page(0)) == :closed
  expect totals(mapper) == (1, 1, 0, 0)
  expect read_bytes(edit mapper, Page(1), 0, 5) == "Jello"
  expect totals(mapper) == (2, 1, 0, 0)
}

// A frame is held until the last of its transfers has ended.

test "two sectors of a frame are filled at once, and it's held until both are finished" {
  var mapper = aliased_mapper()
  first = mapper.begin_transfer(frame, 0, 512, :inbound)
  second = mapper.begin_transfer(frame, 512, 512, :inbound)
  expect mapper.hold(frame) == :held(:inbound, 2)
  expect mapper.begin_transfer(frame, 1023, 2, :inbound) fails :busy
  expect mapper.device_write(frame, 0, [9; 4096]) fails :busy
  expect mapper.begin_transfer(frame, 2048, 1, :outbound) fails :busy
  mapper.device_write(frame, 1024, [9])

  mapper.move_in(second, [2; 512])
  mapper.finish_transfer(second)
  expect read_bytes(edit mapper, Page(0), 512, 1) fails :busy

  mapper.move_in(first, [1; 512])
  mapper.finish_transfer(first)
  expect mapper.hold(frame) == :free
  expect read_bytes(edit mapper, Page(0), 511, 2) == [1, 2]
  expect totals(mapper) == (1, 0, 0, 0)
}

test "a stopped transfer's range can be tried again, while the frame's other transfer goes on" {
  var mapper = aliased_mapper()
  first = mapper.begin_transfer(frame, 0, 512, :inbound)
  second = mapper.begin_transfer(frame, 512, 512, :inbound)
  mapper.move_in(first, "ab")
  expect mapper.stop_transfer(first) == 2
  expect mapper.hold(frame) == :held(:inbound, 1)
  expect read_bytes(edit mapper, Page(0), 0, 1) fails :busy

  expect mapper.begin_transfer(frame, 2, 511, :inbound) fails :busy
  retry = mapper.begin_transfer(frame, 2, 510, :inbound)
  mapper.move_in(retry, "c")
  expect mapper.stop_transfer(retry) == 1
  expect mapper.stop_transfer(second) == 0
  expect mapper.hold(frame) == :free
  expect read_bytes(edit mapper, Page(0), 0, 4) == [u8('a'), 'b', 'c', 0]
  expect totals(mapper) == (1, 0, 0, 0)
}

test "changing a held frame's mappings neither ends the hold nor opens a page for writing" {
  var mapper = aliased_mapper()
  mapper.write(Page(0), 0, "hello")
  transfer = mapper.begin_transfer(frame, 0, 5, :outbound)
  mapper.unmap_all(frame)
  mapper.map(Page(8), frame, :read_only)
  expect read_bytes(edit mapper, Page(8), 0, 5) == "hello"
  mapper.protect(Page(8), :read_write)
  expect mapper.access(Page(8)) == :readable
  expect mapper.write(Page(8), 0, "x") fails :busy
  expect mapper.hold(frame) == :held(:outbound, 1) and mapper.bytes_left(transfer) == 5
}

test "a free frame has no transfers to stop, and stays as it was" {
  var mapper = aliased_mapper()
  mapper.write(Page(0), 0, "hello")
  expect mapper.stop_all(frame) == 0
  expect mapper.stop_all(each(Frame(4), Frame(0xffff_ffff))) fails :no_such_frame
  expect mapper.access(Page(0)) == :writable
  expect mapper.status(frame, 0) == :dirty and mapper.status(frame, 7) == :empty
  expect totals(mapper) == (1, 0, 0, 0)
}

// A transfer never changes a frame's owner, or shows a new owner the old one's bytes.

test "a frame whose owner has left isn't reused until its saves have ended" {
  var mapper = aliased_mapper()
  (ending, count, length) =
    each((Ending.finish, 1, 5), (Ending.stop, 1, 5), (Ending.stop_all, 256, 1))
  mapper.write(Page(0), 0, "hello")
  saves = begin_saves(edit mapper, frame, count, length)
  mapper.unmap_all(frame)
  expect mapper.reuse(Page(2), frame) fails :busy
  expect mapper.mapping(Page(2)) is none

  match ending {
    :finish => {
      expect moved_bytes(edit mapper, saves[0], 5) == "hello"
      mapper.finish_transfer(saves[0])
    }
    :stop => expect mapper.stop_transfer(saves[0]) == 0
    :stop_all => expect mapper.stop_all(frame) == 256
  }

  mapper.reuse(Page(2), frame)
  expect read_bytes(edit mapper, Page(2), 0, 4096) == [0; 4096]
  expect totals(mapper) == (2, 1, 0, 0)
}

test "an old owner's bytes stay hidden while a transfer fills the whole frame" {
  var mapper = aliased_mapper()
  mapper.device_write(frame, 4000, "secret")
  mapper.reuse(Page(2), frame)
  transfer = mapper.begin_transfer(frame, 0, page_size, :inbound)
  mapper.move_in(transfer, [7; 4000])
  expect mapper.finish_transfer(transfer) fails :unfinished
  expect read_bytes(edit mapper, Page(2), 4000, 6) fails :busy
  expect device_bytes(edit mapper, frame, 4000, 6) fails :busy
  expect mapper.begin_transfer(frame, 4000, 6, :outbound) fails :busy
  expect moved_bytes(edit mapper, transfer, 6) fails :wrong_direction
}

test "stopping a transfer of a reused frame doesn't uncover its old owner's bytes" {
  var mapper = aliased_mapper()
  mapper.device_write(frame, 4000, "secret")
  mapper.reuse(Page(2), frame)
  transfer = mapper.begin_transfer(frame, 0, page_size, :inbound)
  moved = each(0, 60, 4000)
  mapper.move_in(transfer, List.filled(moved, u8(7)))
  expect mapper.stop_transfer(transfer) == moved
  expect read_bytes(edit mapper, Page(2), 4000, 6) == [0; 6]
  expect device_bytes(edit mapper, frame, 4000, 6) == [0; 6]
}

test "a disk that fails halfway leaves a reused frame's new owner with zeros" {
  var mapper = aliased_mapper()
  mapper.write(Page(0), 512, "secret")
  mapper.reuse(Page(2), frame)
  transfer = mapper.begin_transfer(frame, 0, 4096, :inbound)
  mapper.move_in(transfer, [7; 512])
  expect mapper.stop_all(frame) == 1
  expect read_bytes(edit mapper, Page(2), 511, 7) == [7, 0, 0, 0, 0, 0, 0]
  expect totals(mapper) == (3, 1, 1, 0)
}

test "a disk that fails halfway leaves an unmapped frame's owner with the rest of its bytes" {
  var mapper = aliased_mapper()
  mapper.write(Page(0), 512, "secret")
  mapper.unmap_all(frame)
  transfer = mapper.begin_transfer(frame, 0, 4096, :inbound)
  mapper.move_in(transfer, [7; 512])
  expect mapper.stop_all(frame) == 1
  mapper.map(Page(0), frame, :read_write)
  expect read_bytes(edit mapper, Page(0), 511, 7) == concat([[7], "secret"])
  expect totals(mapper) == (2, 1, 0, 0)
}

// Once a transfer has ended, its handle is never good again.

fn expect_bad_handle(edit mapper: Mapper, transfer: Transfer) {
  var buffer = [u8(8), 9]
  expect mapper.move_in(transfer, "x") fails :no_such_transfer
  for size in [1, 2] {
    expect mapper.move_out(transfer, edit buffer[..size]) fails :no_such_transfer
  }

  expect buffer == [8, 9]
  expect mapper.finish_transfer(transfer) fails :no_such_transfer
  expect mapper.stop_transfer(transfer) fails :no_such_transfer
  expect mapper.bytes_left(transfer) fails :no_such_transfer
}

test "a late interrupt can't use its handle on the next transfer, however its own ended" {
  var mapper = aliased_mapper(), buffer = [u8(8), 9]
  first = mapper.begin_transfer(frame, 0, 1, :inbound)
  mapper.move_in(first, "a")
  match each(Ending.all) {
    :finish => mapper.finish_transfer(first)
    :stop => expect mapper.stop_transfer(first) == 1
    :stop_all => expect mapper.stop_all(frame) == 1
  }

  second = mapper.begin_transfer(frame, 0, 1, :inbound)
  expect_bad_handle(edit mapper, first)

  // The next transfer is as it began, and is refused only for its own mistakes.
  expect mapper.move_out(second, edit buffer) fails :wrong_direction
  expect buffer == [8, 9]
  expect mapper.move_in(second, "bc") fails :past_end
  expect mapper.bytes_left(second) == 1
  mapper.move_in(second, "b")
  mapper.finish_transfer(second)
  expect_bad_handle(edit mapper, second)
  expect read_bytes(edit mapper, Page(0), 0, 1) == "b"
}

test "stopping all of a frame's transfers ends their handles, and another frame's goes on" {
  var mapper = aliased_mapper()
  first = mapper.begin_transfer(frame, 0, 2, :inbound)
  elsewhere = mapper.begin_transfer(Frame(1), 0, 2, :inbound)
  second = mapper.begin_transfer(frame, 2, 2, :inbound)
  mapper.move_in(elsewhere, "b")
  expect mapper.stop_all(frame) == 2

  later = mapper.begin_transfer(frame, 0, 4, :inbound)
  for stopped in [first, second] { expect_bad_handle(edit mapper, stopped) }
  expect mapper.bytes_left(later) == 4 and mapper.bytes_left(elsewhere) == 1
  expect mapper.hold(Frame(1)) == :held(:inbound, 1)
}

// The table has 256 places.

test "256 transfers can be unfinished, and instant ones don't count" {
  var mapper = aliased_mapper()
  _ = begin_saves(edit mapper, frame, 256)
  expect mapper.hold(frame) == :held(:outbound, 256)
  expect mapper.begin_transfer(Frame(1), 0, 1, :outbound) fails :too_many_transfers
  expect mapper.begin_transfer(frame, 0, 1, :inbound) fails :busy
  expect device_bytes(edit mapper, frame, 0, 1) == [0]
}

test "a transfer gives up its place however it ends, and the next one there has a new handle" {
  var mapper = aliased_mapper()
  saves = begin_saves(edit mapper, frame, 256)
  expect mapper.begin_transfer(Frame(1), 0, 1, :outbound) fails :too_many_transfers

  (ending, transfer) = (each(Ending.all), saves[each(0, 100, 255)])
  match ending {
    :finish => {
      expect moved_bytes(edit mapper, transfer, 1) == [0]
      mapper.finish_transfer(transfer)
    }
    :stop => expect mapper.stop_transfer(transfer) == 0
    :stop_all => expect mapper.stop_all(frame) == 256
  }

  (freed, hold) = if ending == :stop_all {
    (256, Hold.free)
  } else {
    (1, Hold.held(:outbound, 255))
  }

  expect mapper.hold(frame) == hold
  expect not begin_saves(edit mapper, Frame(1), freed).has(transfer)
  expect mapper.begin_transfer(Frame(1), 0, 1, :outbound) fails :too_many_transfers
}

test "one transfer too many keeps the dirty lines that it would have flushed" {
  var mapper = aliased_mapper()
  mapper.write(Page(0), 0, "hello")
  _ = begin_saves(edit mapper, Frame(1), 256)
  expect mapper.begin_transfer(frame, 0, page_size, :inbound) fails :too_many_transfers
  expect read_bytes(edit mapper, Page(0), 0, 5) == "hello"
  expect totals(mapper) == (1, 0, 0, 0)
}

test "when two frames share a full table, stopping all of one's gives up just its places" {
  var mapper = aliased_mapper(), handles = List<Transfer>()
  for turn in 0..256 {
    handles.push(mapper.begin_transfer(Frame(u32(turn % 2)), 0, 1, :outbound))
  }

  expect mapper.stop_all(Frame(1)) == 128
  expect mapper.hold(Frame(0)) == :held(:outbound, 128)
  expect mapper.bytes_left(handles[255]) fails :no_such_transfer
  expect mapper.bytes_left(handles[254]) == 1

  _ = begin_saves(edit mapper, Frame(2), 128)
  expect mapper.begin_transfer(Frame(2), 0, 1, :outbound) fails :too_many_transfers
}

// A refusal names the first thing that's wrong with a call.

test "busy comes after a call's other refusals, and none of them is a fault" {
  var mapper = aliased_mapper()
  mapper.protect(Page(4), :read_only)
  _ = mapper.begin_transfer(frame, 0, 1, :inbound)
  expect mapper.write(Page(4), 0, "x") fails :not_writable
  expect read_bytes(edit mapper, Page(0), 4095, 2) fails :outside_page
  expect read_bytes(edit mapper, Page(0), 0, 0) fails :busy
  expect mapper.reuse(Page(16), frame) fails :no_such_page
  expect mapper.begin_transfer(Frame(4), 0, 1, :outbound) fails :no_such_frame
  expect mapper.begin_transfer(frame, 0, 4097, :outbound) fails :outside_page
  expect mapper.begin_transfer(frame, 0, 0, :outbound) fails :no_bytes
  expect mapper.hold(Frame(4)) fails :no_such_frame
  expect totals(mapper) == (0, 0, 0, 0)
}

test "a negative or huge offset or length is outside the page" {
  var mapper = aliased_mapper()
  direction = each(Direction.all)
  bad = each(Int.min_value(), -1, page_size + 1, 1 << 56, Int.max_value())
  for other in [0, 1, bad] {
    expect mapper.begin_transfer(frame, bad, other, direction) fails :outside_page
    expect mapper.begin_transfer(frame, other, bad, direction) fails :outside_page
  }
}

test "a write of no bytes can be busy, but overlaps nothing" {
  var mapper = aliased_mapper()
  _ = mapper.begin_transfer(frame, 0, page_size, :inbound)
  _ = mapper.begin_transfer(Frame(1), 0, 1, :outbound)
  mapper.device_write(frame, 100, "")
  expect mapper.write(Page(0), 100, "") fails :busy
  expect mapper.device_write(Frame(1), 100, "") fails :busy
}

test "a piece of no bytes moves nothing, and is refused as any other would be" {
  var mapper = aliased_mapper()
  transfer = mapper.begin_transfer(frame, 0, 1, :inbound)
  mapper.move_in(transfer, "")
  expect mapper.bytes_left(transfer) == 1
  mapper.move_in(transfer, "a")
  mapper.move_in(transfer, "")
  expect moved_bytes(edit mapper, transfer, 0) fails :wrong_direction
  mapper.finish_transfer(transfer)
  expect mapper.move_in(transfer, "") fails :no_such_transfer
  expect totals(mapper) == (0, 0, 0, 0)
}
