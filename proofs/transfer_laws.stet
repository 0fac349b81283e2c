// The rules for long transfers. Each has any calls come between a transfer's pieces.
part of proved

// An outbound transfer delivers exactly the bytes that its range had when it began. It begins one,
// makes the calls, and returns the handle and all that was moved by it.
pub fn bytes_delivered(
  edit mapper: Mapper,
  frame: Frame,
  offset: Int,
  length: Int,
  calls: [Call],
) -> (Transfer, List<u8>) {
  proved require mapper.is_coherent()
  claim succeeds == ((old mapper).reason_not_to_begin(frame, :outbound, offset, length) is none)
  claim if succeeds { make.calls.size == calls.size }
  claim if succeeds { (old mapper).has_bytes(frame, offset, result.1) }
  claim if succeeds {
    result.1.size == length - (mapper.progress(result.0)?.bytes_left() else 0)
      or (result.1.size < length and mapper.has_ended(result.0) and stops(calls, result.0, frame))
  }

  transfer = mapper.begin_transfer(frame, offset, length, :outbound)
  var delivered = List<u8>()
  for done, call in calls {
    // Each piece is right because the frame can't change until the transfer ends.
    invariant (old mapper).has_bytes(frame, offset, delivered)
    invariant if mapper.has_ended(transfer) {
      delivered.size == length
        or (delivered.size < length and stops(calls[..done], transfer, frame))
    } else {
      has_moved(mapper, transfer, frame, :outbound, offset, length, delivered.size)
    }

    invariant mapper.has_ended(transfer)
      or every at: Offset { mapper.byte_at(frame, at) == (old mapper).byte_at(frame, at) }

    delivered.extend(piece_moved(edit mapper, call, transfer))
  }

  (transfer, delivered)
}

// When an inbound transfer ends, its range has exactly what its device wrote, which is all of it
// unless it was stopped. It begins one, and makes the calls until one of them ends it. Then it
// returns the handle and all that was moved by it.
pub fn bytes_received(
  edit mapper: Mapper,
  frame: Frame,
  offset: Int,
  length: Int,
  calls: [Call],
) -> (Transfer, List<u8>)? {
  proved require mapper.is_coherent()
  claim succeeds == ((old mapper).reason_not_to_begin(frame, :inbound, offset, length) is none)
  claim if succeeds and result is some((transfer, bytes)) {
    (bytes.size == length or (bytes.size < length and stops(calls, transfer, frame)))
      and mapper.has_bytes(frame, offset, bytes)
  }

  claim if succeeds and result is none { mapper.holders(frame, :inbound) > 0 }
  claim if succeeds and result is none { make.calls.size == calls.size }

  transfer = mapper.begin_transfer(frame, offset, length, :inbound)
  var received = List<u8>()
  for call in calls {
    // The pieces that have arrived stay as they were written.
    invariant mapper.has_bytes(frame, offset, received)
    invariant has_moved(mapper, transfer, frame, :inbound, offset, length, received.size)

    received.extend(piece_moved(edit mapper, call, transfer))
    if mapper.progress(transfer) is none { return (transfer, received) }
  }

  none
}

// Stopping returns exactly the number of bytes that a transfer moved, and those bytes stay. It
// begins one, makes the calls, and stops it. It returns the handle, all that was moved by it, and
// what stopping returned, unless that was refused.
pub fn bytes_until_stopped(
  edit mapper: Mapper,
  frame: Frame,
  offset: Int,
  length: Int,
  direction: Direction,
  calls: [Call],
) -> (Transfer, List<u8>, Size?) {
  proved require mapper.is_coherent()
  claim succeeds == ((old mapper).reason_not_to_begin(frame, direction, offset, length) is none)
  claim if succeeds { make.calls.size == calls.size }
  claim if succeeds and result.2 is some(count) {
    count == result.1.size and mapper.has_bytes(frame, offset, result.1)
  }

  // Stopping another transfer never ends this one, and nor does stopping all of another frame's.
  claim if succeeds and result.2 is none {
    any call in calls { ends(call, result.0, frame) }
  }

  transfer = mapper.begin_transfer(frame, offset, length, direction)
  var moved = List<u8>()
  for done, call in calls {
    // Until the transfer ends, its progress counts just its own pieces, and nothing changes those.
    invariant if mapper.has_ended(transfer) {
      any made in calls[..done] { ends(made, transfer, frame) }
    } else {
      has_moved(mapper, transfer, frame, direction, offset, length, moved.size)
        and mapper.has_bytes(frame, offset, moved)
    }

    moved.extend(piece_moved(edit mapper, call, transfer))
  }

  count = mapper.stop_transfer(transfer) catch _ { return (transfer, moved, none) }
  (transfer, moved, count)
}

// Nothing reads a frame while it has an unfinished inbound transfer.
pub fn bytes_read_while_filling(edit mapper: Mapper, transfer: Transfer, call: Call) -> List<u8> {
  claim if succeeds and result.size > 0 and (old mapper).progress(transfer) is some(progress) {
    progress.direction == :outbound or progress.frame != frame_of(old mapper, call)
  }

  make(edit mapper, call)
}

// A page never reports access that a hold would refuse.
pub proof fn access_suits_hold(mapper: Mapper, page: Page, transfer: Transfer) {
  claim if mapper.progress(transfer) is some(progress)
      and mapper.mapping(page)?.frame == progress.frame {
    mapper.access(page) == :closed
      or (mapper.access(page) == :readable and progress.direction == :outbound)
  }
}

// A transfer's handle is never good again once any call has ended it, whatever has begun since. It
// makes `ending` and then the calls, and returns whether the handle is bad.
pub fn is_bad_after_ending(
  edit mapper: Mapper,
  transfer: Transfer,
  ending: Call,
  calls: [Call],
) -> Bool {
  spec progress = (old mapper).progress(transfer)
  spec is_ending = progress is some(earlier) and ends(ending, transfer, earlier.frame)

  claim if ending == :finish_transfer(transfer) { succeeds == (progress?.bytes_left() == 0) }
  claim if ending == :stop_transfer(transfer) { succeeds == (progress is not none) }
  claim if progress is some(earlier) and ending == :stop_all(earlier.frame) { succeeds }
  claim if succeeds { make.calls.size == 1 + calls.size }
  claim if succeeds and is_ending { result }

  _ = make(edit mapper, ending)
  for call in calls {
    invariant if is_ending { mapper.has_ended(transfer) }

    _ = make(edit mapper, call) catch _ { continue }
  }

  mapper.progress(transfer) is none
}

// A stopped transfer holds nothing, and takes no other's hold with it. It stops one, and returns
// its frame's hold.
pub fn hold_after_stopping(edit mapper: Mapper, transfer: Transfer) -> Hold {
  claim succeeds == ((old mapper).progress(transfer) is not none)
  claim if succeeds and (old mapper).progress(transfer) is some(stopped) {
    (result == :free) == every other: Transfer {
      other == transfer or (old mapper).progress(other)?.frame != stopped.frame
    }
  }

  frame = mapper.progress(transfer)?.frame else fail vcache.Refusal.no_such_transfer
  _ = mapper.stop_transfer(transfer)
  mapper.hold(frame)
}

// Any frame can be freed of its transfers without their handles. It stops them all, and returns the
// frame's hold before, how many were stopped, and its hold after.
pub fn holds_around_stopping_all(edit mapper: Mapper, frame: Frame) -> (Hold, Size, Hold) {
  claim succeeds == (Int(frame) < mapper.geometry().frames)
  claim if succeeds {
    result.1 == if result.0 is :held(_, count) { count } else { 0 }
  }

  claim if succeeds { result.2 == :free }

  before = mapper.hold(frame)
  stopped = mapper.stop_all(frame)
  (before, stopped, mapper.hold(frame))
}

// Makes a call, and returns the bytes that it moved by one transfer, if any.
fn piece_moved(edit mapper: Mapper, call: Call, transfer: Transfer) -> List<u8> {
  proved require mapper.is_coherent()
  claim mapper.is_coherent()
  claim if (old mapper).has_ended(transfer) { mapper.has_ended(transfer) and result.size == 0 }
  claim if (old mapper).progress(transfer) is some(before) {
    match mapper.progress(transfer) {
      some(after) => after.frame == before.frame
        and after.direction == before.direction
        and after.start == before.start
        and after.end == before.end
        and after.next == before.next + result.size
      none => mapper.has_ended(transfer)
        and result.size == 0
        and (is_stop(call, transfer, before.frame)
          or (call == :finish_transfer(transfer) and before.next == before.end))
    }
  }

  claim if (old mapper).progress(transfer) is some(before) {
    mapper.has_bytes(before.frame, before.next, result)
  }

  // Nothing changes a frame that's being read, or the part of one that this transfer has filled.
  claim if (old mapper).progress(transfer) is some(before) {
    every at: Offset {
      if before.direction == :outbound or before.start <= at < before.next {
        mapper.byte_at(before.frame, at) == (old mapper).byte_at(before.frame, at)
      }
    }
  }

  out = make(edit mapper, call) catch _ { return [] }
  match call {
    :move_out(mover, _) if mover == transfer => out
    :move_in(mover, bytes) if mover == transfer => bytes
    else => []
  }
}

// Whether a call stops this transfer, by its handle or by its frame.
spec fn is_stop(call: Call, transfer: Transfer, frame: Frame) -> Bool {
  call == :stop_transfer(transfer) or call == :stop_all(frame)
}

spec fn ends(call: Call, transfer: Transfer, frame: Frame) -> Bool {
  call == :finish_transfer(transfer) or is_stop(call, transfer, frame)
}

spec fn stops(calls: [Call], transfer: Transfer, frame: Frame) -> Bool {
  any call in calls { is_stop(call, transfer, frame) }
}

// Whether a transfer of this range is unfinished, and has moved `moved` bytes.
spec fn has_moved(
  mapper: Mapper,
  transfer: Transfer,
  frame: Frame,
  direction: Direction,
  offset: Int,
  length: Int,
  moved: Int,
) -> Bool {
  mapper.progress(transfer) is some(progress)
    and progress.frame == frame
    and progress.direction == direction
    and progress.start == offset
    and progress.next == offset + moved
    and progress.end == offset + length
}
