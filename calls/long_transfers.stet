// Long transfers, which move their bytes in pieces while other calls go on. Beginning one does all
// of its cleaning, and holds its frame. The hold refuses any use that would dirty the frame's
// lines, or cache bytes that a device is replacing. So each piece can go straight to memory.
part of vcache

// Begins a transfer of `length` bytes of a frame, starting at `offset`, and holds the whole frame
// until it's finished or stopped. The frame needn't be mapped.
//
// This never changes a frame's owner, even if its range is the whole frame. To fill a frame for a
// new owner, call `reuse` first.
pub fn Mapper.begin_transfer(
  edit self,
  frame: Frame,
  offset: Int,
  length: Int,
  direction: Direction,
) -> Transfer fails Refusal {
  spec reason = (old self).reason_not_to_begin(frame, direction, offset, length)
  spec action = device_action(direction)

  claim succeeds == (reason is none)
  claim if fails refusal { reason == refusal }
  claim if fails { identical(self, old self) }
  claim terminates
  claim never panics except [increment]
  claim never allocates
  claim @has_same_mappings(old self)
  claim @faults_since(old self) == 0 and @has_kept_access(old self, apart_from: none)
  claim if succeeds and (old self).is_coherent() { @has_same_bytes(old self) }
  claim if succeeds {
    @has_prepared(old self, frame, :device, action)
      and @has_metered(old self, frame, none)
      and @is_in_memory(frame)
  }

  claim if succeeds {
    begun = Progress { frame, direction, start: offset, next: offset, end: offset + length }
    @transfers.has_added(old @transfers, result, begun)
  }

  if not @has_frame(frame) { fail :no_such_frame }
  size = Size.of(length) else fail :outside_page
  if not fits_in_page(offset, size) { fail :outside_page }
  if size == 0 { fail :no_bytes }
  end = offset + size
  if @transfers.conflicts(frame, direction, offset, end) { fail :busy }
  transfer = @transfers.next_handle() else fail :too_many_transfers

  @eager.record_transfer(frame)

  // Even a transfer of the whole frame isn't an overwrite. It may be stopped short, so memory needs
  // the latest value of each byte that it doesn't reach.
  @prepare(frame, :device, if direction == :outbound { :read } else { :write })
  @transfers.add(transfer, Progress { frame, direction, start: offset, next: offset, end })
  transfer
}

// Has the device fill `out` with the next bytes of an outbound transfer.
pub fn Mapper.move_out(edit self, transfer: Transfer, edit out: [u8]) fails Refusal {
  spec reason = (old self).reason_not_to_move(transfer, :outbound, out.size)

  claim succeeds == (reason is none)
  claim if fails refusal { reason == refusal }
  claim if fails { identical(self, old self) and out == old out }
  claim terminates
  claim never panics
  claim never allocates
  claim @has_same_cache_state(old self) and @has_same_memory(old self)
  claim if succeeds { @transfers.has_advanced(old @transfers, transfer, out.size) }
  claim if succeeds and (old self).progress(transfer) is some(earlier) {
    @has_bytes(earlier.frame, earlier.next, out)
  }

  (frame, offset) = @take_piece(transfer, :outbound, out.size)
  @machine.device_read(frame, offset, edit out)
}

// Has the device write `bytes` as the next bytes of an inbound transfer.
pub fn Mapper.move_in(edit self, transfer: Transfer, bytes: [u8]) fails Refusal {
  spec reason = (old self).reason_not_to_move(transfer, :inbound, bytes.size)

  claim succeeds == (reason is none)
  claim if fails refusal { reason == refusal }
  claim if fails { identical(self, old self) }
  claim terminates
  claim never panics
  claim never allocates
  claim @has_same_cache_state(old self)
  claim if succeeds {
    @transfers.has_advanced(old @transfers, transfer, bytes.size)
  }

  claim if succeeds and (old self).progress(transfer) is some(earlier) {
    @has_written(old self, earlier.frame, earlier.next, bytes) and @is_in_memory(earlier.frame)
  }

  (frame, offset) = @take_piece(transfer, :inbound, bytes.size)
  @machine.device_write(frame, offset, bytes)
}

// Ends a transfer whose bytes have all moved. Its handle is never good again.
pub fn Mapper.finish_transfer(edit self, transfer: Transfer) fails Refusal {
  spec progress = (old self).progress(transfer)

  claim succeeds == (progress is some(earlier) and earlier.next == earlier.end)
  claim succeeds or if progress is none { fails :no_such_transfer } else { fails :unfinished }
  claim if fails { identical(self, old self) }
  claim terminates
  claim never panics except [increment]
  claim never allocates
  claim @has_same_cache_state(old self) and @has_same_memory(old self)
  claim if succeeds { @transfers.has_removed(old @transfers, transfer) }

  if @bytes_left(transfer) > 0 { fail :unfinished }
  @transfers.remove(transfer)
}

// Ends a transfer where it stands, and returns how many bytes it has moved. Those stay, and the
// rest of its range is as it was. Its handle is never good again.
pub fn Mapper.stop_transfer(edit self, transfer: Transfer) -> Size fails Refusal {
  claim match (old self).progress(transfer) {
    some(earlier) => succeeds and result == earlier.next - earlier.start
    none => fails :no_such_transfer
  }

  claim if fails { identical(self, old self) }
  claim terminates
  claim never panics except [increment]
  claim never allocates
  claim @has_same_cache_state(old self) and @has_same_memory(old self)
  claim if succeeds { @transfers.has_removed(old @transfers, transfer) }

  progress = @progress(transfer) else fail :no_such_transfer
  @transfers.remove(transfer)
  progress.bytes_moved()
}

// Stops each of a frame's unfinished transfers, as `stop_transfer` would, and returns how many it
// stopped. It needs no handles, so it can free a frame whose driver has died.
pub fn Mapper.stop_all(edit self, frame: Frame) -> Size fails Refusal {
  claim succeeds == (Int(frame) < @geometry().frames)
  claim succeeds or fails :no_such_frame
  claim if fails or not (old self).is_held(frame) { identical(self, old self) }
  claim terminates
  claim never panics except [increment]
  claim never allocates
  claim @has_same_cache_state(old self) and @has_same_memory(old self)
  claim if succeeds { @transfers.has_removed_all(old @transfers, frame, result) }

  if not @has_frame(frame) { fail :no_such_frame }
  @transfers.remove_all(frame)
}

pub fn Mapper.bytes_left(self, transfer: Transfer) -> Size fails Refusal {
  claim match @progress(transfer) {
    some(current) => succeeds and result == current.end - current.next
    none => fails :no_such_transfer
  }

  claim never allocates

  progress = @progress(transfer) else fail :no_such_transfer
  progress.bytes_left()
}

// Says whether a frame is free or held, in which direction, and by how many transfers.
pub fn Mapper.hold(self, frame: Frame) -> Hold fails Refusal {
  claim succeeds == (Int(frame) < @geometry().frames)
  claim succeeds or fails :no_such_frame
  claim never allocates
  claim if succeeds and result is :held(direction, count) {
    count == @holders(frame, direction) and count > 0
  }

  claim if succeeds {
    (result == :free) == every transfer: Transfer { @progress(transfer)?.frame != frame }
  }

  if not @has_frame(frame) { fail :no_such_frame }
  proof transfer_table.hold_has_a_transfer(@transfers, frame)
  @transfers.hold(frame)
}

// A transfer has progress just while it's unfinished, which is until it's finished or stopped.
internal fn Mapper.progress(self, transfer: Transfer) -> Progress? { @transfers.progress(transfer) }

// Counts a transfer's next `size` bytes as moved, and returns their frame and offset.
fn Mapper.take_piece(
  edit self,
  transfer: Transfer,
  direction: Direction,
  size: Size,
) -> (Frame, Int) fails Refusal {
  progress = @progress(transfer) else fail :no_such_transfer
  if progress.direction != direction { fail :wrong_direction }
  if size > progress.bytes_left() { fail :past_end }

  @transfers.advance(transfer, size)
  (progress.frame, progress.next)
}
