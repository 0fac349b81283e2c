// Transfers that take time. Beginning one does all of its cleaning, and holds its frame. The hold
// refuses any use that would need more cleaning, so each piece can go straight to memory.
part of vcache

// Begins a transfer of `length` bytes of a frame, starting at `offset`, and holds the whole frame
// until it's finished. The frame needn't be mapped.
pub fn Mapper.begin_transfer(
  edit self,
  frame: Frame,
  offset: Int,
  length: Int,
  direction: Direction,
) -> Transfer fails Refusal {
  if not @has_frame(frame) { fail :no_such_frame }
  size = Size.of(length) else fail :outside_page
  if not fits_in_page(offset, size) { fail :outside_page }
  if size == 0 { fail :no_bytes }
  end = offset + size
  if @transfers.conflicts(frame, direction, offset, end) { fail :busy }
  transfer = @transfers.next_handle() else fail :too_many_transfers

  @eager.record_transfer(frame)
  @prepare(frame, :device, if direction == :outbound { :read } else { write_action(size) })
  @transfers.add(transfer, Progress { frame, direction, start: offset, next: offset, end })
  transfer
}

// Has the device fill `out` with the next bytes of an outbound transfer.
pub fn Mapper.move_out(edit self, transfer: Transfer, edit out: [u8]) fails Refusal {
  (frame, offset) = @take_piece(transfer, :outbound, out.size)
  @machine.device_read(frame, offset, edit out)
}

// Has the device write `bytes` as the next bytes of an inbound transfer.
pub fn Mapper.move_in(edit self, transfer: Transfer, bytes: [u8]) fails Refusal {
  (frame, offset) = @take_piece(transfer, :inbound, bytes.size)
  @machine.device_write(frame, offset, bytes)
}

// Ends a transfer whose bytes have all moved. Its handle is never good again.
pub fn Mapper.finish_transfer(edit self, transfer: Transfer) fails Refusal {
  if @bytes_left(transfer) > 0 { fail :unfinished }
  @transfers.remove(transfer)
}

pub fn Mapper.bytes_left(self, transfer: Transfer) -> Size fails Refusal {
  progress = @transfers.progress(transfer) else fail :no_such_transfer
  progress.bytes_left()
}

// Says whether a frame is free or held, in which direction, and by how many transfers.
pub fn Mapper.hold(self, frame: Frame) -> Hold fails Refusal {
  if not @has_frame(frame) { fail :no_such_frame }
  @transfers.hold(frame)
}

// Counts a transfer's next `size` bytes as moved, and returns their frame and offset.
fn Mapper.take_piece(
  edit self,
  transfer: Transfer,
  direction: Direction,
  size: Size,
) -> (Frame, Int) fails Refusal {
  progress = @transfers.progress(transfer) else fail :no_such_transfer
  if progress.direction != direction { fail :wrong_direction }
  if size > progress.bytes_left() { fail :past_end }

  @transfers.advance(transfer, size)
  (progress.frame, progress.next)
}
