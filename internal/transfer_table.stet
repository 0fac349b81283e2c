// The transfers that have begun and not finished, and the holds that they have on their frames.

import ./units { Frame, increment, page_size }

pub const max_transfers = 256

// The device reads the frame in an outbound transfer, and writes it in an inbound one.
pub type Direction = outbound | inbound

// A frame is held by a number of unfinished transfers, which all have the same direction.
pub type Hold = free | held(Direction, Int)

// A handle for a transfer. Use it only with the Mapper that it came from.
pub type Transfer { slot: u8, generation: Size }

pub Transfer is Equal

// A transfer's range is `start..end`, and it has moved the bytes before `next`.
pub data Progress { frame: Frame, direction: Direction, start: Int, next: Int, end: Int }
  where 0 <= start <= next <= end <= page_size

pub fn Progress.bytes_left(self) -> Size { @end - @next }

// A slot's generation counts the transfers that have finished in it, so no handle is given twice.
type Slot { generation: Size = 0, progress: Progress? = none }

pub type TransferTable {
  slots: List<Slot>,
  // How many transfers hold each frame. The number is negative if they're inbound.
  holds: List<i16>,
}
  claim @slots.size == max_transfers

pub fn TransferTable.new(frames: u32) -> TransferTable {
  TransferTable { slots: List.filled(max_transfers, Slot {}), holds: List.filled(frames, 0) }
}

// Returns none unless the transfer is unfinished.
pub fn TransferTable.progress(self, transfer: Transfer) -> Progress? {
  slot = @slots[transfer.slot]
  if slot.generation == transfer.generation { slot.progress } else { none }
}

pub fn TransferTable.hold(self, frame: Frame) -> Hold {
  require Int(frame) < @holds.size

  count = Int(@holds[Int(frame)])
  if count == 0 { return :free }
  if count > 0 { :held(:outbound, count) } else { :held(:inbound, -count) }
}

// Whether a frame's hold rules out another transfer, of the range `start..end`.
pub fn TransferTable.conflicts(
  self,
  frame: Frame,
  direction: Direction,
  start: Int,
  end: Int,
) -> Bool {
  require Int(frame) < @holds.size

  match @hold(frame) {
    :free => false
    :held(:outbound, _) => direction == :inbound
    :held(:inbound, _) =>
      direction == :outbound or @slots.any(slot => slot.overlaps(frame, start, end))
  }
}

// Returns the handle for the next transfer to be added, or none if the table is full.
pub fn TransferTable.next_handle(self) -> Transfer? {
  vacant = try @slots.find_where(slot => slot.progress is none)
  Transfer { slot: u8(vacant), generation: @slots[vacant].generation }
}

// Adds a transfer that conflicts with no other.
pub fn TransferTable.add(edit self, transfer: Transfer, progress: Progress) {
  require Int(progress.frame) < @holds.size

  @slots[transfer.slot].progress = progress
  @holds[Int(progress.frame)] += sign_of(progress.direction)
}

pub fn TransferTable.advance(edit self, transfer: Transfer, size: Size) {
  progress = @progress(transfer) else never
  @slots[transfer.slot].progress = Progress { ..progress, next: progress.next + size }
}

pub fn TransferTable.remove(edit self, transfer: Transfer) {
  progress = @progress(transfer) else never
  increment(edit @slots[transfer.slot].generation)
  @slots[transfer.slot].progress = none
  @holds[Int(progress.frame)] -= sign_of(progress.direction)
}

fn Slot.overlaps(self, frame: Frame, start: Int, end: Int) -> Bool {
  @progress is some(other)
    and other.frame == frame
    and max(start, other.start) < min(end, other.end)
}

fn sign_of(direction: Direction) -> i16 {
  if direction == :outbound { 1 } else { -1 }
}
