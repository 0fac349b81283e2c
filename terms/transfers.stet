// Terms for claims about long transfers, and their holds on frames.
part of vcache

pub spec fn Mapper.has_ended(self, transfer: Transfer) -> Bool { @transfers.has_ended(transfer) }

pub spec fn Mapper.unfinished(self) -> Int { @transfers.unfinished() }

// How many unfinished transfers a frame has in one direction.
pub spec fn Mapper.holders(self, frame: Frame, direction: Direction) -> Int {
  @transfers.holders(frame, direction)
}

pub spec fn Mapper.is_held(self, frame: Frame) -> Bool {
  @holders(frame, :outbound) > 0 or @holders(frame, :inbound) > 0
}

// Whether the table of transfers wasn't touched at all.
pub spec fn Mapper.has_same_transfer_table(self, before: Mapper) -> Bool {
  identical(@transfers, before.transfers)
}

// Whether just the same transfers are unfinished, each where it was, and with the same holds.
// Others may have begun and ended meanwhile.
pub spec fn Mapper.has_same_progress_and_holds(self, before: Mapper) -> Bool {
  (every transfer: Transfer { @progress(transfer) == before.progress(transfer) })
    and every frame: Frame, direction: Direction {
      @holders(frame, direction) == before.holders(frame, direction)
    }
}
