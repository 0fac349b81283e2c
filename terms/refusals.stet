// Terms for claims about when a call is refused, and with which refusal.
part of vcache

// Why a page can't be mapped to a frame, given that it can't.
pub spec fn Mapper.reason_not_to_map(self, page: Page, frame: Frame) -> Refusal {
  if not @has_page(page) { return :no_such_page }
  if @has_frame(frame) { :already_mapped } else { :no_such_frame }
}

// Why the processor can't read or write a range, if it can't.
pub spec fn Mapper.reason_not_to_access(
  self,
  page: Page,
  action: Action,
  offset: Int,
  size: Int,
) -> Refusal? {
  mapping = @mapping(page) else return :not_mapped
  if action != :read and mapping.permission == :read_only { return :not_writable }
  if offset < 0 or offset + size > page_size { return :outside_page }
  if @is_busy_for_processor(mapping.frame, action) { :busy } else { none }
}

spec fn Mapper.is_busy_for_processor(self, frame: Frame, action: Action) -> Bool {
  if action == :read { @holders(frame, :inbound) > 0 } else { @is_held(frame) }
}

// Why a device can't make an instant transfer, if it can't.
pub spec fn Mapper.reason_not_to_transfer(
  self,
  frame: Frame,
  direction: Direction,
  offset: Int,
  size: Int,
) -> Refusal? {
  if not @has_frame(frame) { return :no_such_frame }
  if offset < 0 or size < 0 or offset + size > page_size { return :outside_page }
  if @transfers.is_busy(frame, direction, offset, offset + size) { :busy } else { none }
}

pub spec fn Mapper.reason_not_to_begin(
  self,
  frame: Frame,
  direction: Direction,
  offset: Int,
  length: Int,
) -> Refusal? {
  reason = @reason_not_to_transfer(frame, direction, offset, length)
  if reason is some(:no_such_frame | :outside_page) { return reason }
  if length == 0 { return :no_bytes }
  if reason == :busy { return reason }
  if @unfinished() == 256 { :too_many_transfers } else { none }
}

pub spec fn Mapper.reason_not_to_move(
  self,
  transfer: Transfer,
  direction: Direction,
  size: Int,
) -> Refusal? {
  progress = @progress(transfer) else return :no_such_transfer
  if progress.direction != direction { return :wrong_direction }
  if progress.next + size > progress.end { :past_end } else { none }
}
