// Counts the flushes that an eager layer would have made, so that the savings can be reported.
// Nothing that keeps the cache correct depends on it.
//
// The eager layer knows nothing of colors, so it lets one alias of a frame use the cache at a time.
// It flushes that alias when anything else touches the frame, and when the alias is unmapped.

import ./units { Frame, PackedPage, Page, increment, no_page }

pub type EagerMeter {
  pub readonly cached_aliases: List<PackedPage>,
  pub readonly flushes: Size = 0,
}

pub fn EagerMeter.new(frames: u32) -> EagerMeter {
  EagerMeter { cached_aliases: List.filled(frames, no_page) }
}

pub fn EagerMeter.record_access(edit self, frame: Frame, page: Page) {
  require Int(frame) < @cached_aliases.size

  @switch_to(frame, u32(page))
}

pub fn EagerMeter.record_transfer(edit self, frame: Frame) {
  require Int(frame) < @cached_aliases.size

  @switch_to(frame, no_page)
}

pub fn EagerMeter.record_unmap(edit self, frame: Frame, page: Page) {
  require Int(frame) < @cached_aliases.size

  if @cached_aliases[Int(frame)] == u32(page) { @switch_to(frame, no_page) }
}

fn EagerMeter.switch_to(edit self, frame: Frame, alias: PackedPage) {
  require Int(frame) < @cached_aliases.size

  previous = replace(edit @cached_aliases[Int(frame)], alias)
  if previous != no_page and previous != alias { increment(edit @flushes) }
}
