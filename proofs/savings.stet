// Why the savings are never negative. Each color that a frame occupies may need one cleaning. The
// eager layer has already been charged for all of them, but for the color of the alias that it has.
part of proved

// The cleanings that a frame may yet need, and that are counted as saved for now.
spec fn put_off(mapper: Mapper, frame: Frame) -> Int {
  occupied_colors(mapper, frame) - one_if(mapper.eager_alias(frame) is not none)
}

spec fn occupied_colors(mapper: Mapper, frame: Frame) -> Int {
  opaque
  one_if(mapper.status_of(frame, 0) != :empty)
    + one_if(mapper.status_of(frame, 1) != :empty)
    + one_if(mapper.status_of(frame, 2) != :empty)
    + one_if(mapper.status_of(frame, 3) != :empty)
    + one_if(mapper.status_of(frame, 4) != :empty)
    + one_if(mapper.status_of(frame, 5) != :empty)
    + one_if(mapper.status_of(frame, 6) != :empty)
    + one_if(mapper.status_of(frame, 7) != :empty)
}

// The same, for all of the first `count` frames.
spec fn total_put_off(mapper: Mapper, count: u32) -> Int {
  if count == 0 {
    0
  } else {
    total_put_off(mapper, count - 1) + put_off(mapper, Frame(count - 1))
  }
}

// Whether each alias that the eager layer could use for nothing is free here too.
spec fn eager_aliases_are_current(mapper: Mapper) -> Bool {
  every frame: Frame {
    if mapper.eager_alias(frame) is some(page) {
      mapper.status_of(frame, mapper.color_of(page)) is :clean | :dirty
    }
  }
}

// Whether the savings have gained as much as one frame has put off, and no other has changed.
spec fn has_paid_for(before: Mapper, after: Mapper, frame: Frame) -> Bool {
  gain = after.counts().flushes_saved() - before.counts().flushes_saved()
  gain >= put_off(after, frame) - put_off(before, frame) and every other: Frame {
    other == frame or put_off(after, other) == put_off(before, other)
  }
}

proof fn call_is_paid_for(before: Mapper, after: Mapper, frame: Frame, use: Use?) {
  require eager_aliases_are_current(before), after.geometry() == before.geometry()
  require has_made(before, after, use), is_metered(before, after, frame, use)
  claim eager_aliases_are_current(after)
  claim has_paid_for(before, after, frame)

  prove every other: Frame {
    if other != frame or use is none {
      occupied_colors(after, other) == occupied_colors(before, other)
    }
  }

  if use is some(made) { cleaning_frees_a_color(before, after, made) }
}

// Each cleaning frees a color, and a use only occupies one if its own wasn't current.
proof fn cleaning_frees_a_color(before: Mapper, after: Mapper, use: Use) {
  require has_made(before, after, use)

  spec flushes = after.counts().flushes - before.counts().flushes
  spec purges = after.counts().purges - before.counts().purges
  spec is_new =
    use.agent is :processor(color) and before.status_of(use.frame, color) is :empty | :stale
  claim occupied_colors(after, use.frame) + flushes + purges
    <= occupied_colors(before, use.frame) + one_if(is_new)

  prove every color: Color {
    is_used = use.agent == :processor(color)
    (after.status_of(use.frame, color) != :empty)
      == (is_used
        or (before.status_of(use.frame, color) != :empty
          and before.dirty_color(use.frame) != color))
  }

  is_freed = before.dirty_color(use.frame) is some(dirty) and use.agent != :processor(dirty)
  is_taken = use.agent is :processor(color) and before.status_of(use.frame, color) == :empty
  prove occupied_colors(after, use.frame) + one_if(is_freed)
    == occupied_colors(before, use.frame) + one_if(is_taken)
}

proof fn total_follows_frame(before: Mapper, after: Mapper, frame: Frame, count: u32) {
  require has_paid_for(before, after, frame)
  claim total_put_off(after, count) - total_put_off(before, count)
    == if Int(frame) < count { put_off(after, frame) - put_off(before, frame) } else { 0 }

  if count > 0 { total_follows_frame(before, after, frame, count - 1) }
}

proof fn total_is_not_negative(mapper: Mapper, count: u32) {
  require eager_aliases_are_current(mapper)
  claim total_put_off(mapper, count) >= 0

  if count > 0 { total_is_not_negative(mapper, count - 1) }
}

proof fn total_starts_at_zero(mapper: Mapper, count: u32) {
  require every frame: Frame { put_off(mapper, frame) == 0 }
  claim total_put_off(mapper, count) == 0

  if count > 0 { total_starts_at_zero(mapper, count - 1) }
}
