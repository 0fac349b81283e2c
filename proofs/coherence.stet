// Why accesses and cleaning keep the cache coherent, one byte at a time.
part of vcache

// An access at a current color changes only the bytes that it writes. It may evict another frame's
// dirty line, but then that frame has no clean color for the write-back to outdate.
proof fn access_keeps_byte(
  before: Mapper,
  after: Mapper,
  page: Page,
  offset: Int,
  bytes: [u8],
  frame: Frame,
  at: Offset,
) {
  require is_access(before, after, page, offset, bytes)
  claim every color: Color { after.is_fresh(frame, color, at) }
  claim if before.mapping(page)?.frame == frame and offset <= at < offset + bytes.size {
    after.byte_at(frame, at) == bytes[at - offset]
  } else {
    after.byte_at(frame, at) == before.byte_at(frame, at)
  }

  used = before.machine.color_of(page)
  prove before.has_safe_access(page) and before.is_tracked(frame, used, at)
  prove after.is_fresh(frame, used, at)

  if before.status_of(frame, used) == :dirty {
    prove before.states[Int(frame)].dirty_color() == used

    prove after.byte_at(frame, at) == after.machine.memory.copies(frame, used, at).seen()
    prove before.byte_at(frame, at) == before.machine.memory.copies(frame, used, at).seen()
  } else {
    prove after.machine.memory.stored(frame, at) == before.machine.memory.stored(frame, at)
    prove every color: Color {
      color == used
        or after.machine.memory.copies(frame, color, at)
          == before.machine.memory.copies(frame, color, at)
    }
  }
}

proof fn access_keeps_bytes(before: Mapper, after: Mapper, page: Page, offset: Int, bytes: [u8]) {
  claim if is_access(before, after, page, offset, bytes) and before.mapping(page) is some(mapping) {
    after.is_coherent() and after.has_written(before, mapping.frame, offset, bytes)
  }

  if is_access(before, after, page, offset, bytes) and before.mapping(page) is some(mapping) {
    prove every frame: Frame, color: Color, at: Offset { after.is_fresh(frame, color, at) } by {
      access_keeps_byte(before, after, page, offset, bytes, frame, at)
    }

    prove every frame: Frame, at: Offset {
      is_written = frame == mapping.frame and offset <= at < offset + bytes.size
      after.byte_at(frame, at)
        == if is_written { bytes[at - offset] } else { before.byte_at(frame, at) }
    } by {
      access_keeps_byte(before, after, page, offset, bytes, frame, at)
    }
  }
}

// An open alias shows each byte's value.
proof fn open_alias_is_right(mapper: Mapper, page: Page) {
  claim if mapper.is_coherent()
      and mapper.access(page) != :closed
      and mapper.mapping(page) is some(mapping) {
    every at: Offset {
      copies = mapper.machine.memory.copies(mapping.frame, mapper.machine.color_of(page), at)
      copies.seen() == mapper.byte_at(mapping.frame, at)
    }
  }
}

// Whether `after` follows from an access that didn't fault and wrote these bytes, if any. Only a
// write of the whole page can start with outdated lines in its way.
spec fn is_access(before: Mapper, after: Mapper, page: Page, offset: Int, bytes: [u8]) -> Bool {
  mapping = before.mapping(page) else return false
  is_overwrite = offset == 0 and bytes.size == page_size
  before.access(page) != :closed
    and (bytes.size == 0 or before.access(page) == :writable)
    and identical(after.states, before.states)
    and after.machine.memory.may_follow(
      before.machine.memory,
      mapping.frame,
      before.machine.color_of(page),
      offset,
      bytes,
    )
    and every frame: Frame, color: Color, at: Offset {
      (frame == mapping.frame and is_overwrite) or before.is_fresh(frame, color, at)
    }
}

// Cleaning loses no byte, and leaves no outdated line at a current color, unless an overwrite is
// about to make that harmless.
proof fn cleaning_keeps_bytes(
  before: Mapper,
  after: Mapper,
  frame: Frame,
  agent: Agent,
  action: Action,
) {
  require is_cleaning(before, after, frame, agent, action)
  claim if before.is_coherent() {
    after.is_ready(frame, action) and after.has_kept_bytes(before, frame, action)
  }

  prove every other: Frame, at: Offset {
    other == frame or after.byte_at(other, at) == before.byte_at(other, at)
  }

  if before.is_coherent() and action != :overwrite {
    // Both halves follow from the same lemma about one byte.
    prove every color: Color, at: Offset { after.is_fresh(frame, color, at) } by {
      cleaning_keeps_byte(before, after, frame, agent, action, at)
    }

    prove every at: Offset { after.byte_at(frame, at) == before.byte_at(frame, at) } by {
      cleaning_keeps_byte(before, after, frame, agent, action, at)
    }
  }
}

proof fn cleaning_keeps_byte(
  before: Mapper,
  after: Mapper,
  frame: Frame,
  agent: Agent,
  action: Action,
  at: Offset,
) {
  require is_cleaning(before, after, frame, agent, action),
    before.is_coherent(),
    action != :overwrite
  claim every color: Color { after.is_fresh(frame, color, at) }
  claim after.byte_at(frame, at) == before.byte_at(frame, at)

  prove every color: Color {
    before.is_tracked(frame, color, at) and before.is_fresh(frame, color, at)
  }

  if before.states[Int(frame)].dirty_color() is some(dirty) and agent != :processor(dirty) {
    prove after.machine.memory.stored(frame, at) == before.byte_at(frame, at)

    prove every color: Color {
      after.status_of(frame, color) == :stale
        or after.machine.memory.copies(frame, color, at).cached is none
    }
  } else {
    prove after.machine.memory.stored(frame, at) == before.machine.memory.stored(frame, at)
  }
}

// Following the plan that a use needs removes the lines in its way, and saves the dirty ones.
proof fn plan_is_enough(
  before: Mapper,
  after: Mapper,
  frame: Frame,
  agent: Agent,
  action: Action,
  plan: Plan,
) {
  require before.has_frame(frame), before.states[Int(frame)].needs(plan, agent, action)
  require follows_plan(before.machine.memory, after.machine.memory, frame, plan)
  claim is_cleaned(before, after.machine.memory, frame, agent, action)

  if before.states[Int(frame)].dirty_color() is some(dirty)
      and agent != :processor(dirty)
      and action != :overwrite {
    prove plan.dirty_lines == :flush(dirty)
  } else {
    prove plan.dirty_lines is not some(:flush(_))
  }
}

// Whether `after` follows from preparing a frame for this use.
spec fn is_cleaning(
  before: Mapper,
  after: Mapper,
  frame: Frame,
  agent: Agent,
  action: Action,
) -> Bool {
  if after.states.size != before.states.size { return false }
  keeps_other_states = every other: Frame {
    other == frame
      or not before.has_frame(other)
      or after.states[Int(other)] == before.states[Int(other)]
  }

  keeps_other_states
    and is_cleaned(before, after.machine.memory, frame, agent, action)
    and every color: Color {
      status = before.status_of(frame, color)
      after.status_of(frame, color)
        == frame_state.next_status(status, agent == :processor(color), action)
    }
}

spec fn is_cleaned(
  before: Mapper,
  after: Memory,
  frame: Frame,
  agent: Agent,
  action: Action,
) -> Bool {
  if not before.has_frame(frame) { return false }
  memory = before.machine.memory
  removes_lines = every color: Color, at: Offset {
    status = before.status_of(frame, color)
    is_used = agent == :processor(color)
    is_removed = if is_used { status == :stale and action != :overwrite } else { status == :dirty }
    kept = Copies { ..memory.copies(frame, color, at), stored: after.stored(frame, at) }
    after.copies(frame, color, at) == if is_removed { kept.purged() } else { kept }
  }

  dirty = before.states[Int(frame)].dirty_color()
  keeps_other_frames(memory, after, frame) and removes_lines and every at: Offset {
    if dirty is some(color) and agent != :processor(color) and action != :overwrite {
      after.stored(frame, at) == memory.copies(frame, color, at).evicted().stored
    } else {
      after.stored(frame, at) == memory.stored(frame, at)
    }
  }
}

spec fn follows_plan(before: Memory, after: Memory, frame: Frame, plan: Plan) -> Bool {
  removes_lines = every color: Color, at: Offset {
    is_removed = plan.cleans(color)
    kept = Copies { ..before.copies(frame, color, at), stored: after.stored(frame, at) }
    after.copies(frame, color, at) == if is_removed { kept.purged() } else { kept }
  }

  keeps_other_frames(before, after, frame) and removes_lines and every at: Offset {
    after.stored(frame, at)
      == if plan.dirty_lines is some(:flush(color)) {
        before.copies(frame, color, at).evicted().stored
      } else {
        before.stored(frame, at)
      }
  }
}

spec fn keeps_other_frames(before: Memory, after: Memory, frame: Frame) -> Bool {
  every other: Frame, color: Color, at: Offset {
    other == frame or after.copies(other, color, at) == before.copies(other, color, at)
  }
}
