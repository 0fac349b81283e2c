// Terms for claims about what a call costs: its statuses, faults, flushes and purges, and what the
// eager layer is charged.
part of vcache

pub spec fn Mapper.status_of(self, frame: Frame, color: Color) -> Status {
  if @has_frame(frame) { @states[Int(frame)].status(color) } else { :empty }
}

pub spec fn Mapper.dirty_color(self, frame: Frame) -> Color? {
  claim every color: Color { (result == color) == (@status_of(frame, color) == :dirty) }

  if @has_frame(frame) { @states[Int(frame)].dirty_color() } else { none }
}

pub spec fn Mapper.faults_since(self, before: Mapper) -> Int {
  @counts().faults - before.counts().faults
}

pub spec fn Mapper.has_cleaned_nothing(self, before: Mapper) -> Bool {
  @counts().flushes == before.counts().flushes and @counts().purges == before.counts().purges
}

// Whether one use of a frame has cleaned just what was in its way, and changed just the statuses
// that it had to.
pub spec fn Mapper.has_prepared(
  self,
  before: Mapper,
  frame: Frame,
  agent: Agent,
  action: Action,
) -> Bool {
  @has_cleaned_for(before, frame, agent, action) and every other: Frame, color: Color {
    status = before.status_of(other, color)
    next = frame_state.next_status(status, agent == :processor(color), action)
    @status_of(other, color) == if other == frame { next } else { status }
  }
}

// A use flushes the dirty lines that it can't see, and purges the stale ones that it would see. An
// overwrite only purges those dirty lines.
pub spec fn Mapper.has_cleaned_for(
  self,
  before: Mapper,
  frame: Frame,
  agent: Agent,
  action: Action,
) -> Bool {
  hidden = one_if(before.dirty_color(frame) is some(dirty) and agent != :processor(dirty))
  stale = one_if(agent is :processor(color) and before.status_of(frame, color) == :stale)
  flushes = @counts().flushes - before.counts().flushes
  purges = @counts().purges - before.counts().purges
  if action == :overwrite {
    flushes == 0 and purges == hidden
  } else {
    flushes == hidden and purges == stale
  }
}

pub spec fn device_action(direction: Direction) -> Action {
  if direction == :outbound { :read } else { :write }
}

// The one alias of a frame that the eager layer would have in the cache.
pub spec fn Mapper.eager_alias(self, frame: Frame) -> Page? {
  alias = try @eager.cached_aliases.get(Int(frame))
  if alias == units.no_page { none } else { Page(alias) }
}

// Whether a frame now has this eager alias, and the rest have those that they had before.
pub spec fn Mapper.has_eager_alias(self, before: Mapper, frame: Frame, alias: Page?) -> Bool {
  every other: Frame {
    @eager_alias(other) == if other == frame { alias } else { before.eager_alias(other) }
  }
}

// Whether the eager layer has gone over to this alias, and been charged if it had a different one.
pub spec fn Mapper.has_metered(self, before: Mapper, frame: Frame, alias: Page?) -> Bool {
  is_flushed = before.eager_alias(frame) is some(previous) and alias != previous
  @has_eager_alias(before, frame, alias)
    and @counts().eager_flushes == before.counts().eager_flushes + one_if(is_flushed)
}

// Whether every status, count, mapping and access is as it was, and so is the eager layer.
pub spec fn Mapper.has_same_cache_state(self, before: Mapper) -> Bool {
  identical(@states, before.states)
    and identical(@eager, before.eager)
    and @counts() == before.counts()
    and @has_same_mappings(before)
    and every page: Page { @access(page) == before.access(page) }
}
