// A fault, from start to end. `handle_fault` has the frame prepared, and then opens the page.
// `prepare` gets a plan from the frame's state, closes the aliases that conflict with the use, and
// cleans the lines that are in its way. A device doesn't fault, so its calls start at `prepare`.
part of vcache

fn Mapper.handle_fault(edit self, page: Page, mapping: Mapping, action: Action) {
  proved require @mapping(page) == mapping
  proved require action == :read or mapping.permission == :read_write
  proved require not @is_busy_for_processor(mapping.frame, action)
  claim @has_same_mappings(old self)
  claim @has_kept_access(old self, apart_from: page)
  claim @faults_since(old self) == 1
  claim @has_prepared(old self, mapping.frame, :processor(@color_of(page)), action)
  claim if (old self).is_current(page) { @has_cleaned_nothing(old self) }
  claim if action == :overwrite { @has_written_nothing_back(old self, mapping.frame) }
  claim if (old self).is_coherent() {
    @is_ready(mapping.frame, action) and @has_kept_bytes(old self, mapping.frame, action)
  }

  claim if action == :read { @access(page) != :closed } else { @access(page) == :writable }
  claim @access(page) == @fullest_access(page)

  increment(edit @faults)
  Mapping { frame, permission } = mapping
  color = @machine.color_of(page)
  @prepare(frame, :processor(color), action)

  // A reader of a color that's dirty already gets to write too, which saves it a second fault.
  may_write = permission == :read_write and @states[Int(frame)].status(color) == :dirty
  if @machine.entry(page).access == :closed { @open.add(frame, page) }
  @machine.set_entry(page, Entry { frame, access: if may_write { :writable } else { :readable } })
}

// Makes it safe for an agent to use a frame. Nothing else cleans the cache.
fn Mapper.prepare(edit self, frame: Frame, agent: Agent, action: Action) {
  require @has_frame(frame)
  proved require if agent is :processor(color) { color < @machine.geometry.colors }
  proved require agent == :device or not @is_busy_for_processor(frame, action)
  claim @has_same_mappings(old self)
  claim @has_kept_access(old self, apart_from: none)
  claim if agent is :processor(color) and (old self).status_of(frame, color) is :clean | :dirty {
    @has_cleaned_nothing(old self)
  }

  claim if action == :overwrite { @has_written_nothing_back(old self, frame) }
  claim if (old self).is_coherent() {
    @is_ready(frame, action) and @has_kept_bytes(old self, frame, action)
  }

  claim @has_prepared(old self, frame, agent, action)

  var state = @states[Int(frame)]
  plan = state.prepare(agent, action)
  if plan.withdraws { @close_conflicting_aliases(frame, state) }
  @clean(frame, plan)
  proof plan_is_enough(old self, self, frame, agent, action, plan)
  @states[Int(frame)] = state
  proof cleaning_keeps_bytes(old self, self, frame, agent, action)
}

// This visits every open alias of the frame, however few it closes.
fn Mapper.close_conflicting_aliases(edit self, frame: Frame, state: FrameState) {
  require @has_frame(frame)
  claim @has_same_mappings(old self)
  claim @has_same_memory(old self)
  claim every page: Page {
    if @open.frame_of(page) == frame { state.is_current(@machine.color_of(page)) }
  }

  claim every page: Page {
    if @mapping(page)?.frame != frame or state.is_current(@machine.color_of(page)) {
      @access(page) == (old self).access(page)
    }
  }

  var cursor = @open.first(frame)
  while cursor is some(page) {
    decreases @open.steps_left(cursor)
    invariant if cursor is some(next) { @open.frame_of(next) == frame }
    invariant every other: Page {
      if @open.frame_of(other) == frame {
        @open.reaches(cursor, other) or state.is_current(@machine.color_of(other))
      }
    }

    cursor = @open.next(page)
    if not state.is_current(@machine.color_of(page)) { @close(page) }
  }
}

// Withdraws a page's access, so that its next use faults.
fn Mapper.close(edit self, page: Page) {
  require @has_page(page)
  claim @has_same_mappings(old self)
  claim @has_same_memory(old self)
  claim every other: Page {
    @access(other) == if other == page { :closed } else { (old self).access(other) }
  }

  claim every other: Page { @open.rank(other) == (old @open).rank(other) }

  Entry { frame, access } = @machine.entry(page)
  if access == :closed { return }
  @open.remove(frame, page)
  @machine.set_entry(page, Entry { frame, access: :closed })
}

fn Mapper.clean(edit self, frame: Frame, plan: Plan) {
  require @has_frame(frame)
  proved require every color: Color { color < @machine.geometry.colors or not plan.cleans(color) }
  claim @has_same_mappings(old self)
  claim @counts().flushes
    == (old self).counts().flushes + one_if(plan.dirty_lines is some(:flush(_)))
  claim @counts().purges
    == (old self).counts().purges
      + one_if(plan.dirty_lines is some(:purge(_)))
      + one_if(plan.stale_color is not none)
  claim every page: Page { @access(page) == (old self).access(page) }
  claim follows_plan(old @machine.memory, @machine.memory, frame, plan)

  match plan.dirty_lines {
    some(:flush(color)) => @machine.flush(frame, color)
    some(:purge(color)) => @machine.purge(frame, color)
    none => {}
  }

  if plan.stale_color is some(color) { @machine.purge(frame, color) }
}

fn write_action(size: Size) -> Action {
  claim result != :read and (result == :overwrite) == (size == page_size)

  if size == page_size { :overwrite } else { :write }
}
