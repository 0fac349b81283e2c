// Terms for what's always true of a Mapper, which the claims below its type use.
part of vcache

// A page is among its frame's aliases just when it's mapped, and among the open ones just when it
// has access.
spec fn Mapper.is_listed_rightly(self, page: Page) -> Bool {
  frame = @mapping(page)?.frame
  @aliases.frame_of(page) == frame
    and if @access(page) == :closed {
      @open.frame_of(page) is none
    } else {
      frame is not none and @open.frame_of(page) == frame
    }
}

// An alias can read only at a current color, and write only at the dirty one.
spec fn Mapper.has_safe_access(self, page: Page) -> Bool {
  mapping = @mapping(page) else return true
  status = @status_of(mapping.frame, @machine.color_of(page))
  match @access(page) {
    :closed => true
    :readable => status is :clean | :dirty
    :writable => status == :dirty and mapping.permission == :read_write
  }
}

// A frame that's held outbound has no dirty color, and one that's held inbound has no current
// color. So its devices can go on using memory, and its aliases have no access that the hold would
// refuse.
spec fn Mapper.suits_hold(self, frame: Frame, color: Color) -> Bool {
  match @status_of(frame, color) {
    :empty | :stale => true
    :clean => @holders(frame, :inbound) == 0
    :dirty => not @is_held(frame)
  }
}

// A frame's state accounts for every copy that the cache has.
spec fn Mapper.is_tracked(self, frame: Frame, color: Color, at: Offset) -> Bool {
  copies = @machine.memory.copies(frame, color, at)
  match @status_of(frame, color) {
    :empty => copies.cached is none
    :clean | :stale => not copies.is_dirty
    :dirty => true
  }
}

// Whether every clean line that an alias could read agrees with memory. It's true of a new Mapper,
// and every public method keeps it so.
pub spec fn Mapper.is_coherent(self) -> Bool {
  every frame: Frame, color: Color, at: Offset { @is_fresh(frame, color, at) }
}

spec fn Mapper.is_fresh(self, frame: Frame, color: Color, at: Offset) -> Bool {
  copies = @machine.memory.copies(frame, color, at)
  @status_of(frame, color) == :stale or copies.is_dirty or copies.seen() == copies.stored
}

// Whether every frame is coherent, but for one that's about to be overwritten.
spec fn Mapper.is_ready(self, frame: Frame, action: Action) -> Bool {
  every other: Frame, color: Color, at: Offset {
    (other == frame and action == :overwrite) or @is_fresh(other, color, at)
  }
}
