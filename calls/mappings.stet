// The calls that change mappings. Only `reuse` touches the cache, to write its zeros.
part of vcache

// Makes a page an alias of a frame, whose bytes stay as they are.
pub fn Mapper.map(edit self, page: Page, frame: Frame, permission: Permission) fails Refusal {
  claim succeeds == (@has_page(page) and @has_frame(frame) and (old self).mapping(page) is none)
  claim if fails refusal { refusal == @reason_not_to_map(page, frame) }
  claim if fails { identical(self, old self) }
  claim terminates
  claim never panics
  claim never allocates
  claim @has_same_memory(old self) and identical(@eager, old @eager)
  claim @faults_since(old self) == 0 and @has_kept_access(old self, apart_from: none)
  claim if succeeds { @has_remapped(old self, page, Mapping { frame, permission }) }

  if not @has_page(page) { fail :no_such_page }
  if not @has_frame(frame) { fail :no_such_frame }
  if @mapping(page) is not none { fail :already_mapped }

  @machine.set_entry(page, Entry { frame, access: :closed })
  @permissions[Int(page)] = permission
  @aliases.add(frame, page)
}

pub fn Mapper.protect(edit self, page: Page, permission: Permission) fails Refusal {
  claim succeeds == ((old self).mapping(page) is not none)
  claim succeeds or fails :not_mapped
  claim if fails { identical(self, old self) }
  claim terminates
  claim never panics
  claim never allocates
  claim @has_same_memory(old self) and identical(@eager, old @eager)
  claim @faults_since(old self) == 0 and @has_kept_access(old self, apart_from: page)
  claim @access(page) == match (old self).access(page) {
    :writable if permission == :read_only => :readable
    else => (old self).access(page)
  }

  claim if (old self).mapping(page) is some(before) {
    @has_remapped(old self, page, Mapping { ..before, permission })
  }

  mapping = @mapping(page) else fail :not_mapped

  if permission == :read_only and @machine.entry(page).access == :writable {
    @machine.set_entry(page, Entry { frame: mapping.frame, access: :readable })
  }

  @permissions[Int(page)] = permission
}

// Removes an alias. Its lines stay in the cache, where the next alias of its color can use them.
pub fn Mapper.unmap(edit self, page: Page) fails Refusal {
  claim succeeds == ((old self).mapping(page) is not none)
  claim succeeds or fails :not_mapped
  claim if fails { identical(self, old self) }
  claim terminates
  claim never panics except [increment]
  claim never allocates
  claim @has_same_memory(old self)
  claim @faults_since(old self) == 0 and @has_kept_access(old self, apart_from: none)
  claim @has_remapped(old self, page, none)
  claim every other: Page { @aliases.rank(other) == (old @aliases).rank(other) }
  claim if (old self).mapping(page) is some(target) {
    cached = (old self).eager_alias(target.frame)
    @has_metered(old self, target.frame, if cached == page { none } else { cached })
  }

  mapping = @mapping(page) else fail :not_mapped

  @close(page)
  @permissions[Int(page)] = none
  @aliases.remove(mapping.frame, page)
  @eager.record_unmap(mapping.frame, page)
}

// Removes every alias of a frame, whose bytes stay as they are for whoever maps it next.
//
// A frame changes owners only by `reuse`, or by this and then an instant write of the whole frame.
// A long transfer never changes its owner, so reuse the frame first.
pub fn Mapper.unmap_all(edit self, frame: Frame) fails Refusal {
  claim succeeds == @has_frame(frame)
  claim succeeds or fails :no_such_frame
  claim if fails { identical(self, old self) }
  claim terminates
  claim never panics except [increment]
  claim never allocates
  claim @has_same_memory(old self)
  claim @faults_since(old self) == 0 and @has_kept_access(old self, apart_from: none)
  claim every page: Page { @mapping(page) == (old self).mapping_unless(page, frame) }
  claim @has_metered(old self, frame, none)

  if not @has_frame(frame) { fail :no_such_frame }

  while @aliases.first(frame) is some(page) {
    decreases @aliases.steps_left(@aliases.first(frame))
    invariant @has_metered(old self, frame, @eager_alias(frame))
    invariant @eager_alias(frame) is none or @eager_alias(frame) == (old self).eager_alias(frame)
    invariant every other: Page {
      @mapping_unless(other, frame) == (old self).mapping_unless(other, frame)
    }

    @unmap(page)
  }
}

// Takes a frame from whoever has it, and gives it to a new owner at `page`, writable and full of
// zeros. The page may be one of the frame's old aliases, but not an alias of another frame.
//
// A frame changes owners only by this, or by `unmap_all` and then an instant write of the whole
// frame. A long transfer never changes its owner, so call this first.
pub fn Mapper.reuse(edit self, page: Page, frame: Frame) fails Refusal {
  spec can_map =
    old (@has_page(page) and @has_frame(frame) and @mapping_unless(page, frame) is none)

  claim succeeds == (can_map and not @is_held(frame))
  claim if fails refusal {
    refusal == if can_map { :busy } else { @reason_not_to_map(page, frame) }
  }

  claim if fails { identical(self, old self) }
  claim terminates
  claim never panics except [increment]
  claim never allocates
  claim @has_kept_access(old self, apart_from: page)
  claim if succeeds { @faults_since(old self) == 1 and @access(page) == :writable }
  claim if succeeds {
    @has_eager_alias(old self, frame, page)
      and @counts().eager_flushes
        == (old self).counts().eager_flushes + one_if((old self).eager_alias(frame) is not none)
  }

  // No device can still reach the frame for its old owner.
  claim if succeeds {
    every transfer: Transfer { @progress(transfer)?.frame != frame }
  }

  // None of the old owner's dirty bytes reaches memory, or is left in the cache to do so later.
  claim @has_written_nothing_back(old self, frame)
  claim if succeeds and (old self).is_coherent() {
    every color: Color, at: Offset {
      copies = @machine.memory.copies(frame, color, at)
      not copies.is_dirty or copies.cached == 0
    }
  }

  claim if succeeds and (old self).is_coherent() { @has_written(old self, frame, 0, zeros) }
  claim if succeeds {
    @has_prepared(old self, frame, :processor(@color_of(page)), :overwrite)
  }

  claim if succeeds {
    @mapping(page) == Mapping { frame, permission: :read_write } and every other: Page {
      other == page or @mapping(other) == (old self).mapping_unless(other, frame)
    }
  }

  if not @has_page(page) { fail :no_such_page }
  if not @has_frame(frame) { fail :no_such_frame }
  if @mapping(page) is some(mapping) and mapping.frame != frame { fail :already_mapped }
  if @transfers.hold(frame) != :free { fail :busy }

  @unmap_all(frame)
  @map(page, frame, :read_write)

  // This has to be one write of the whole page. The old owner's dirty lines are then replaced where
  // they are, or purged if they have another color, and never written back.
  @write(page, 0, zeros)
}
