// Terms for claims about what pages are mapped to, and what access they have.
part of vcache

pub spec fn Mapper.has_same_mappings(self, before: Mapper) -> Bool {
  every page: Page { @mapping(page) == before.mapping(page) }
}

// Whether one page now has this mapping, and the rest have those that they had before.
pub spec fn Mapper.has_remapped(self, before: Mapper, page: Page, mapping: Mapping?) -> Bool {
  every other: Page {
    @mapping(other) == if other == page { mapping } else { before.mapping(other) }
  }
}

// A page's mapping, unless that's of this frame.
pub spec fn Mapper.mapping_unless(self, page: Page, frame: Frame) -> Mapping? {
  if @mapping(page)?.frame == frame { none } else { @mapping(page) }
}

// Whether a page is mapped, at a color where its frame is clean or dirty.
pub spec fn Mapper.is_current(self, page: Page) -> Bool {
  @mapping(page) is some(mapping)
    and @status_of(mapping.frame, @machine.color_of(page)) is :clean | :dirty
}

// The most that a current page can safely do without a fault.
pub spec fn Mapper.fullest_access(self, page: Page) -> Access {
  claim result != :closed

  may_write = @mapping(page) is some(mapping)
    and mapping.permission == :read_write
    and @status_of(mapping.frame, @color_of(page)) == :dirty
  if may_write { :writable } else { :readable }
}

// Whether each page that's still current has the access that it had, and the rest are closed.
pub spec fn Mapper.has_kept_access(self, before: Mapper, apart_from: Page?) -> Bool {
  every page: Page {
    apart_from == page
      or @access(page) == if @is_current(page) { before.access(page) } else { :closed }
  }
}
