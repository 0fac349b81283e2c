// The processor's reads and writes. Each is tried once. If that faults, faults.stet handles the
// fault, and the second try succeeds.
part of vcache

// Has the processor fill `out` from a page, starting at `offset`.
pub fn Mapper.read(edit self, page: Page, offset: Int, edit out: [u8]) fails Refusal {
  spec reason = (old self).reason_not_to_access(page, :read, offset, out.size)

  claim succeeds == (reason is none)
  claim if fails refusal { reason == refusal }
  claim if fails or out.size == 0 { identical(self, old self) and out == old out }
  claim terminates
  claim never panics except [increment]
  claim never allocates
  claim @has_same_mappings(old self)
  claim @has_kept_access(old self, apart_from: page)
  claim if succeeds and out.size > 0 {
    @faults_since(old self) == one_if((old self).access(page) == :closed)
      and @access(page) == match (old self).access(page) {
        :closed => @fullest_access(page)
        else => (old self).access(page)
      }
  }

  claim if @faults_since(old self) == 0 or (old self).is_current(page) {
    @has_cleaned_nothing(old self)
  }

  claim if (succeeds and out.size > 0) or (old self).is_current(page) { @is_current(page) }
  claim if succeeds and (old self).is_coherent() and @mapping(page) is some(target) {
    @has_bytes(target.frame, offset, out) and @has_same_bytes(old self)
  }

  claim if succeeds and out.size > 0 and @mapping(page) is some(target) {
    @has_prepared(old self, target.frame, :processor(@color_of(page)), :read)
      and @has_metered(old self, target.frame, page)
  }

  mapping = @mapping(page) else fail :not_mapped
  if not fits_in_page(offset, out.size) { fail :outside_page }
  if @transfers.hold(mapping.frame) is :held(:inbound, _) { fail :busy }
  if out.is_empty() { return }

  @eager.record_access(mapping.frame, page)
  if @load(page, offset, edit out) == :done { return }
  @handle_fault(page, mapping, :read)

  // The fault has changed no byte, so the second try reads what the first should have.
  prove if (old self).is_coherent() { @is_coherent() and @has_same_bytes(old self) }
  if @load(page, offset, edit out) == :fault { never }
}

// Has the processor write `bytes` to a page, starting at `offset`.
pub fn Mapper.write(edit self, page: Page, offset: Int, bytes: [u8]) fails Refusal {
  spec reason = (old self).reason_not_to_access(page, :write, offset, bytes.size)

  claim succeeds == (reason is none)
  claim if fails refusal { reason == refusal }
  claim if fails or bytes.size == 0 { identical(self, old self) }
  claim terminates
  claim never panics except [increment]
  claim never allocates
  claim @has_same_mappings(old self)
  claim @has_kept_access(old self, apart_from: page)
  claim if succeeds and bytes.size > 0 {
    @faults_since(old self) == one_if((old self).access(page) != :writable)
      and @access(page) == :writable
  }

  claim if bytes.size == page_size and @mapping(page) is some(target) {
    @has_written_nothing_back(old self, target.frame)
  }

  claim if @faults_since(old self) == 0 or (old self).is_current(page) {
    @has_cleaned_nothing(old self)
  }

  claim if (succeeds and bytes.size > 0) or (old self).is_current(page) { @is_current(page) }
  claim if succeeds and (old self).is_coherent() and @mapping(page) is some(target) {
    @has_written(old self, target.frame, offset, bytes)
  }

  claim if succeeds and bytes.size > 0 and @mapping(page) is some(target) {
    @has_prepared(old self, target.frame, :processor(@color_of(page)), write_action(bytes.size))
      and @has_metered(old self, target.frame, page)
  }

  mapping = @mapping(page) else fail :not_mapped
  if mapping.permission == :read_only { fail :not_writable }
  if not fits_in_page(offset, bytes.size) { fail :outside_page }
  if @transfers.hold(mapping.frame) != :free { fail :busy }
  if bytes.is_empty() { return }

  @eager.record_access(mapping.frame, page)
  if @store(page, offset, bytes) == :done { return }
  prove @has_same_memory(old self) and (@is_coherent() or not (old self).is_coherent())
  @handle_fault(page, mapping, write_action(bytes.size))

  // Any outdated line that the fault has left in the way is one that this write replaces.
  prove if (old self).is_coherent() { @is_ready(mapping.frame, write_action(bytes.size)) }
  if @store(page, offset, bytes) == :fault { never }
}

// One try at a read. It's right whenever the machine lets it through.
fn Mapper.load(edit self, page: Page, offset: Int, edit out: [u8]) -> Outcome {
  require @has_page(page), fits_in_page(offset, out.size)
  claim @has_same_mappings(old self)
  claim @has_cleaned_nothing(old self)
  claim (result == :fault) == ((old self).access(page) == :closed)
  claim if result == :fault { identical(self, old self) }
  claim if result == :done and (old self).is_coherent() and @mapping(page) is some(target) {
    @is_coherent() and @has_bytes(target.frame, offset, out) and @has_same_bytes(old self)
  }

  proof open_alias_is_right(self, page)
  outcome = @machine.load(page, offset, edit out)
  proof access_keeps_bytes(old self, self, page, offset, [])
  outcome
}

// One try at a write.
fn Mapper.store(edit self, page: Page, offset: Int, bytes: [u8]) -> Outcome {
  require @has_page(page), fits_in_page(offset, bytes.size)
  claim @has_same_mappings(old self)
  claim @has_cleaned_nothing(old self)
  claim if @mapping(page) is some(target) { @has_written_nothing_back(old self, target.frame) }
  claim (result == :done) == ((old self).access(page) == :writable)
  claim if result == :fault { identical(self, old self) }
  claim if result == :done
      and @mapping(page) is some(target)
      and (old self).is_ready(target.frame, write_action(bytes.size)) {
    @is_coherent() and @has_written(old self, target.frame, offset, bytes)
  }

  outcome = @machine.store(page, offset, bytes)
  proof access_keeps_bytes(old self, self, page, offset, bytes)
  outcome
}
