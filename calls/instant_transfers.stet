// A device's reads and writes that are over in one call. Each prepares its frame as a fault would,
// and then goes straight to memory.
part of vcache

// Has a device fill `out` from a frame, starting at `offset`. The frame needn't be mapped.
pub fn Mapper.device_read(edit self, frame: Frame, offset: Int, edit out: [u8]) fails Refusal {
  spec reason = (old self).reason_not_to_transfer(frame, :outbound, offset, out.size)

  claim succeeds == (reason is none)
  claim if fails refusal { reason == refusal }
  claim if fails or out.size == 0 { identical(self, old self) and out == old out }
  claim terminates
  claim never panics except [increment]
  claim never allocates
  claim @has_same_mappings(old self)
  claim @faults_since(old self) == 0 and @has_kept_access(old self, apart_from: none)
  claim if succeeds and (old self).is_coherent() {
    @has_bytes(frame, offset, out) and @has_same_bytes(old self)
  }

  claim if succeeds and out.size > 0 {
    @has_prepared(old self, frame, :device, :read)
      and @has_metered(old self, frame, none)
      and @is_in_memory(frame)
  }

  if not @has_frame(frame) { fail :no_such_frame }
  if not fits_in_page(offset, out.size) { fail :outside_page }
  if @transfers.conflicts(frame, :outbound, offset, offset + out.size) { fail :busy }
  if out.is_empty() { return }

  @eager.record_transfer(frame)
  @prepare(frame, :device, :read)
  @machine.device_read(frame, offset, edit out)
}

// Has a device write `bytes` to a frame, starting at `offset`, whatever its aliases' permissions.
pub fn Mapper.device_write(edit self, frame: Frame, offset: Int, bytes: [u8]) fails Refusal {
  spec reason = (old self).reason_not_to_transfer(frame, :inbound, offset, bytes.size)

  claim succeeds == (reason is none)
  claim if fails refusal { reason == refusal }
  claim if fails or bytes.size == 0 { identical(self, old self) }
  claim terminates
  claim never panics except [increment]
  claim never allocates
  claim @has_same_mappings(old self)
  claim @faults_since(old self) == 0 and @has_kept_access(old self, apart_from: none)
  claim if succeeds and (old self).is_coherent() { @has_written(old self, frame, offset, bytes) }
  claim if succeeds and bytes.size > 0 {
    @has_prepared(old self, frame, :device, write_action(bytes.size))
      and @has_metered(old self, frame, none)
      and @is_in_memory(frame)
  }

  if not @has_frame(frame) { fail :no_such_frame }
  if not fits_in_page(offset, bytes.size) { fail :outside_page }
  if @transfers.conflicts(frame, :inbound, offset, offset + bytes.size) { fail :busy }
  if bytes.is_empty() { return }

  @eager.record_transfer(frame)
  @prepare(frame, :device, write_action(bytes.size))
  @machine.device_write(frame, offset, bytes)
}
