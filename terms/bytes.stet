// Terms for claims about a frame's bytes, and whether they've reached memory.
part of vcache

// The value of a byte, wherever that is at the moment.
pub spec fn Mapper.byte_at(self, frame: Frame, at: Offset) -> u8 {
  if @has_frame(frame) and @states[Int(frame)].dirty_color() is some(color) {
    @machine.memory.copies(frame, color, at).seen()
  } else {
    @machine.memory.stored(frame, at)
  }
}

pub spec fn Mapper.has_bytes(self, frame: Frame, offset: Int, bytes: [u8]) -> Bool {
  every at: Offset {
    if offset <= at < offset + bytes.size { @byte_at(frame, at) == bytes[at - offset] }
  }
}

pub spec fn Mapper.has_same_bytes(self, before: Mapper) -> Bool {
  every frame: Frame, at: Offset { @byte_at(frame, at) == before.byte_at(frame, at) }
}

// Whether a frame now has these bytes, and every other byte is as it was before.
pub spec fn Mapper.has_written(
  self,
  before: Mapper,
  frame: Frame,
  offset: Int,
  bytes: [u8],
) -> Bool {
  every other: Frame, at: Offset {
    is_written = other == frame and offset <= at < offset + bytes.size
    @byte_at(other, at) == if is_written { bytes[at - offset] } else { before.byte_at(other, at) }
  }
}

// Whether every frame has the bytes that it had, but for one that's about to be overwritten.
pub spec fn Mapper.has_kept_bytes(self, before: Mapper, frame: Frame, action: Action) -> Bool {
  every other: Frame, at: Offset {
    (other == frame and action == :overwrite) or @byte_at(other, at) == before.byte_at(other, at)
  }
}

// Whether physical memory has the latest value of every byte of a frame.
pub spec fn Mapper.is_in_memory(self, frame: Frame) -> Bool {
  every at: Offset { @machine.memory.stored(frame, at) == @byte_at(frame, at) }
}

pub spec fn Mapper.has_written_nothing_back(self, before: Mapper, frame: Frame) -> Bool {
  every at: Offset {
    @machine.memory.stored(frame, at) == before.machine.memory.stored(frame, at)
  }
}

// Whether memory and the cache weren't touched at all.
pub spec fn Mapper.has_same_memory(self, before: Mapper) -> Bool {
  identical(@machine.memory, before.machine.memory) and identical(@states, before.states)
}
