// The rules for a kernel that follows README.md's examples. Each runs one example, on any Mapper
// and with any bytes.
part of proved

// The packet example reports a packet that doesn't fit, and never leaves its transfer unfinished.
pub fn packet_received(edit mapper: Mapper, frame: Frame, packet: [u8]) -> Size {
  claim mapper.has_same_progress_and_holds(old mapper)
  claim if (old mapper).reason_not_to_begin(frame, :inbound, 0, 1536) is none {
    if packet.size <= 1536 { succeeds and result == packet.size } else { fails :past_end }
  }

  readme.receive_packet(edit mapper, frame, packet)
}

// The disk example never leaves its transfer unfinished, whether the disk gives too many bytes or
// too few, and never shows a new owner an old owner's bytes.
pub fn sectors_loaded(edit mapper: Mapper, page: Page, frame: Frame, first: [u8], second: [u8]) {
  spec can_reuse = old (Int(page) < mapper.geometry().pages
    and mapper.mapping_unless(page, frame) is none
    and not mapper.is_held(frame))

  claim mapper.has_same_progress_and_holds(old mapper)
  claim if can_reuse and (old mapper).reason_not_to_begin(frame, :inbound, 0, 1024) is none {
    succeeds == (first.size + second.size == 1024)
  }

  // However it ends, either it has changed nothing, or the frame is the new owner's alone, and each
  // byte is the disk's or zero.
  claim (fails and identical(mapper, old mapper))
    or every alias: Page { (mapper.mapping(alias)?.frame == frame) == (alias == page) }

  claim if (old mapper).is_coherent() {
    (fails and identical(mapper, old mapper)) or every at: Offset {
      mapper.byte_at(frame, at) == disk_byte(first, second, at)
        or (fails and mapper.byte_at(frame, at) == 0)
    }
  }

  readme.load_sectors(edit mapper, page, frame, first, second)
}

// A byte of two sectors that are followed by zeros.
spec fn disk_byte(first: [u8], second: [u8], at: Offset) -> u8 {
  if at < first.size { first[at] } else { second.get(at - first.size) else 0 }
}
