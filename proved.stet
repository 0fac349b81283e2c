// The rules of SPEC.md and NOTES.md, each as a claim about a run of real calls. The package's users
// can't import this file.

part proofs/calls, proofs/example_laws, proofs/savings, proofs/transfer_laws

import ./examples/readme
import ./frame_state { Action, Agent }
import ./internal/units { one_if }
import ./vcache {
  Color, Counts, Direction, Frame, Geometry, Hold, Mapper, Offset, Page, Permission, Transfer,
}

// A read through any alias, or by a device if there's none, sees the latest write. It makes any
// calls on a new machine, and returns the last value written to one byte, and what a read then
// sees. That read is busy only if an inbound transfer of the frame is left unfinished.
pub fn read_after(
  geometry: Geometry,
  calls: [Call],
  frame: Frame,
  at: Offset,
  alias: Page?,
) -> (u8, u8) {
  claim make.calls.size == calls.size
  claim if Int(frame) < geometry.frames { succeeds or fails :busy } else { fails :no_such_frame }
  claim if fails :busy {
    any call in calls { begins_filling(call, frame) }
  }

  claim if succeeds { result.0 == result.1 }

  var mapper = Mapper.new(geometry), latest: u8 = 0, seen = [u8(0)]
  for done, call in calls {
    invariant mapper.is_coherent()
    invariant mapper.byte_at(frame, at) == latest
    invariant mapper.holders(frame, :inbound) == 0
      or any made in calls[..done] { begins_filling(made, frame) }

    if byte_written(edit mapper, call, frame, at) is some(byte) { latest = byte }
  }

  if alias is some(page) and mapper.mapping(page)?.frame == frame {
    mapper.read(page, at, edit seen)
  } else {
    mapper.device_read(frame, at, edit seen)
  }

  (latest, seen[0])
}

spec fn begins_filling(call: Call, frame: Frame) -> Bool {
  call is :begin_transfer(target, _, _, :inbound) and target == frame
}

// Makes a call, and returns what it wrote to one byte of a frame, if it did.
fn byte_written(edit mapper: Mapper, call: Call, frame: Frame, at: Offset) -> u8? {
  proved require mapper.is_coherent()
  claim mapper.is_coherent()
  claim mapper.byte_at(frame, at) == (result else (old mapper).byte_at(frame, at))

  written = match call {
    :write(page, offset, bytes) if mapper.mapping(page)?.frame == frame =>
      byte_for(at, offset, bytes)
    :device_write(target, offset, bytes) if target == frame => byte_for(at, offset, bytes)
    :move_in(transfer, bytes)
      if mapper.progress(transfer) is some(progress) and progress.frame == frame =>
        byte_for(at, progress.next, bytes)
    :reuse(_, target) if target == frame => some(u8(0))
    else => none
  }

  _ = make(edit mapper, call) catch _ { return none }
  written
}

fn byte_for(at: Offset, offset: Int, bytes: [u8]) -> u8? {
  if 0 <= offset <= at and at - offset < bytes.size { bytes[at - offset] } else { none }
}

// Aliases that land on the same cache positions never cause a flush between them. It makes any
// calls, on any frames, and adds up the cleaning done by these:
// - a use of the frame through the color, unless it's the first since anyone else wrote the frame
// - a device's read of the frame, unless an alias has written it since anyone else used it
// - a call that uses no frame, or that moves, finishes or stops transfers
pub fn cleanings_among_aligned(
  geometry: Geometry,
  calls: [Call],
  frame: Frame,
  color: Color,
) -> Tally {
  claim make.calls.size == calls.size
  claim result.flushes == 0 and result.purges == 0

  var mapper = Mapper.new(geometry), tally = Tally {}
  var has_missed_a_write = false
  var latest_write_at = Agent.device  // The color that alone has it, or else memory.
  for call in calls {
    invariant if mapper.dirty_color(frame) is some(dirty) { latest_write_at == :processor(dirty) }
    invariant has_missed_a_write or has_nothing_in_the_way(mapper, frame, color)

    spec earlier = mapper
    before = mapper.counts()
    use = observe(edit mapper, call) else {
      tally.add(before, mapper.counts())
      continue
    }

    // Without this step, the proof takes a long search.
    proof only_a_write_dirties(earlier, mapper, use, frame)
    if use.frame != frame { continue }

    if use.agent == :processor(color) {
      if not has_missed_a_write { tally.add(before, mapper.counts()) }
      has_missed_a_write = false
    } else if use.action != :read {
      has_missed_a_write = true
    } else if use.agent == :device and latest_write_at == :device {
      tally.add(before, mapper.counts())
    }

    if use.action != :read {
      latest_write_at = use.agent
    } else if use.agent != latest_write_at {
      latest_write_at = :device
    }
  }

  tally
}

spec fn has_nothing_in_the_way(mapper: Mapper, frame: Frame, color: Color) -> Bool {
  mapper.status_of(frame, color) != :stale and (mapper.dirty_color(frame) else color) == color
}

// A color is dirty only if it has just been written through, or was dirty and has been left alone.
proof fn only_a_write_dirties(before: Mapper, after: Mapper, use: Use, frame: Frame) {
  require has_made(before, after, use)
  claim if after.dirty_color(frame) is some(dirty) {
    (use.frame != frame or use.agent == :processor(dirty))
      and (before.dirty_color(frame) == dirty or (use.frame == frame and use.action != :read))
  }
}

// A kernel can choose addresses by `status`. It maps a page at a color that's said to be clean or
// dirty, reads and writes through it, and returns what that cleaned.
pub fn cleanings_at_advised_color(edit mapper: Mapper, page: Page, frame: Frame) -> Tally? {
  claim if succeeds and result is some(tally) { tally.flushes == 0 and tally.purges == 0 }
  claim if Int(page) < mapper.geometry().pages
      and Int(frame) < mapper.geometry().frames
      and (old mapper).mapping(page) is none
      and not (old mapper).is_held(frame) {
    succeeds
  }

  // The color of any open alias is advised, so answering `:empty` for all of them won't do.
  claim if succeeds and result is none {
    every alias: Page {
      if mapper.mapping(alias)?.frame == frame and mapper.color_of(alias) == mapper.color_of(page) {
        mapper.access(alias) == :closed
      }
    }
  }

  if mapper.status(frame, mapper.color_of(page)) is :empty | :stale { return none }

  var tally = Tally {}, byte = [u8(0)]
  before = mapper.counts()
  mapper.map(page, frame, :read_write)
  mapper.read(page, 0, edit byte)
  mapper.write(page, 0, byte)
  tally.add(before, mapper.counts())
  tally
}

// Readers don't get in each other's way. A device and a page read a frame. Then it makes the calls,
// and unless one writes that frame or unmaps that page, it returns the counts from before and after
// the page reads again.
pub fn counts_around_second_read(
  edit mapper: Mapper,
  page: Page,
  calls: [Call],
) -> (Counts, Counts)? {
  claim succeeds
    == old (mapper.mapping(page) is some(target) and mapper.holders(target.frame, :inbound) == 0)
  claim if succeeds and result is some((before, after)) {
    after.faults == before.faults
      and after.flushes == before.flushes
      and after.purges == before.purges
  }

  var byte = [u8(0)]
  frame = mapper.mapping(page)?.frame else fail vcache.Refusal.not_mapped
  mapper.device_read(frame, 0, edit byte)
  mapper.read(page, 0, edit byte)
  for call in calls {
    invariant mapper.mapping(page)?.frame == frame and mapper.access(page) != :closed
    invariant mapper.status_of(frame, mapper.color_of(page)) == :clean

    if observe(edit mapper, call) is some(use) and use.frame == frame and use.action != :read {
      return none
    }

    if mapper.mapping(page)?.frame != frame { return none }
  }

  earlier = mapper.counts()
  mapper.read(page, 0, edit byte)
  (earlier, mapper.counts())
}

// The layer never cleans more than the eager one would. It makes any calls on a new machine.
pub fn counts_after(geometry: Geometry, calls: [Call]) -> Counts {
  claim make.calls.size == calls.size
  claim result.flushes + result.purges <= result.eager_flushes
  claim result.flushes_saved() >= 0

  var mapper = Mapper.new(geometry)
  proof total_starts_at_zero(mapper, geometry.frames)
  for call in calls {
    // This is why an access that costs the eager layer nothing costs this one nothing too.
    invariant eager_aliases_are_current(mapper)
    invariant mapper.counts().flushes_saved() >= total_put_off(mapper, geometry.frames)

    spec before = mapper
    use = observe(edit mapper, call)
    proof call_is_paid_for(before, mapper, frame_of(before, call), use)
    proof total_follows_frame(before, mapper, frame_of(before, call), geometry.frames)
  }

  proof total_is_not_negative(mapper, geometry.frames)
  mapper.counts()
}

pub data Tally { calls: Int = 0, flushes: Int = 0, purges: Int = 0 }

fn Tally.add(edit self, before: Counts, after: Counts) {
  @calls += 1
  @flushes += after.flushes - before.flushes
  @purges += after.purges - before.purges
}
