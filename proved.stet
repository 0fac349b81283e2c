// The rules of SPEC.md, each as a claim about a run of real calls. The package's users can't import
// this file.
import ./vcache { Color, Frame, Geometry, Mapper, Offset, Page, Permission }

pub type Call =
  | map(Page, Frame, Permission)
  | unmap(Page)
  | unmap_all(Frame)
  | protect(Page, Permission)
  | reuse(Page, Frame)
  | read(Page, Int, u16)
  | write(Page, Int, List<u8>)
  | device_read(Frame, Int, u16)
  | device_write(Frame, Int, List<u8>)

// A read through any alias, or by a device if there's none, sees the latest write. It makes any
// calls on a new machine, and returns the last value written to one byte, and what a read then
// sees.
pub fn read_after(
  geometry: Geometry,
  calls: [Call],
  frame: Frame,
  at: Offset,
  alias: Page?,
) -> (u8, u8) {
  claim succeeds == (Int(frame) < geometry.frames)
  claim if succeeds { result.0 == result.1 }

  var mapper = Mapper.new(geometry), latest: u8 = 0, seen = [u8(0)]
  for call in calls {
    invariant mapper.geometry() == geometry
    invariant mapper.is_coherent() and mapper.byte_at(frame, at) == latest

    if run(edit mapper, call, frame, at) is some(byte) { latest = byte }
  }

  if alias is some(page) and mapper.mapping(page)?.frame == frame {
    mapper.read(page, at, edit seen)
  } else {
    mapper.device_read(frame, at, edit seen)
  }

  (latest, seen[0])
}

// Makes a call, and returns what it wrote to one byte of a frame, if it did.
fn run(edit mapper: Mapper, call: Call, frame: Frame, at: Offset) -> u8? {
  proved require mapper.is_coherent()
  claim mapper.is_coherent()
  claim mapper.byte_at(frame, at) == (result else (old mapper).byte_at(frame, at))

  written = match call {
    :write(page, offset, bytes) if mapper.mapping(page)?.frame == frame =>
      byte_for(at, offset, bytes)
    :device_write(target, offset, bytes) if target == frame => byte_for(at, offset, bytes)
    :reuse(_, target) if target == frame => some(u8(0))
    else => none
  }

  make(edit mapper, call) catch _ { return none }
  written
}

fn byte_for(at: Offset, offset: Int, bytes: [u8]) -> u8? {
  if 0 <= offset <= at and at - offset < bytes.size { bytes[at - offset] } else { none }
}

fn make(edit mapper: Mapper, call: Call) {
  match call {
    :map(page, frame, permission) => mapper.map(page, frame, permission)
    :unmap(page) => mapper.unmap(page)
    :unmap_all(frame) => mapper.unmap_all(frame)
    :protect(page, permission) => mapper.protect(page, permission)
    :reuse(page, frame) => mapper.reuse(page, frame)
    :write(page, offset, bytes) => mapper.write(page, offset, bytes)
    :device_write(frame, offset, bytes) => mapper.device_write(frame, offset, bytes)
    :read(page, offset, size) => {
      var out = List.filled(size, u8(0))
      mapper.read(page, offset, edit out)
    }
    :device_read(frame, offset, size) => {
      var out = List.filled(size, u8(0))
      mapper.device_read(frame, offset, edit out)
    }
  }
}

// Aliases that land on the same cache positions never cause a flush between them. After a read
// through one page, it makes those of the calls that stay with that page's frame and color, or that
// only change mappings, and returns how many flushes and purges they took.
pub fn cleanings_among_aligned(edit mapper: Mapper, first: Page, calls: [Call]) -> (Int, Int) {
  claim succeeds == ((old mapper).mapping(first) is not none)
  claim if succeeds { result == (0, 0) }

  var byte = [u8(0)]
  mapper.read(first, 0, edit byte)
  frame = mapper.mapping(first)?.frame else never
  colors = mapper.geometry().colors
  color = Int(first) % colors
  before = mapper.counts()
  for call in calls {
    invariant mapper.geometry().colors == colors
    invariant mapper.status_of(frame, color) is :clean | :dirty
    invariant mapper.counts().flushes == before.flushes and mapper.counts().purges == before.purges

    is_allowed = match call {
      :read(page, _, _) | :write(page, _, _) =>
        mapper.mapping(page)?.frame == frame and Int(page) % colors == color
      :map(_, _, _) | :unmap(_) | :unmap_all(_) | :protect(_, _) => true
      :reuse(_, _) | :device_read(_, _, _) | :device_write(_, _, _) => false
    }

    if is_allowed {
      make(edit mapper, call) catch _ { continue }
    }
  }

  (mapper.counts().flushes - before.flushes, mapper.counts().purges - before.purges)
}
