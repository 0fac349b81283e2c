// Uses `frame_state` with no Mapper, as a kernel that has its own page tables would.

import random
import vcache { page_size }
import ../frame_state { Action, Agent, FrameState }
import ../machine { Entry, Frame, Geometry, Machine, Outcome, Page }

const pages = 27
const frames = 3

// With up to eight colors, this gives each frame aliases at all of them, and some that are aligned.
fn frame_of(page: Page) -> Frame { Frame(u32(page) % frames) }

// A read or a write of a page, or a device's transfer to or from that page's frame.
data Use { page: Page, by_device: Bool, action: Action, offset: Int }

type Kernel { machine: Machine, states: List<FrameState> = List.filled(frames, FrameState.new()) }

fn Kernel.perform(edit self, use: Use, edit buffer: [u8]) {
  if use.by_device {
    @prepare(frame_of(use.page), :device, use.action)
  } else {
    if @attempt(use, edit buffer) == :done { return }
    @handle_fault(use.page, use.action)
  }

  expect @attempt(use, edit buffer) == :done
}

fn Kernel.attempt(edit self, use: Use, edit buffer: [u8]) -> Outcome {
  match (use.by_device, use.action) {
    (false, :read) => return @machine.load(use.page, use.offset, edit buffer)
    (false, _) => return @machine.store(use.page, use.offset, buffer)
    (true, :read) => @machine.device_read(frame_of(use.page), use.offset, edit buffer)
    (true, _) => @machine.device_write(frame_of(use.page), use.offset, buffer)
  }

  :done
}

fn Kernel.handle_fault(edit self, page: Page, action: Action) {
  (frame, color) = (frame_of(page), @machine.color_of(page))
  @prepare(frame, :processor(color), action)
  is_dirty = @states[Int(frame)].status(color) == :dirty
  @machine.set_entry(page, Entry { frame, access: if is_dirty { :writable } else { :readable } })
}

fn Kernel.prepare(edit self, frame: Frame, agent: Agent, action: Action) {
  plan = @states[Int(frame)].prepare(agent, action)
  if plan.withdraws {
    for number in 0..pages {
      page = Page(u32(number))
      if frame_of(page) == frame and not @states[Int(frame)].is_current(@machine.color_of(page)) {
        @machine.set_entry(page, Entry { frame, access: :closed })
      }
    }
  }

  match plan.dirty_lines {
    some(:flush(color)) => @machine.flush(frame, color)
    some(:purge(color)) => @machine.purge(frame, color)
    none => {}
  }

  if plan.stale_color is some(color) { @machine.purge(frame, color) }
}

test "a kernel that carries out each plan always reads the latest write" (seed: u32) {
  var kernel = Kernel { machine: Machine.new(Geometry { pages, frames, colors: each(1, 2, 4, 8) }) }
  var latest = List.filled(frames * page_size, u8(0)), rng = random.new(seed)
  for _ in 0..100 {
    page = Page(u32(rng.below(pages)))
    action: Action = match rng.below(10) {
      0..=1 => :overwrite
      2..=4 => :write
      else => :read
    }

    size = if action == :overwrite { page_size } else { 1 + rng.below(page_size) }
    offset = rng.below(page_size - size + 1)
    var buffer = rng.bytes(size)
    kernel.perform(Use { page, by_device: rng.chance(0.2), action, offset }, edit buffer)

    start = Int(frame_of(page)) * page_size + offset
    if action == :read {
      expect buffer == latest[start..start + size]
    } else {
      latest[start..start + size].copy_from(buffer)
    }
  }
}
