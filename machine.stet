// The invented machine: one processor, a page table, a virtually indexed cache, and devices that
// reach memory without going through the cache.
//
// By itself it gets aliases wrong, so use it directly to see the hazards or to try a policy of your
// own. A page, frame or range that the machine doesn't have is a panic here.

pub module

import ./internal/memory
import ./internal/units { fits_in_page }

pub type Page = units.Page
pub type Frame = units.Frame
pub type Color = units.Color
pub type ColorCount = units.ColorCount
pub type Offset = units.Offset
pub type Memory = memory.Memory
pub type Copies = memory.Copies

pub data Geometry { pages: u32, frames: u32, colors: ColorCount }

// What the processor can do through a page without a fault.
pub type Access = closed | readable | writable

// An entry in the page table.
pub data Entry { frame: Frame, access: Access }

// An access that faults has done nothing.
pub type Outcome = done | fault

pub type Machine {
  pub readonly geometry: Geometry,
  entries: List<Entry>,
  pub readonly memory: Memory,
}
  claim @entries.size == @geometry.pages
  claim every entry in @entries {
    entry.access == :closed or Int(entry.frame) < @geometry.frames
  }
  claim @memory.has_size(@geometry.frames, @geometry.colors)

// Returns a machine whose memory is all zeros, and whose pages are all closed.
pub fn Machine.new(geometry: Geometry) -> Machine {
  Machine {
    geometry,
    entries: List.filled(geometry.pages, Entry { frame: Frame(0), access: :closed }),
    memory: Memory.new(geometry.frames, geometry.colors),
  }
}

pub fn Machine.color_of(self, page: Page) -> Color { Int(page) & (@geometry.colors - 1) }

pub fn Machine.entry(self, page: Page) -> Entry {
  require Int(page) < @geometry.pages

  @entries[Int(page)]
}

pub fn Machine.set_entry(edit self, page: Page, entry: Entry) {
  require Int(page) < @geometry.pages, Int(entry.frame) < @geometry.frames

  @entries[Int(page)] = entry
}

pub fn Machine.load(edit self, page: Page, offset: Int, edit out: [u8]) -> Outcome {
  require Int(page) < @geometry.pages, fits_in_page(offset, out.size)

  entry = @entry(page)
  if entry.access == :closed { return :fault }
  @memory.load(entry.frame, @color_of(page), offset, edit out)
  :done
}

pub fn Machine.store(edit self, page: Page, offset: Int, bytes: [u8]) -> Outcome {
  require Int(page) < @geometry.pages, fits_in_page(offset, bytes.size)

  entry = @entry(page)
  if entry.access != :writable { return :fault }
  @memory.store(entry.frame, @color_of(page), offset, bytes)
  :done
}

pub fn Machine.device_read(self, frame: Frame, offset: Int, edit out: [u8]) {
  require Int(frame) < @geometry.frames, fits_in_page(offset, out.size)

  @memory.load_uncached(frame, offset, edit out)
}

pub fn Machine.device_write(edit self, frame: Frame, offset: Int, bytes: [u8]) {
  require Int(frame) < @geometry.frames, fits_in_page(offset, bytes.size)

  @memory.store_uncached(frame, offset, bytes)
}

// Removes a frame's lines from one color, and writes the dirty ones back to memory.
pub fn Machine.flush(edit self, frame: Frame, color: Color) {
  require Int(frame) < @geometry.frames, color < @geometry.colors

  @memory.flush(frame, color)
}

// Removes a frame's lines from one color, and loses what was written to them.
pub fn Machine.purge(edit self, frame: Frame, color: Color) {
  require Int(frame) < @geometry.frames, color < @geometry.colors

  @memory.purge(frame, color)
}
