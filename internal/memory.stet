// Physical memory behind a direct-mapped, write-back cache that's indexed by virtual address and
// tagged by frame. Like the hardware that it stands for, it does nothing about aliases.

import ./units { Color, ColorCount, Frame, fits_in_page, page_size }

const line_size = 32
const lines_per_page = page_size / line_size

type Line = [u8; line_size]

// The position of a line in its page, and so in its color.
type Row = Int where 0 <= it < lines_per_page

type SlotState = invalid | clean | dirty

// One position in the cache.
type Slot { state: SlotState = :invalid, frame: Frame = Frame(0), line: Line = [0; line_size] }

fn Slot.holds(self, frame: Frame) -> Bool { @state != :invalid and @frame == frame }

pub type Memory {
  frames: List<[Line; lines_per_page]>,
  cache: List<[Slot; lines_per_page]>,
  pub readonly flushes: Int = 0,
  pub readonly purges: Int = 0,
}

pub fn Memory.new(frames: u32, colors: ColorCount) -> Memory {
  Memory {
    frames: List.filled(frames, [[u8(0); line_size]; lines_per_page]),
    cache: List.filled(colors, [Slot {}; lines_per_page]),
  }
}

// Reads through the cache, as the processor does.
pub fn Memory.load(edit self, frame: Frame, color: Color, offset: Int, edit out: [u8]) {
  require fits_in_page(offset, out.size)

  var done = 0
  while done < out.size {
    row = (offset + done) / line_size
    column = (offset + done) % line_size
    size = min(line_size - column, out.size - done)
    @fetch(frame, color, row)
    out[done..done + size].copy_from(@cache[color][row].line[column..column + size])
    done += size
  }
}

// Writes to the cache, as the processor does. Memory gets a line when it's evicted or flushed.
pub fn Memory.store(edit self, frame: Frame, color: Color, offset: Int, bytes: [u8]) {
  require fits_in_page(offset, bytes.size)

  var done = 0
  while done < bytes.size {
    row = (offset + done) / line_size
    column = (offset + done) % line_size
    size = min(line_size - column, bytes.size - done)
    @fetch(frame, color, row)
    edit slot = @cache[color][row]
    slot.line[column..column + size].copy_from(bytes[done..done + size])
    slot.state = :dirty
    done += size
  }
}

// Reads past the cache, as a device does.
pub fn Memory.load_uncached(self, frame: Frame, offset: Int, edit out: [u8]) {
  require fits_in_page(offset, out.size)

  var done = 0
  while done < out.size {
    row = (offset + done) / line_size
    column = (offset + done) % line_size
    size = min(line_size - column, out.size - done)
    out[done..done + size].copy_from(@frames[Int(frame)][row][column..column + size])
    done += size
  }
}

// Writes past the cache, as a device does.
pub fn Memory.store_uncached(edit self, frame: Frame, offset: Int, bytes: [u8]) {
  require fits_in_page(offset, bytes.size)

  var done = 0
  while done < bytes.size {
    row = (offset + done) / line_size
    column = (offset + done) % line_size
    size = min(line_size - column, bytes.size - done)
    @frames[Int(frame)][row][column..column + size].copy_from(bytes[done..done + size])
    done += size
  }
}

// Removes a frame's lines from one color, and writes the dirty ones back to memory.
pub fn Memory.flush(edit self, frame: Frame, color: Color) {
  for row in 0..lines_per_page {
    if @cache[color][row].holds(frame) { @evict(color, row) }
  }

  @flushes += 1
}

// Removes a frame's lines from one color, and loses what was written to them.
pub fn Memory.purge(edit self, frame: Frame, color: Color) {
  for row in 0..lines_per_page {
    if @cache[color][row].holds(frame) { @cache[color][row].state = :invalid }
  }

  @purges += 1
}

// Brings a line into the cache, unless it's there already.
fn Memory.fetch(edit self, frame: Frame, color: Color, row: Row) {
  if @cache[color][row].holds(frame) { return }
  @evict(color, row)
  @cache[color][row] = Slot { state: :clean, frame, line: @frames[Int(frame)][row] }
}

fn Memory.evict(edit self, color: Color, row: Row) {
  edit slot = @cache[color][row]
  if slot.state == :dirty { @frames[Int(slot.frame)][row] = slot.line }
  slot.state = :invalid
}
