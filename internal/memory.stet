// Physical memory behind a direct-mapped, write-back cache that's indexed by virtual address and
// tagged by frame. Like the hardware that it stands for, it does nothing about aliases.

import ./units { Color, ColorCount, Frame, Offset, fits_in_page, increment, page_size }

const line_size = 32
const lines_per_page = page_size / line_size

type Line = [u8; line_size]

// The position of a line in its page, and so in its color.
type Row = Int where 0 <= it < lines_per_page

type SlotState = invalid | clean | dirty

// One position in the cache.
type Slot { state: SlotState = :invalid, frame: Frame = Frame(0), line: Line = [0; line_size] }

fn Slot.has_line_of(self, frame: Frame) -> Bool { @state != :invalid and @frame == frame }

pub type Memory {
  frames: List<[Line; lines_per_page]>,
  cache: List<[Slot; lines_per_page]>,
  pub readonly flushes: Size = 0,
  pub readonly purges: Size = 0,
}
  claim every color in 0..@cache.size {
    every row: Row {
      @cache[color][row].state == :invalid or Int(@cache[color][row].frame) < @frames.size
    }
  }

pub fn Memory.new(frames: u32, colors: ColorCount) -> Memory {
  claim result.has_size(frames, colors)
  claim every frame: Frame, color: Color, at: Offset {
    result.copies(frame, color, at) == Copies { stored: 0, cached: none, is_dirty: false }
  }

  Memory {
    frames: List.filled(frames, [[u8(0); line_size]; lines_per_page]),
    cache: List.filled(colors, [Slot {}; lines_per_page]),
  }
}

// Reads through the cache, as the processor does.
pub fn Memory.load(edit self, frame: Frame, color: Color, offset: Int, edit out: [u8]) {
  require Int(frame) < @frames.size, color < @cache.size
  require fits_in_page(offset, out.size)
  claim @may_follow(old self, frame, color, offset, [])
  claim every at: Offset {
    if offset <= at < offset + out.size {
      out[at - offset] == (old self).copies(frame, color, at).seen()
    }
  }

  var done = 0
  while done < out.size {
    invariant @may_follow(old self, frame, color, offset, [])
    invariant every at: Offset {
      if offset <= at < offset + done {
        out[at - offset] == (old self).copies(frame, color, at).seen()
      }
    }

    row = (offset + done) / line_size
    column = (offset + done) % line_size
    size = min(line_size - column, out.size - done)
    @fetch(frame, color, row)
    out[done..done + size].copy_from(@cache[color][row].line[column..column + size])
    done += size
  }
}

// Writes to the cache, as the processor does. Memory gets a line when it's evicted or flushed.
pub fn Memory.store(edit self, frame: Frame, color: Color, offset: Int, bytes: [u8]) {
  require Int(frame) < @frames.size, color < @cache.size
  require fits_in_page(offset, bytes.size)
  claim @may_follow(old self, frame, color, offset, bytes)

  var done = 0
  while done < bytes.size {
    invariant @may_follow(old self, frame, color, offset, bytes[..done])

    row = (offset + done) / line_size
    column = (offset + done) % line_size
    size = min(line_size - column, bytes.size - done)
    @fetch(frame, color, row)
    edit slot = @cache[color][row]
    slot.line[column..column + size].copy_from(bytes[done..done + size])
    slot.state = :dirty
    done += size
  }
}

// Reads past the cache, as a device does.
pub fn Memory.load_uncached(self, frame: Frame, offset: Int, edit out: [u8]) {
  require Int(frame) < @frames.size
  require fits_in_page(offset, out.size)
  claim every at: Offset {
    if offset <= at < offset + out.size { out[at - offset] == @stored(frame, at) }
  }

  var done = 0
  while done < out.size {
    row = (offset + done) / line_size
    column = (offset + done) % line_size
    size = min(line_size - column, out.size - done)
    out[done..done + size].copy_from(@frames[Int(frame)][row][column..column + size])
    done += size
  }
}

// Writes past the cache, as a device does.
pub fn Memory.store_uncached(edit self, frame: Frame, offset: Int, bytes: [u8]) {
  require Int(frame) < @frames.size
  require fits_in_page(offset, bytes.size)
  claim @has_stored(old self, frame, offset, bytes)
  claim @has_same_cache(old self, none)

  var done = 0
  while done < bytes.size {
    row = (offset + done) / line_size
    column = (offset + done) % line_size
    size = min(line_size - column, bytes.size - done)
    @frames[Int(frame)][row][column..column + size].copy_from(bytes[done..done + size])
    done += size
  }
}

// Removes a frame's lines from one color, and writes the dirty ones back to memory.
pub fn Memory.flush(edit self, frame: Frame, color: Color) {
  require color < @cache.size
  claim @has_removed(old self, frame, color, lines_per_page, writes_back: true)
  claim @flushes == old @flushes + 1

  for row in 0..lines_per_page {
    invariant @has_removed(old self, frame, color, row, writes_back: true)

    if @cache[color][row].has_line_of(frame) { @evict(color, row) }
  }

  increment(edit @flushes)
}

// Removes a frame's lines from one color, and loses what was written to them.
pub fn Memory.purge(edit self, frame: Frame, color: Color) {
  require color < @cache.size
  claim @has_removed(old self, frame, color, lines_per_page, writes_back: false)
  claim @purges == old @purges + 1

  for row in 0..lines_per_page {
    invariant @has_removed(old self, frame, color, row, writes_back: false)

    if @cache[color][row].has_line_of(frame) { @cache[color][row].state = :invalid }
  }

  increment(edit @purges)
}

// Brings a line into the cache, unless it's there already.
fn Memory.fetch(edit self, frame: Frame, color: Color, row: Row) {
  require Int(frame) < @frames.size, color < @cache.size

  if @cache[color][row].has_line_of(frame) { return }
  @evict(color, row)
  @cache[color][row] = Slot { state: :clean, frame, line: @frames[Int(frame)][row] }
}

fn Memory.evict(edit self, color: Color, row: Row) {
  require color < @cache.size

  edit slot = @cache[color][row]
  if slot.state == :dirty { @frames[Int(slot.frame)][row] = slot.line }
  slot.state = :invalid
}

// The claims above are written in these terms, which are never compiled.

// The copies of one byte of a frame that memory and one color of the cache have.
pub data Copies { stored: u8, cached: u8?, is_dirty: Bool }

// What a read through that color gets.
pub spec fn Copies.seen(self) -> u8 { @cached else @stored }

pub spec fn Copies.fetched(self) -> Copies { Copies { ..self, cached: @seen() } }

pub spec fn Copies.written(self, byte: u8) -> Copies {
  Copies { ..self, cached: byte, is_dirty: true }
}

pub spec fn Copies.purged(self) -> Copies { Copies { ..self, cached: none, is_dirty: false } }

pub spec fn Copies.evicted(self) -> Copies {
  Copies { ..@purged(), stored: if @is_dirty { @seen() } else { @stored } }
}

// An access may fetch any line of its own frame, and evict any line of another.
pub spec fn Copies.may_follow(self, before: Copies, is_accessed: Bool) -> Bool {
  self == before or self == if is_accessed { before.fetched() } else { before.evicted() }
}

pub spec fn Memory.has_size(self, frames: Int, colors: Int) -> Bool {
  @frames.size == frames and @cache.size == colors
}

pub spec fn Memory.stored(self, frame: Frame, at: Offset) -> u8 {
  opaque
  if Int(frame) < @frames.size { @frames[Int(frame)][at / line_size][at % line_size] } else { 0 }
}

pub spec fn Memory.copies(self, frame: Frame, color: Color, at: Offset) -> Copies {
  opaque

  claim result.stored == @stored(frame, at)
  claim result.cached is not none or not result.is_dirty

  stored = @stored(frame, at)
  if color < @cache.size and @cache[color][at / line_size].has_line_of(frame) {
    slot = @cache[color][at / line_size]
    Copies { stored, cached: slot.line[at % line_size], is_dirty: slot.state == :dirty }
  } else {
    Copies { stored, cached: none, is_dirty: false }
  }
}

// Whether the cache is as it was before, apart from at most one color.
pub spec fn Memory.has_same_cache(self, before: Memory, apart_from: Color?) -> Bool {
  every frame: Frame, color: Color, at: Offset {
    apart_from == color
      or @copies(frame, color, at)
        == Copies { ..before.copies(frame, color, at), stored: @stored(frame, at) }
  }
}

// Whether this may be the outcome of an access that wrote these bytes, or none for a read.
pub spec fn Memory.may_follow(
  self,
  before: Memory,
  frame: Frame,
  color: Color,
  offset: Int,
  bytes: [u8],
) -> Bool {
  @has_same_cache(before, color) and every other: Frame, at: Offset {
    earlier = before.copies(other, color, at)
    if other == frame and offset <= at < offset + bytes.size {
      @copies(other, color, at) == earlier.written(bytes[at - offset])
    } else {
      // A write also dirties the bytes that share its lines.
      now = @copies(other, color, at)
      now.may_follow(earlier, other == frame)
        or (other == frame and bytes.size > 0 and now == earlier.written(earlier.seen()))
    }
  }
}

// Whether a frame's lines have left the first `rows` of one color, and nothing else has happened.
pub spec fn Memory.has_removed(
  self,
  before: Memory,
  frame: Frame,
  color: Color,
  rows: Int,
  writes_back: Bool,
) -> Bool {
  @has_same_cache(before, color) and every other: Frame, at: Offset {
    earlier = before.copies(other, color, at)
    removed = if writes_back { earlier.evicted() } else { earlier.purged() }
    @copies(other, color, at)
      == if other == frame and at / line_size < rows { removed } else { earlier }
  }
}

// Whether memory has these bytes, and is otherwise as it was before.
pub spec fn Memory.has_stored(
  self,
  before: Memory,
  frame: Frame,
  offset: Int,
  bytes: [u8],
) -> Bool {
  every other: Frame, at: Offset {
    is_written = other == frame and offset <= at < offset + bytes.size
    @stored(other, at) == if is_written { bytes[at - offset] } else { before.stored(other, at) }
  }
}
