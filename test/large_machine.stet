// Runs a large machine through the layer, checks what each read sees, and prints the time taken. It
// has all the pages of a 32-bit address space, and 256 MB of memory.
import random
import vcache { Frame, Geometry, Mapper, Page, Transfer, max_transfers }

const pages = 1 << 20
const frames = 1 << 16
const geometry = Geometry { pages, frames, colors: 8 }

// Each workload with this limit takes a second or two, unless its calls search what they shouldn't.
const time_limit = 15s

fn main() {
  var mapper = Mapper.new(geometry)
  limited("calls get slower as a frame gains aliases", () => crowd_one_frame(edit mapper))

  time_fault_beside(1000, is_shuffled: false)
  time_fault_beside(pages, is_shuffled: false)
  time_fault_beside(pages, is_shuffled: true)

  use_every_frame(edit mapper)
  limited("transfers are slow on a large machine", () => keep_every_transfer_going(edit mapper))
  limited("stopping is slow on a large machine", () => stop_transfers_short(edit mapper))
  limited("stop_all is slow on a large machine", () => free_abandoned_frames(edit mapper))

  counts = mapper.counts()
  Console.print("{counts.flushes_saved()} of {counts.eager_flushes} flushes saved")
}

// Makes every page an alias of one frame, to catch a fault or an unmapping that searches them all.
fn crowd_one_frame(edit mapper: Mapper) {
  timed("map", pages, n => mapper.map(Page(n), Frame(0), :read_write))
  timed(
    "write, with a fault that cleans nothing",
    pages / 8,
    n => mapper.write(Page(n * 8), 0, n.le_bytes()),
  )
  timed("write, and read through an aligned alias", pages, n => {
    mapper.write(Page(0), 0, n.le_bytes())
    check_word(edit mapper, Page(8), n)
  })

  if mapper.counts().flushes + mapper.counts().purges != 0 { panic("aligned aliases were cleaned") }

  timed(
    "read, with a fault that cleans nothing",
    pages,
    n => check_word(edit mapper, Page(n), pages - 1),
  )
  timed("write that closes every unaligned alias", 1, n => mapper.write(Page(0), 0, n.le_bytes()))
  timed("write, and read through an unaligned alias", pages - 1, n => {
    mapper.write(Page(n), 0, n.le_bytes())
    check_word(edit mapper, Page(n + 1), n)
  })

  timed("unmap", pages / 2, n => mapper.unmap(Page(n)))
  mapper.unmap_all(Frame(0))
}

// Times a write that closes one unaligned alias, when `open` of a million aligned ones are open.
// That takes a machine of its own, with twice the pages.
fn time_fault_beside(open: Size, is_shuffled: Bool) {
  var mapper = Mapper.new(Geometry { pages: 2 * pages, frames: 1, colors: 2 })
  var aligned = List.filled_by(pages, n => Page(u32(2 * n))), rng = random.new(1)
  if is_shuffled { rng.shuffle(edit aligned) }
  for page in aligned { mapper.map(page, Frame(0), :read_write) }
  for page in aligned[..open] { check_word(edit mapper, page, 0) }
  mapper.map(Page(1), Frame(0), :read_write)
  check_word(edit mapper, Page(1), 0)

  order = if is_shuffled { "at random" } else { "in order" }
  label = "write that closes one alias, beside {open} that were opened {order}"
  timed(label, 1, n => mapper.write(Page(0), 0, n.le_bytes()))
  if mapper.access(Page(1)) != :closed
      or aligned[..open].any(page => mapper.access(page) == :closed) {
    panic("a write didn't close just the unaligned alias")
  }
}

// Maps each frame at the page of its own number, which later workloads rely on, and the other pages
// at random. Then it reads and writes all over the machine.
fn use_every_frame(edit mapper: Mapper) {
  timed("reuse", frames, n => mapper.reuse(Page(n), Frame(n)))

  var rng = random.new(1), words = List.filled(frames, u32(0))
  var frame_of = List.filled_by(frames, page => u32(page))
  for page in frames..pages {
    frame_of.push(u32(rng.below(frames)))
    mapper.map(Page(u32(page)), Frame(frame_of[page]), :read_write)
  }

  timed("random access or transfer", 2 * pages, n => {
    page = u32(rng.below(pages))
    frame = frame_of[page]
    match rng.below(10) {
      0 => check_device_word(edit mapper, Frame(frame), words[frame])
      1 => {
        mapper.device_write(Frame(frame), 0, n.le_bytes())
        words[frame] = n
      }
      2..=3 => {
        mapper.write(Page(page), 0, n.le_bytes())
        words[frame] = n
      }
      else => check_word(edit mapper, Page(page), words[frame])
    }
  })
}

// Finishes 18 million transfers, to catch a call of theirs that searches the frames or the pages.
fn keep_every_transfer_going(edit mapper: Mapper) {
  // The table is all but full, and each new range has to be compared with all of these.
  crowded = Frame(frames - 1)
  var waiting = List<Transfer>()
  for n in 1..max_transfers {
    waiting.push(mapper.begin_transfer(crowded, 4 * n, 4, :inbound))
  }

  timed("transfer, with 255 others of its frame", pages, n => fill_word(edit mapper, crowded, n))
  timed("transfer, and read through an alias", frames - 1, n => {
    fill_word(edit mapper, Frame(n), n)
    check_word(edit mapper, Page(n), n)
  })

  for transfer in waiting {
    mapper.move_in(transfer, "done")
    mapper.finish_transfer(transfer)
  }

  check_device_word(edit mapper, crowded, pages - 1)
  timed("transfer of a whole frame in eight pieces", frames - 1, n => {
    var sector = [u8(0); 512]
    transfer = mapper.begin_transfer(Frame(n), 0, 4096, :outbound)
    mapper.move_out(transfer, edit sector)
    if sector[..4] != n.le_bytes() { panic("a transfer missed the latest write") }
    for _ in 1..8 { mapper.move_out(transfer, edit sector) }
    mapper.finish_transfer(transfer)
  })

  timed("transfer, with no others", 16 * pages, n => fill_word(edit mapper, crowded, n))
}

// Stops 17 million transfers, to catch a `stop_transfer` that searches the frames or the pages.
fn stop_transfers_short(edit mapper: Mapper) {
  timed("write, and stop a transfer of the whole frame", frames, n => {
    mapper.write(Page(n), 4092, n.le_bytes())
    fill_word_and_stop(edit mapper, Frame(n), n)
    check_word(edit mapper, Page(n), n)

    var last = [u8(0); 4]
    mapper.read(Page(n), 4092, edit last)
    if last != n.le_bytes() {
      panic("a stopped transfer lost a write that it didn't reach")
    }
  })

  timed("stopped transfer", 16 * pages, n => fill_word_and_stop(edit mapper, Frame(frames - 1), n))
}

// Calls `stop_all` 3 million times, to catch one that searches the frames or the pages.
fn free_abandoned_frames(edit mapper: Mapper) {
  timed("stop all, on a free frame", pages, n => abandon(edit mapper, Frame(n % frames), 0))
  timed("begin one, and stop all", 2 * pages, n => abandon(edit mapper, Frame(n % frames), 1))
  timed("begin 256, and stop all", 1024, n => abandon(edit mapper, Frame(n), max_transfers))
}

// Begins transfers and drops their handles, and then frees their frame.
fn abandon(edit mapper: Mapper, frame: Frame, count: Size) {
  for _ in 0..count { _ = mapper.begin_transfer(frame, 0, 4096, :outbound) }
  if mapper.stop_all(frame) != count { panic("stop_all miscounted the transfers") }
  if mapper.hold(frame) != :free { panic("stop_all left a frame held") }
}

fn fill_word_and_stop(edit mapper: Mapper, frame: Frame, word: u32) {
  transfer = mapper.begin_transfer(frame, 0, 4096, :inbound)
  mapper.move_in(transfer, word.le_bytes())
  if mapper.stop_transfer(transfer) != 4 { panic("stopping miscounted the bytes moved") }
}

fn fill_word(edit mapper: Mapper, frame: Frame, word: u32) {
  transfer = mapper.begin_transfer(frame, 0, 4, :inbound)
  mapper.move_in(transfer, word.le_bytes())
  mapper.finish_transfer(transfer)
}

fn check_word(edit mapper: Mapper, page: Page, expected: u32) {
  var word = [u8(0); 4]
  mapper.read(page, 0, edit word)
  if word != expected.le_bytes() { panic("an alias missed the latest write") }
}

fn check_device_word(edit mapper: Mapper, frame: Frame, expected: u32) {
  var word = [u8(0); 4]
  mapper.device_read(frame, 0, edit word)
  if word != expected.le_bytes() { panic("a device missed the latest write") }
}

// Runs a workload. If that takes longer than the limit, it logs `complaint` and panics.
fn limited<E>(complaint: Str, workload: fn() fails E) fails E {
  start = Clock.monotonic()
  workload()
  if Clock.monotonic() - start > time_limit {
    Log.line("{complaint}")
    panic("a workload took longer than its limit")
  }
}

fn timed<E>(label: Str, count: u32, step: fn(u32) fails E) fails E {
  start = Clock.monotonic()
  for n in 0..count { step(u32(n)) }
  Console.print("{label}: {(Clock.monotonic() - start).micros() * 1000 / count} ns")
}
