// Shows the hazard on the bare machine, and then follows one frame through a small kernel's day,
// through a long read from a disk, and through a packet that comes up short.
import vcache { Frame, Geometry, Mapper, Page, Refusal, page_size }
import ../machine { Entry, Machine }

const geometry = Geometry { pages: 64, frames: 8, colors: 4 }
const frame = Frame(3)
const sector_size = 512
const max_packet_size = 1536

// With four colors, the editor's and the viewer's pages land on the same cache positions.
const editor = Page(16)
const viewer = Page(32)
const logger = Page(49)
const newcomer = Page(2)

fn main() {
  show_the_hazard()
  Console.print("\nWith the mapping layer:")
  var mapper = Mapper.new(geometry)
  for page in [editor, viewer, logger] { mapper.map(page, frame, :read_write) }

  var word = [u8(0); 5]
  mapper.write(editor, 0, "draft")
  mapper.read(viewer, 0, edit word)
  report(mapper, "an aligned alias reads", word)

  mapper.read(logger, 0, edit word)
  report(mapper, "an unaligned alias reads", word)

  mapper.write(editor, 0, "final")
  mapper.device_read(frame, 0, edit word)
  report(mapper, "after an edit, a disk reads", word)

  mapper.device_write(frame, 0, "reply")
  mapper.read(logger, 0, edit word)
  report(mapper, "after a packet, an alias reads", word)

  mapper.write(editor, 0, "token")
  mapper.reuse(newcomer, frame)
  mapper.read(newcomer, 0, edit word)
  report(mapper, "the frame's next owner reads", word)

  show_a_long_transfer(edit mapper)
  show_a_short_packet(edit mapper)
}

fn show_a_long_transfer(edit mapper: Mapper) {
  Console.print("\nWhile a disk fills the frame, a sector at a time:")
  var word = [u8(0); 5]
  sector = "paged".pad_end(sector_size)
  transfer = mapper.begin_transfer(frame, 0, page_size, :inbound)
  for _ in 0..3 { mapper.move_in(transfer, sector) }
  Console.print("  after three sectors, {mapper.bytes_left(transfer)} bytes are left")

  attempt("a read", () => mapper.read(newcomer, 0, edit word))
  attempt("reuse", () => mapper.reuse(editor, frame))
  attempt("finishing", () => mapper.finish_transfer(transfer))

  while mapper.bytes_left(transfer) > 0 { mapper.move_in(transfer, sector) }
  mapper.finish_transfer(transfer)
  mapper.read(newcomer, 0, edit word)
  report(mapper, "at the end, its owner reads", word)
}

fn show_a_short_packet(edit mapper: Mapper) {
  Console.print("\nWhen a packet is shorter than the {max_packet_size} bytes that were set aside:")
  transfer = mapper.begin_transfer(frame, 0, max_packet_size, :inbound)
  mapper.move_in(transfer, "hello".pad_end(60))
  attempt("finishing", () => mapper.finish_transfer(transfer))

  length = mapper.stop_transfer(transfer)
  Console.print("  stopping says that {length} bytes came")

  var word = [u8(0); 5]
  mapper.read(newcomer, 0, edit word)
  report(mapper, "the frame's owner then reads", word)
}

fn attempt(name: Str, call: fn() fails Refusal) {
  call() catch refusal {
    Console.print("  {name} is refused: {refusal}")
    return
  }

  Console.print("  {name} succeeds")
}

fn show_the_hazard() {
  var bare = Machine.new(geometry), word = [u8(0); 5]
  for page in [editor, logger] { bare.set_entry(page, Entry { frame, access: :writable }) }
  if bare.store(editor, 0, "draft") == :fault or bare.load(logger, 0, edit word) == :fault {
    panic("both pages are writable")
  }

  Console.print("On the bare machine, one alias writes 'draft' and another reads {quoted(word)}.")
}

fn report(mapper: Mapper, event: Str, word: [u8]) {
  counts = mapper.counts()
  totals = "flushes {counts.flushes}, purges {counts.purges}, saved {counts.flushes_saved()}"
  Console.print("  {event.pad_end(30)} {quoted(word)}  {totals}")
}

fn quoted(word: [u8]) -> Text { "'{word.replace([0], ".").utf8_lossy()}'" }
