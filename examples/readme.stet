// README.md's examples, word for word. A test fails if the two differ.
import vcache { Frame, Geometry, Mapper, Page }

fn main() {
  var mapper = Mapper.new(Geometry { pages: 64, frames: 8, colors: 4 })
  for page in [Page(0), Page(4), Page(1)] { mapper.map(page, Frame(3), :read_write) }

  var word = [u8(0); 5]
  mapper.write(Page(0), 0, "hello")
  mapper.read(Page(4), 0, edit word)  // It has page 0's color, so there's no flush.
  mapper.read(Page(1), 0, edit word)  // It has another, so the dirty lines are flushed first.

  counts = mapper.counts()  // This prints "hello: 1 made, 1 saved".
  Console.print("{word.utf8_lossy()}: {counts.flushes} made, {counts.flushes_saved()} saved")
}

// Gives a frame to a new owner at `page`, and loads two sectors into it from a disk.
pub fn load_sectors(edit mapper: Mapper, page: Page, frame: Frame, first: [u8], second: [u8]) {
  mapper.reuse(page, frame)  // This hides the old owner's bytes, even if the disk fails.
  transfer = mapper.begin_transfer(frame, 0, 1024, :inbound)  // It takes an offset and a length.
  {
    mapper.move_in(transfer, first)
    mapper.move_in(transfer, second)  // Any other calls can come between the pieces.
    mapper.finish_transfer(transfer)
  } catch refusal {
    _ = mapper.stop_transfer(transfer)  // Without this, the frame would stay busy.
    fail refusal
  }
}

// Receives a packet for the frame's present owner, and returns its length.
pub fn receive_packet(edit mapper: Mapper, frame: Frame, packet: [u8]) -> Size {
  transfer = mapper.begin_transfer(frame, 0, 1536, :inbound)
  mapper.move_in(transfer, packet) catch refusal {
    _ = mapper.stop_transfer(transfer)
    fail refusal
  }

  mapper.stop_transfer(transfer)
}
