import system { FakeLog, FakeStdout }

const readme: [u8] = embed "../README.md"
const source: [u8] = embed "readme.stet"

fn aliased_mapper() -> Mapper {
  var mapper = Mapper.new(Geometry { pages: 16, frames: 4, colors: 4 })
  for page in [Page(0), Page(1), Page(4)] { mapper.map(page, Frame(0), :read_write) }
  mapper
}

test "every example in README.md is here just as it's shown" {
  // Only a project that has added the package knows it by its scope.
  text = readme.utf8_lossy().replace("import kernel/vcache", "import vcache")
  blocks = text.split_text("```stet\n").list()
  expect blocks.size == 4
  for block in blocks[1..] { expect source.contains(block.cut_text("```").0) }
}

test "the first example prints what it says" {
  var stdout = FakeStdout.new()
  code = with Console = edit stdout, Log = FakeLog.new() { main() }
  expect code == 0 and stdout.out == "hello: 1 made, 1 saved\n"
}

test "a packet that's too long is refused, and the next ones arrive" {
  var mapper = aliased_mapper(), seen = [u8(9); 2]
  frame = Frame(3)
  expect receive_packet(edit mapper, frame, [7; 60]) == 60
  expect receive_packet(edit mapper, frame, [8; 1537]) fails :past_end
  expect mapper.hold(frame) == :free
  mapper.device_read(frame, 59, edit seen)
  expect seen == [7, 0]

  for length in [60, 1536, 0] {
    expect receive_packet(edit mapper, frame, List.filled(length, u8(7))) == length
    expect mapper.hold(frame) == :free
  }
}
