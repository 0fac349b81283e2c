import system { FakeLog, FakeStdout }
import ../tests/helpers { aliased_mapper, device_bytes, moved_bytes, read_bytes, totals }

const readme: [u8] = embed "../README.md"
const source: [u8] = embed "readme.stet"

test "every example in README.md is here just as it's shown" {
  // Only a project that has added the package knows it by its scope.
  text = readme.utf8_lossy().replace("import kernel/vcache", "import vcache")
  blocks = text.split_text("```stet\n").list()
  expect blocks.size == 4
  for block in blocks[1..] { expect source.contains(block.cut_text("```").0) }
}

test "the first example prints what it says" {
  var stdout = FakeStdout.new()
  code = with Console = edit stdout, Log = FakeLog.new() { main() }
  expect code == 0 and stdout.out == "hello: 1 made, 1 saved\n"
}

test "a packet that's too long is refused, and the next ones arrive" {
  var mapper = aliased_mapper()
  frame = Frame(3)
  expect receive_packet(edit mapper, frame, [7; 60]) == 60
  expect receive_packet(edit mapper, frame, [8; 1537]) fails :past_end
  expect mapper.hold(frame) == :free
  expect device_bytes(edit mapper, frame, 59, 2) == [7, 0]

  for length in [60, 1536, 0] {
    expect receive_packet(edit mapper, frame, List.filled(length, u8(7))) == length
    expect mapper.hold(frame) == :free
  }
}

test "a refused packet leaves the frame's other transfer going" {
  var mapper = aliased_mapper()
  other = mapper.begin_transfer(Frame(3), 2048, 8, :inbound)
  expect receive_packet(edit mapper, Frame(3), [8; 1537]) fails :past_end
  expect mapper.hold(Frame(3)) == :held(:inbound, 1) and mapper.bytes_left(other) == 8
}

test "a disk's sectors are refused unless they fit exactly, and the frame is free either way" {
  var mapper = aliased_mapper()
  first = List.filled(each(0, 511, 512, 513, 1025), u8(7))
  second = List.filled(each(0, 511, 512, 513, 1025), u8(8))
  match first.size + second.size {
    0..=1023 => expect load_sectors(edit mapper, Page(2), Frame(0), first, second) fails :unfinished
    1024 => expect load_sectors(edit mapper, Page(2), Frame(0), first, second) succeeds
    else => expect load_sectors(edit mapper, Page(2), Frame(0), first, second) fails :past_end
  }

  expect mapper.hold(Frame(0)) == :free
}

test "a disk that fails halfway shows a new owner none of the old owner's bytes" {
  var mapper = aliased_mapper()
  mapper.write(Page(0), 512, "secret")
  expect load_sectors(edit mapper, Page(2), Frame(0), [7; 512], []) fails :unfinished
  expect read_bytes(edit mapper, Page(2), 511, 7) == [7, 0, 0, 0, 0, 0, 0]
}

test "a disk that finds the table full has still given the frame to its new owner" {
  var mapper = aliased_mapper()
  mapper.write(Page(0), 512, "secret")
  for _ in 0..256 { _ = mapper.begin_transfer(Frame(1), 0, 1, :outbound) }
  expect load_sectors(edit mapper, Page(2), Frame(0), [7; 512], [8; 512]) fails :too_many_transfers
  expect mapper.hold(Frame(0)) == :free and mapper.hold(Frame(1)) == :held(:outbound, 256)
  expect mapper.mapping(Page(0)) is none
  expect read_bytes(edit mapper, Page(2), 512, 6) == [0; 6]
  expect totals(mapper) == (2, 0, 1, 0)
}

test "a frame that's being saved is busy to a disk and to a packet, and its save goes on" {
  var mapper = aliased_mapper()
  mapper.write(Page(0), 0, "hello")
  save = mapper.begin_transfer(Frame(0), 0, 5, :outbound)
  expect load_sectors(edit mapper, Page(2), Frame(0), [7; 512], [8; 512]) fails :busy
  expect receive_packet(edit mapper, Frame(0), [7; 60]) fails :busy
  expect mapper.mapping(Page(0))?.frame == Frame(0) and mapper.mapping(Page(2)) is none
  expect mapper.hold(Frame(0)) == :held(:outbound, 1)
  expect moved_bytes(edit mapper, save, 5) == "hello"
  expect totals(mapper) == (1, 1, 0, 0)
}
