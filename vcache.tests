import bytes { memory_size }
import ./tests/helpers { aliased_mapper, device_bytes, mapper_with_aliases, read_bytes, totals }

const frame = Frame(1)

// Three aliases of `frame`. The first two have the same color.
const first = Page(0)
const aligned = Page(4)
const unaligned = Page(1)

const unused = Page(2)

// `frame` is this machine's last, and isn't the 0 that a new page table and cache are filled with.
fn two_frame_mapper() -> Mapper {
  geometry = Geometry { pages: 16, frames: 2, colors: 4 }
  mapper_with_aliases(geometry, frame, [first, aligned, unaligned])
}

// A read through any alias, or by a device, sees the latest write.

test "unaligned aliases see each other's writes, and each is cleaned only when it has to be" {
  var mapper = two_frame_mapper()
  mapper.write(first, 0, [1])
  expect read_bytes(edit mapper, unaligned, 0, 1) == [1]
  expect totals(mapper) == (2, 1, 0, 0)

  mapper.write(first, 0, [2])
  expect mapper.status(frame, 1) == :stale and totals(mapper) == (3, 1, 0, 1)
  expect read_bytes(edit mapper, unaligned, 0, 1) == [2]
  expect totals(mapper) == (4, 2, 1, 0)
}

test "a write at one of eight colors is read at all of them" {
  pages = List.filled_by(8, number => Page(u32(number)))
  var mapper = mapper_with_aliases(Geometry { pages: 16, frames: 1, colors: 8 }, Frame(0), pages)
  for page in pages { expect read_bytes(edit mapper, page, 0, 1) == [0] }
  mapper.write(Page(7), 0, [1])
  for color in 0..7 { expect mapper.status(Frame(0), color) == :stale }
  expect mapper.status(Frame(0), 7) == :dirty
  expect totals(mapper) == (9, 0, 0, 7)

  for page in pages { expect read_bytes(edit mapper, page, 0, 1) == [1] }
  expect totals(mapper) == (17, 1, 7, 7)
}

test "a device reads the latest write, even one that follows an earlier transfer" {
  var mapper = two_frame_mapper()
  for byte in [u8(1), 2] {
    mapper.write(first, 0, [byte])
    for _ in 0..2 { expect device_bytes(edit mapper, frame, 0, 1) == [byte] }
  }

  expect totals(mapper) == (2, 2, 0, 0)
}

test "a device that writes part of a dirty line leaves the rest of it" {
  var mapper = two_frame_mapper()
  mapper.write(first, 0, [1, 2])
  mapper.device_write(frame, 1, [9])
  expect read_bytes(edit mapper, first, 0, 1) == [1]
  expect read_bytes(edit mapper, first, 1, 1) == [9]
}

// Aligned aliases never cause a flush between them.

test "aligned aliases take turns with no flush" {
  var mapper = two_frame_mapper()
  for turn in 0..10 {
    mapper.write(first, 0, [u8(turn)])
    expect read_bytes(edit mapper, aligned, 0, 1) == [u8(turn)]
    mapper.write(aligned, 1, [u8(turn)])
    expect read_bytes(edit mapper, first, 1, 1) == [u8(turn)]
  }

  expect totals(mapper) == (2, 0, 0, 20)
}

test "dirty lines outlive their mapping, and the next alias of their color gets them free" {
  var mapper = two_frame_mapper()
  mapper.write(first, 0, [7])
  for page in [first, aligned, unaligned] { mapper.unmap(page) }
  expect read_bytes(edit mapper, first, 0, 1) fails :not_mapped
  mapper.map(Page(8), frame, :read_only)
  expect read_bytes(edit mapper, Page(8), 0, 1) == [7]
  expect totals(mapper) == (2, 0, 0, 1)
}

// Lines are cleaned only when a use requires it.

test "a write of a whole page drops another color's dirty lines, but one byte less saves them" {
  var mapper = two_frame_mapper()
  mapper.write(first, page_size - 1, [7])
  mapper.write(unaligned, 0, [1; page_size - 1])
  expect read_bytes(edit mapper, unaligned, page_size - 1, 1) == [7]
  mapper.write(first, 0, [2; page_size])
  expect totals(mapper) == (3, 1, 1, 0)
}

test "a device that fills a frame has its dirty lines dropped" {
  var mapper = two_frame_mapper()
  mapper.write(first, 0, [1])
  mapper.device_write(frame, 0, [9; page_size])
  expect read_bytes(edit mapper, first, 0, 1) == [9]
  expect totals(mapper) == (2, 0, 1, 0)
}

test "a device's writes cost one purge, when a cached alias is next used" {
  var mapper = two_frame_mapper()
  for page in [first, unaligned] { expect read_bytes(edit mapper, page, 0, 1) == [0] }
  for byte in [u8(1), 2] { mapper.device_write(frame, 0, [byte]) }
  expect totals(mapper) == (2, 0, 0, 2)
  expect read_bytes(edit mapper, first, 0, 1) == [2]
  expect totals(mapper) == (3, 0, 1, 1)
}

test "an access of no bytes cleans nothing" {
  var mapper = two_frame_mapper(), nothing = List<u8>()
  mapper.write(first, 0, [1])
  mapper.write(unaligned, page_size, nothing)
  mapper.read(unaligned, 0, edit nothing)
  expect totals(mapper) == (1, 0, 0, 0)
}

test "a transfer that's refused or empty cleans nothing" {
  var mapper = two_frame_mapper(), nothing = List<u8>()
  mapper.write(first, 0, [1])
  expect mapper.device_read(Frame(2), 0, edit nothing) fails :no_such_frame
  expect mapper.device_write(Frame(2), 0, [1]) fails :no_such_frame
  expect device_bytes(edit mapper, frame, page_size, 1) fails :outside_page
  expect mapper.device_write(frame, 1, [1; page_size]) fails :outside_page
  mapper.device_read(frame, 0, edit nothing)
  mapper.device_write(frame, 0, nothing)
  expect totals(mapper) == (1, 0, 0, 0)
}

// A page has just the access that's safe, and faults only for what it lacks.

test "a write closes the aliases that conflict with it, and no others" {
  var mapper = two_frame_mapper()
  for page in [unaligned, aligned] { expect read_bytes(edit mapper, page, 0, 1) == [0] }
  mapper.write(first, 0, [1])
  expect mapper.access(unaligned) == :closed
  expect mapper.access(aligned) == :readable
}

test "a device's read of a clean frame leaves its aliases open" {
  var mapper = two_frame_mapper()
  expect read_bytes(edit mapper, first, 0, 1) == [0]
  expect device_bytes(edit mapper, frame, 0, 1) == [0]
  expect read_bytes(edit mapper, first, 0, 1) == [0]
  expect totals(mapper) == (1, 0, 0, 1)
}

test "an alias that reads a dirty color can write without a second fault" {
  var mapper = two_frame_mapper()
  mapper.write(first, 0, [1])
  expect read_bytes(edit mapper, aligned, 0, 1) == [1]
  mapper.write(aligned, 0, [2])
  expect mapper.counts().faults == 2
}

test "a page that's made read-only loses its write access at once" {
  var mapper = two_frame_mapper()
  mapper.write(first, 0, [1])
  mapper.protect(first, :read_only)
  expect mapper.access(first) == :readable
  expect mapper.write(first, 0, [2]) fails :not_writable
  mapper.protect(first, :read_write)
  mapper.write(first, 0, [3])
  expect read_bytes(edit mapper, unaligned, 0, 1) == [3]
}

test "a reader that's later allowed to write gets that access at its next fault" {
  var mapper = aliased_mapper()
  mapper.protect(Page(4), :read_only)
  mapper.write(Page(0), 0, "hello")
  expect read_bytes(edit mapper, Page(4), 0, 5) == "hello"
  expect mapper.access(Page(4)) == :readable
  mapper.protect(Page(4), :read_write)
  expect mapper.access(Page(4)) == :readable
  expect totals(mapper) == (2, 0, 0, 1)

  mapper.write(Page(4), 0, "J")
  expect mapper.access(Page(0)) == :writable and mapper.access(Page(4)) == :writable
  expect totals(mapper) == (3, 0, 0, 1)
}

// A frame's new owner gets none of its old owner's bytes, and one that's only unmapped keeps them.

// Pushes every line of `frame` out of the cache, by reading another frame at each color.
fn Mapper.evict_everything(edit self) {
  var out = zeros
  for page in [Page(12), Page(13), Page(14), Page(15)] {
    @map(page, Frame(0), :read_only)
    @read(page, 0, edit out)
  }
}

// Returns what memory has of `frame`, without cleaning the cache first.
fn Mapper.raw_memory(self) -> [u8; page_size] {
  var out = zeros
  @machine.device_read(frame, 0, edit out)
  out
}

test "reuse takes away the old owner's aliases, unless it's refused" {
  var mapper = two_frame_mapper()
  mapper.map(Page(9), Frame(0), :read_only)
  expect mapper.reuse(Page(9), frame) fails :already_mapped
  expect mapper.reuse(Page(16), frame) fails :no_such_page
  expect mapper.reuse(unused, Frame(2)) fails :no_such_frame
  expect mapper.unmap_all(Frame(2)) fails :no_such_frame
  for page in [first, aligned, unaligned] { expect read_bytes(edit mapper, page, 0, 1) == [0] }

  mapper.reuse(unused, frame)
  for page in [first, aligned, unaligned] {
    expect read_bytes(edit mapper, page, 0, 1) fails :not_mapped
  }

  expect mapper.mapping(Page(9)) == Mapping { frame: Frame(0), permission: :read_only }
}

test "a reused frame never gets its old owner's dirty lines, at any color" {
  (new_owner, purges) = each((first, 0), (Page(8), 0), (unaligned, 1), (unused, 1))
  var mapper = two_frame_mapper(), expected = zeros

  // The old owner leaves stale lines at one color, and dirty ones at another.
  mapper.device_write(frame, 0, [6; page_size])
  expect read_bytes(edit mapper, unaligned, 0, 1) == [6]
  mapper.write(first, 0, [7; page_size])

  mapper.reuse(new_owner, frame)
  expect not mapper.raw_memory().has(7)
  mapper.write(new_owner, 5, [1])
  mapper.evict_everything()
  expected[5] = 1
  expect mapper.raw_memory() == expected
  expect totals(mapper) == (7, 0, purges, 5 - purges)
}

test "a secret that reached memory can't be read once its frame is reused" {
  var mapper = two_frame_mapper()
  mapper.write(first, 0, "secret")
  expect device_bytes(edit mapper, frame, 0, 6) == "secret"

  mapper.reuse(each(first, unused), frame)
  if each(some(aligned), some(unaligned), none) is some(alias) {
    mapper.map(alias, frame, :read_only)
    expect read_bytes(edit mapper, alias, 0, 6) == [0; 6]
  } else {
    expect device_bytes(edit mapper, frame, 0, 6) == [0; 6]
  }
}

test "a device's read of one byte wipes a reused frame in memory, but an empty read doesn't" {
  var mapper = two_frame_mapper(), nothing = List<u8>()
  mapper.device_write(frame, 0, [7; page_size])
  mapper.reuse(unused, frame)
  mapper.device_read(frame, 0, edit nothing)
  expect mapper.raw_memory() == [7; page_size]
  expect device_bytes(edit mapper, frame, 0, 1) == [0]
  expect mapper.raw_memory() == zeros
}

test "a frame that an instant write fills for its new owner survives eviction" {
  var mapper = two_frame_mapper()
  mapper.write(first, 0, [7; page_size])
  mapper.unmap_all(frame)
  expect totals(mapper) == (1, 0, 0, 1)
  mapper.device_write(frame, 0, [9; page_size])
  mapper.evict_everything()
  expect mapper.raw_memory() == [9; page_size]
}

test "a frame that's unmapped and written keeps its new bytes, and the rest of its old ones" {
  var mapper = two_frame_mapper(), expected = [u8(7); page_size]
  mapper.write(first, 0, expected)
  mapper.unmap_all(frame)
  if each(some(Page(8)), some(unused), none) is some(page) {
    mapper.map(page, frame, :read_write)
    mapper.write(page, 5, [1])
  } else {
    mapper.device_write(frame, 5, [1])
  }

  mapper.evict_everything()
  expected[5] = 1
  expect mapper.raw_memory() == expected
}

// The count of flushes saved is exact.

test "each change of alias, and the last one's unmapping, saves a flush if they're aligned" {
  var mapper = two_frame_mapper()
  for page in [first, first, aligned, first] { mapper.write(page, 0, [1]) }
  mapper.unmap_all(frame)
  expect mapper.counts() == Counts { faults: 2, flushes: 0, purges: 0, eager_flushes: 3 }
  expect mapper.counts().flushes_saved() == 3
}

test "a flush that was only put off stops counting as saved once it's made" {
  var mapper = two_frame_mapper()
  mapper.write(first, 0, [1])
  mapper.unmap(first)
  expect mapper.counts().flushes_saved() == 1
  expect read_bytes(edit mapper, unaligned, 0, 1) == [1]
  expect mapper.counts().flushes_saved() == 0
}

// A call about something that the machine doesn't have is refused.

test "a bad page, frame or range is refused" {
  var mapper = two_frame_mapper()
  expect mapper.map(Page(16), frame, :read_only) fails :no_such_page
  expect mapper.map(unused, Frame(2), :read_only) fails :no_such_frame
  expect mapper.map(first, Frame(0), :read_only) fails :already_mapped
  expect mapper.status(Frame(2), 0) fails :no_such_frame
  for page in [unused, Page(16), Page(0xffff_ffff)] {
    expect mapper.unmap(page) fails :not_mapped
    expect mapper.protect(page, :read_write) fails :not_mapped
    expect mapper.write(page, 0, [1]) fails :not_mapped
  }

  for offset in [Int.min_value(), -1, page_size, Int.max_value()] {
    expect read_bytes(edit mapper, first, offset, 1) fails :outside_page
    expect mapper.write(first, offset, [1]) fails :outside_page
  }

  expect mapper.write(first, 0, [1; page_size + 1]) fails :outside_page
}

test "a machine with no pages and no frames refuses every use of one" {
  var mapper = Mapper.new(Geometry { pages: 0, frames: 0, colors: 1 })
  expect mapper.map(Page(0), Frame(0), :read_write) fails :no_such_page
  expect mapper.reuse(Page(0), Frame(0)) fails :no_such_page
  expect read_bytes(edit mapper, Page(0), 0, 1) fails :not_mapped
  expect device_bytes(edit mapper, Frame(0), 0, 1) fails :no_such_frame
  expect mapper.begin_transfer(Frame(0), 0, 1, :inbound) fails :no_such_frame
  expect mapper.stop_all(Frame(0)) fails :no_such_frame
  expect mapper.hold(Frame(0)) fails :no_such_frame
  expect mapper.access(Page(0)) == :closed and mapper.mapping(Page(0)) is none
  expect totals(mapper) == (0, 0, 0, 0)
}

test "a color that the machine doesn't have is empty, but only 0 to 7 are colors" {
  var mapper = two_frame_mapper()
  mapper.write(first, 0, [1])
  for number in 4..=7 {
    expect mapper.status(frame, Color.of(number) else never) == :empty
  }

  for number in [Int.min_value(), -1, 8, Int.max_value()] { expect Color.of(number) is none }
}

test "each refusal has a message of its own" {
  expect Set.of(Refusal.all.map(refusal => "{refusal}")).size == Refusal.all.size
}

// The layer's state is small.

// Returns the bytes that each extra frame, and each extra page, adds to something in a Mapper.
fn bytes_per_frame_and_page(measure: fn(Mapper) -> Int?) -> (Int, Int) {
  base = Geometry { pages: 256, frames: 256, colors: 8 }
  geometries = [base, Geometry { ..base, frames: 512 }, Geometry { ..base, pages: 512 }]
  sizes = geometries.map(geometry => measure(Mapper.new(geometry)) else never)
  ((sizes[1] - sizes[0]).ceil_div(256), (sizes[2] - sizes[0]).ceil_div(256))
}

test "the cache state takes two bytes a frame" {
  expect bytes_per_frame_and_page(mapper => memory_size(mapper.states)) == (2, 0)
}

test "holds take two bytes a frame" {
  expect bytes_per_frame_and_page(mapper => memory_size(mapper.transfers)) == (2, 0)
}

test "the table of transfers takes 12 KB on any machine" {
  expect memory_size(TransferTable.new(0)).map(size => size / 1024) == 12
}

test "the whole layer adds 16 bytes a frame and 18 a page to its machine" {
  whole = bytes_per_frame_and_page(mapper => memory_size(mapper))
  bare = bytes_per_frame_and_page(mapper => memory_size(mapper.machine))
  expect (whole.0 - bare.0, whole.1 - bare.1) == (16, 18)
}
