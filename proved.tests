// These show that the laws' functions really make the calls that they're given.

const geometry = Geometry { pages: 8, frames: 1, colors: 4 }
const frame = Frame(0)

test "the latest write is the last one that wasn't refused" {
  calls: List<Call> = [
    :map(Page(0), frame, :read_write),
    :map(Page(1), frame, :read_only),
    :read(Page(1), 0, 8),
    :write(Page(0), 2, [6, 7]),
    :write(Page(1), 3, [8]),
  ]

  expect read_after(geometry, calls, frame, 3, each(some(Page(1)), none)) == (7, 7)
}

test "a write through an aligned alias is among the calls that clean nothing" {
  var mapper = Mapper.new(geometry), byte = [u8(0)]
  mapper.map(Page(1), frame, :read_only)
  calls: List<Call> = [:map(Page(5), frame, :read_write), :write(Page(5), 0, [7])]
  expect cleanings_among_aligned(edit mapper, Page(1), calls) == (0, 0)
  mapper.read(Page(1), 0, edit byte)
  expect byte == [7]
}
