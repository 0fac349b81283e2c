// These show that the laws' functions really make the calls that they're given.

const geometry = Geometry { pages: 16, frames: 2, colors: 4 }
const frame = Frame(0)

// Pages 1 and 5 are aligned aliases of `frame`, and page 2 is an unaligned one. Page 9 competes for
// their color.
const aliases: List<Call> = [
  :map(Page(1), frame, :read_only),
  :map(Page(5), frame, :read_write),
  :map(Page(2), frame, :read_write),
  :map(Page(9), Frame(1), :read_write),
]

// Returns a Mapper in which page 5 has just written to `frame`.
fn written_mapper() -> Mapper {
  var mapper = Mapper.new(geometry)
  for call in aliases { _ = make(edit mapper, call) }
  mapper.write(Page(5), 0, [7])
  mapper
}

// Returns the handle that every new Mapper gives its first transfer.
fn first_handle() -> Transfer {
  var mapper = Mapper.new(geometry)
  mapper.begin_transfer(frame, 0, 1, :inbound)
}

test "each change of mapping reaches the Mapper" {
  var mapper = written_mapper()
  _ = make(edit mapper, :protect(Page(5), :read_only))
  expect mapper.mapping(Page(5))?.permission == :read_only
  _ = make(edit mapper, :unmap(Page(5)))
  expect mapper.mapping(Page(5)) is none and mapper.mapping(Page(1)) is not none
  _ = make(edit mapper, :unmap_all(frame))
  expect mapper.mapping(Page(1)) is none
  _ = make(edit mapper, :reuse(Page(1), frame))
  expect mapper.mapping(Page(1))?.frame == frame
}

// A read sees the latest write.

test "the latest write is the last one that wasn't refused" {
  calls: List<Call> = [
    :map(Page(0), frame, :read_write),
    :map(Page(1), frame, :read_only),
    :read(Page(1), 0, 8),
    :write(Page(0), 2, [6, 7]),
    :write(Page(1), 3, [8]),
  ]

  expect read_after(geometry, calls, frame, 3, each(some(Page(1)), none)) == (7, 7)
}

test "a piece of a transfer is the latest write, and can be read once that has finished" {
  transfer = first_handle()
  calls: List<Call> = [:begin_transfer(frame, 2, 2, :inbound), :move_in(transfer, [6, 7])]
  expect read_after(geometry, calls, frame, 3, none) fails :busy
  expect read_after(geometry, calls + [Call.finish_transfer(transfer)], frame, 3, none) == (7, 7)
}

test "a stopped transfer's piece is the latest write, and so is the write that it didn't reach" {
  transfer = first_handle()
  calls: List<Call> = [
    :write(Page(5), 0, [6, 7]),
    :begin_transfer(frame, 0, vcache.page_size, :inbound),
    :move_in(transfer, [8]),
    :stop_transfer(transfer),
  ]

  expect read_after(geometry, aliases + calls, frame, 0, Page(1)) == (8, 8)
  expect read_after(geometry, aliases + calls, frame, 1, Page(1)) == (7, 7)
}

// Aligned aliases never cause a flush between them.

// Returns how many of these calls the law says are free.
fn free_calls(calls: List<Call>) -> Int {
  tally = cleanings_among_aligned(geometry, aliases + calls, frame, 1)
  expect tally.flushes == 0 and tally.purges == 0
  tally.calls - aliases.size
}

test "a write through an aligned alias is among the calls that clean nothing" {
  calls: List<Call> = [:read(Page(1), 0, 1), :write(Page(5), 0, [7]), :read(Page(1), 0, 1)]
  expect free_calls(calls) == 3
  expect read_after(geometry, aliases + calls, frame, 0, Page(1)) == (7, 7)
}

test "aligned aliases stay free across uses of another frame, and others' reads of their own" {
  between = each(
    Call.read(Page(9), 0, 1),
    Call.write(Page(9), 0, [1]),
    Call.device_read(Frame(1), 0, 1),
    Call.device_write(Frame(1), 0, [1]),
    Call.reuse(Page(9), Frame(1)),
    Call.device_read(frame, 0, 1),
    Call.read(Page(2), 0, 1),
  )

  expect free_calls([:write(Page(5), 0, [7]), between, :read(Page(1), 0, 1)]) == 2
}

test "a device's read of a clean frame is free too" {
  expect free_calls([:read(Page(1), 0, 1), :device_read(frame, 0, 1), :write(Page(5), 0, [7])]) == 3
}

test "an outbound transfer of a clean frame costs aligned aliases nothing" {
  transfer = first_handle()
  calls: List<Call> = [
    :begin_transfer(frame, 0, 2, :outbound),
    :read(Page(1), 0, 1),
    :move_out(transfer, 2),
    :finish_transfer(transfer),
    :write(Page(5), 0, [7]),
  ]

  expect free_calls(calls) == 5
  expect read_after(geometry, aliases + calls, frame, 0, Page(1)) == (7, 7)
}

test "only the first use after someone else's write is let off" {
  write = each(Call.write(Page(2), 0, [7]), Call.device_write(frame, 0, [7]))
  expect free_calls([write, :read(Page(1), 0, 1), :write(Page(5), 0, [8])]) == 1
}

// The other costs.

test "the color that was written through is advised, and another isn't" {
  var mapper = written_mapper()
  expect cleanings_at_advised_color(edit mapper, Page(12), frame) is none
  expect cleanings_at_advised_color(edit mapper, Page(13), frame) == Tally { calls: 1 }
}

test "a second read is free after other readers, and isn't tried after a writer" {
  var mapper = written_mapper()
  calls: List<Call> = [:device_read(frame, 0, 1), :read(Page(2), 0, 1), :write(Page(9), 0, [1])]
  (before, after) = counts_around_second_read(edit mapper, Page(1), calls) else never
  expect after == Counts { ..before, eager_flushes: before.eager_flushes + 1 }
  expect counts_around_second_read(edit mapper, Page(1), [:write(Page(2), 0, [1])]) is none
}

test "the savings come back down to zero when a flush that was put off is made" {
  calls = aliases + [Call.write(Page(5), 0, [7]), Call.unmap(Page(5))]
  expect counts_after(geometry, calls).flushes_saved() == 1
  expect counts_after(geometry, calls + [Call.device_read(frame, 0, 1)]).flushes_saved() == 0
}
