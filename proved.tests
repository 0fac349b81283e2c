// These show that the laws' functions really make the calls that they're given.

const geometry = Geometry { pages: 16, frames: 2, colors: 4 }
const frame = Frame(0)

test "the latest write is the last one that wasn't refused" {
  calls: List<Call> = [
    :map(Page(0), frame, :read_write),
    :map(Page(1), frame, :read_only),
    :read(Page(1), 0, 8),
    :write(Page(0), 2, [6, 7]),
    :write(Page(1), 3, [8]),
  ]

  expect read_after(geometry, calls, frame, 3, each(some(Page(1)), none)) == (7, 7)
}

// Pages 1 and 5 are aligned aliases of `frame`, and page 2 is an unaligned one. Page 9 competes for
// their color.
const aliases: List<Call> = [
  :map(Page(1), frame, :read_only),
  :map(Page(5), frame, :read_write),
  :map(Page(2), frame, :read_write),
  :map(Page(9), Frame(1), :read_write),
]

// Returns how many of these calls the law says are free.
fn free_calls(calls: List<Call>) -> Int {
  tally = cleanings_among_aligned(geometry, aliases + calls, frame, 1)
  expect tally.flushes == 0 and tally.purges == 0
  tally.calls - aliases.size
}

test "a write through an aligned alias is among the calls that clean nothing" {
  calls: List<Call> = [:read(Page(1), 0, 1), :write(Page(5), 0, [7]), :read(Page(1), 0, 1)]
  expect free_calls(calls) == 3
  expect read_after(geometry, aliases + calls, frame, 0, Page(1)) == (7, 7)
}

test "aligned aliases stay free across uses of another frame, and others' reads of their own" {
  between = each(
    Call.read(Page(9), 0, 1),
    Call.write(Page(9), 0, [1]),
    Call.device_read(Frame(1), 0, 1),
    Call.device_write(Frame(1), 0, [1]),
    Call.reuse(Page(9), Frame(1)),
    Call.device_read(frame, 0, 1),
    Call.read(Page(2), 0, 1),
  )

  expect free_calls([:write(Page(5), 0, [7]), between, :read(Page(1), 0, 1)]) == 2
}

test "a device's read of a clean frame is free too" {
  expect free_calls([:read(Page(1), 0, 1), :device_read(frame, 0, 1), :write(Page(5), 0, [7])]) == 3
}

test "only the first use after someone else's write is let off" {
  write = each(Call.write(Page(2), 0, [7]), Call.device_write(frame, 0, [7]))
  expect free_calls([write, :read(Page(1), 0, 1), :write(Page(5), 0, [8])]) == 1
}

// Returns a Mapper in which page 5 has just written to `frame`.
fn written_mapper() -> Mapper {
  var mapper = Mapper.new(geometry)
  for call in aliases { _ = make(edit mapper, call) }
  mapper.write(Page(5), 0, [7])
  mapper
}

test "each change of mapping reaches the Mapper" {
  var mapper = written_mapper()
  _ = make(edit mapper, :protect(Page(5), :read_only))
  expect mapper.mapping(Page(5))?.permission == :read_only
  _ = make(edit mapper, :unmap(Page(5)))
  expect mapper.mapping(Page(5)) is none and mapper.mapping(Page(1)) is not none
  _ = make(edit mapper, :unmap_all(frame))
  expect mapper.mapping(Page(1)) is none
  _ = make(edit mapper, :reuse(Page(1), frame))
  expect mapper.mapping(Page(1))?.frame == frame
}

test "the color that was written through is advised, and another isn't" {
  var mapper = written_mapper()
  expect cleanings_at_advised_color(edit mapper, Page(12), frame) is none
  expect cleanings_at_advised_color(edit mapper, Page(13), frame) == Tally { calls: 1 }
}

test "a second read is free after other readers, and isn't tried after a writer" {
  var mapper = written_mapper()
  calls: List<Call> = [:device_read(frame, 0, 1), :read(Page(2), 0, 1), :write(Page(9), 0, [1])]
  (before, after) = counts_around_second_read(edit mapper, Page(1), calls) else never
  expect after == Counts { ..before, eager_flushes: before.eager_flushes + 1 }
  expect counts_around_second_read(edit mapper, Page(1), [:write(Page(2), 0, [1])]) is none
}

test "the savings come back down to zero when a flush that was put off is made" {
  calls = aliases + [Call.write(Page(5), 0, [7]), Call.unmap(Page(5))]
  expect counts_after(geometry, calls).flushes_saved() == 1
  expect counts_after(geometry, calls + [Call.device_read(frame, 0, 1)]).flushes_saved() == 0
}

// Returns the handle that every new Mapper gives its first transfer.
fn first_handle() -> Transfer {
  var mapper = Mapper.new(geometry)
  mapper.begin_transfer(frame, 0, 1, :inbound)
}

test "a piece of a transfer is the latest write, and can be read once that has finished" {
  transfer = first_handle()
  calls: List<Call> = [:begin_transfer(frame, 2, 2, :inbound), :move_in(transfer, [6, 7])]
  expect read_after(geometry, calls, frame, 3, none) fails :busy
  expect read_after(geometry, calls + [Call.finish_transfer(transfer)], frame, 3, none) == (7, 7)
}

test "an outbound transfer of a clean frame costs aligned aliases nothing" {
  transfer = first_handle()
  calls: List<Call> = [
    :begin_transfer(frame, 0, 2, :outbound),
    :read(Page(1), 0, 1),
    :move_out(transfer, 2),
    :finish_transfer(transfer),
    :write(Page(5), 0, [7]),
  ]

  expect free_calls(calls) == 5
  expect read_after(geometry, aliases + calls, frame, 0, Page(1)) == (7, 7)
}

test "writers and reuse between an outbound transfer's pieces don't change what it delivers" {
  var mapper = written_mapper()
  mapper.write(Page(2), 1, [8, 9])
  transfer = first_handle()
  calls: List<Call> = [
    :move_out(transfer, 1),
    :write(Page(5), 1, [1]),
    :device_write(frame, 2, [1]),
    :reuse(Page(5), frame),
    :move_out(transfer, 2),
    :finish_transfer(transfer),
    :write(Page(5), 0, [1]),
  ]

  expect bytes_delivered(edit mapper, frame, 0, 3, calls).1 == [7, 8, 9]
}

test "a write between an inbound transfer's pieces lands only outside its range" {
  var mapper = written_mapper()
  transfer = first_handle()
  calls: List<Call> = [
    :move_in(transfer, [1]),
    :device_write(frame, 1, [9]),
    :device_write(frame, 3, [9]),
    :move_in(transfer, [2]),
    :finish_transfer(transfer),
  ]

  expect (bytes_received(edit mapper, frame, 1, 2, calls) else never).1 == [1, 2]
  expect make(edit mapper, :read(Page(1), 0, 4)) == [7, 1, 2, 9]
}

test "only other frames can be read while one is being filled" {
  var mapper = written_mapper()
  transfer = mapper.begin_transfer(Frame(1), 0, 1, :inbound)
  expect bytes_read_while_filling(edit mapper, transfer, :read(Page(1), 0, 1)) == [7]
  expect bytes_read_while_filling(edit mapper, transfer, :read(Page(9), 5, 1)) fails :busy
}

test "a handle stays bad when another transfer takes its place, whichever call ended it" {
  var mapper = written_mapper()
  transfer = mapper.begin_transfer(frame, 0, 1, :inbound)
  calls: List<Call> = [:begin_transfer(frame, 0, 1, :inbound)]
  expect not is_bad_after_ending(edit mapper, transfer, :stop_all(Frame(1)), calls)

  ending = each<Call>(:finish_transfer(transfer), :stop_transfer(transfer), :stop_all(frame))
  if ending is :finish_transfer(_) { mapper.move_in(transfer, [1]) }
  expect is_bad_after_ending(edit mapper, transfer, ending, calls)
  expect mapper.hold(frame) == :held(:inbound, 1)
}

test "a stopped transfer's piece is the latest write, and so is the write that it didn't reach" {
  transfer = first_handle()
  calls: List<Call> = [
    :write(Page(5), 0, [6, 7]),
    :begin_transfer(frame, 0, vcache.page_size, :inbound),
    :move_in(transfer, [8]),
    :stop_transfer(transfer),
  ]

  expect read_after(geometry, aliases + calls, frame, 0, Page(1)) == (8, 8)
  expect read_after(geometry, aliases + calls, frame, 1, Page(1)) == (7, 7)
}

test "a transfer that's stopped has delivered or received just its first bytes" {
  transfer = first_handle()
  var saved = written_mapper(), filled = written_mapper()
  saving: List<Call> = [:move_out(transfer, 1), :stop_transfer(transfer), :move_out(transfer, 1)]
  expect bytes_delivered(edit saved, frame, 0, 3, saving).1 == [7]
  filling: List<Call> = [:move_in(transfer, [1]), :stop_transfer(transfer)]
  expect (bytes_received(edit filled, frame, 0, 3, filling) else never).1 == [1]
}

test "stopping counts the pieces that weren't refused, unless a call has ended the transfer" {
  transfer = first_handle()
  var mapper = written_mapper(), ended = written_mapper()
  calls: List<Call> = [:move_in(transfer, [1]), :move_in(transfer, [8; 3]), :move_in(transfer, [2])]
  (_, moved, count) = bytes_until_stopped(edit mapper, frame, 5, 3, :inbound, calls)
  expect moved == [1, 2] and count == 2
  expect bytes_until_stopped(edit ended, frame, 5, 3, :inbound, [:stop_transfer(transfer)]).2
    is none
}

test "a frame is free once the last of its transfers is stopped" {
  var mapper = written_mapper()
  first = mapper.begin_transfer(frame, 0, 1, :outbound)
  second = mapper.begin_transfer(frame, 0, 1, :outbound)
  expect hold_after_stopping(edit mapper, first) == :held(:outbound, 1)
  expect hold_after_stopping(edit mapper, second) == :free
}

test "stopping all of a frame's transfers ends one of that frame, and not one of another" {
  transfer = first_handle()
  var mapper = written_mapper()
  (stopped, expected) = each<(Frame, Size?)>((frame, none), (Frame(1), 2))
  calls: List<Call> = [:move_in(transfer, [1]), :stop_all(stopped), :move_in(transfer, [2])]
  expect bytes_until_stopped(edit mapper, frame, 0, 3, :inbound, calls).2 == expected
}

test "stopping all of a frame's transfers counts them, and frees it" {
  var mapper = written_mapper()
  direction = each(Direction.all)
  for at in 0..3 { _ = mapper.begin_transfer(frame, at, 1, direction) }
  expect holds_around_stopping_all(edit mapper, frame) == (:held(direction, 3), 3, :free)
  expect holds_around_stopping_all(edit mapper, frame) == (:free, 0, :free)
}

test "the laws about README.md's examples run those examples" {
  var mapper = written_mapper()
  expect packet_received(edit mapper, frame, [1, 2, 3]) == 3
  expect make(edit mapper, :read(Page(1), 0, 3)) == [1, 2, 3]
  sectors_loaded(edit mapper, Page(3), frame, [4; 512], [5; 512])
  expect make(edit mapper, :read(Page(3), 511, 2)) == [4, 5]
  expect sectors_loaded(edit mapper, Page(4), frame, [6; 512], []) fails :unfinished
  expect make(edit mapper, :read(Page(4), 511, 2)) == [6, 0]
}
