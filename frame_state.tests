const nothing_to_do = Plan { withdraws: false, dirty_lines: none, stale_color: none }
const withdraw_only = Plan { ..nothing_to_do, withdraws: true }

// Returns a state in which color 0 is stale and color 7 is dirty.
fn stale_and_dirty() -> FrameState {
  var state = FrameState.new()
  expect state.prepare(:processor(0), :read) == nothing_to_do
  expect state.prepare(:processor(7), :write) == withdraw_only
  expect state.status(0) == :stale and state.status(7) == :dirty
  state
}

test "every color, and a device, can read at once" {
  var state = FrameState.new()
  for color in 0..8 {
    expect state.prepare(:processor(color), :read) == nothing_to_do
  }

  expect state.prepare(:device, :read) == nothing_to_do
  for color in 0..8 { expect state.status(color) == :clean }
}

test "one color needs nothing done, whatever it does" (color: Color, actions: List<Action>) {
  var state = FrameState.new()
  for action in actions {
    expect state.prepare(:processor(color), action) == nothing_to_do
  }
}

test "a read at a stale color flushes the dirty one, and purges its own" {
  var state = stale_and_dirty()
  plan = state.prepare(:processor(0), :read)
  expect plan == Plan { withdraws: true, dirty_lines: :flush(7), stale_color: 0 }
  expect state.status(0) == :clean and state.status(7) == :empty
}

test "an overwrite writes nothing back, and doesn't purge the lines that it will replace" {
  var state = stale_and_dirty()
  expect state.prepare(:processor(0), :overwrite)
    == Plan { ..withdraw_only, dirty_lines: :purge(7) }
  expect state.status(0) == :dirty and state.status(7) == :empty
}

test "a device needs the dirty color flushed, and leaves a stale one alone" {
  var state = stale_and_dirty()
  plan = state.prepare(:device, each(Action.read, Action.write))
  expect plan == Plan { ..withdraw_only, dirty_lines: :flush(7) }
  expect state.status(0) == :stale and state.status(7) == :empty
}

test "a device's write makes a clean color stale, and puts off its purge" {
  var state = FrameState.new()
  _ = state.prepare(:processor(3), :read)
  expect state.prepare(:device, each(Action.write, Action.overwrite)) == withdraw_only
  expect state.status(3) == :stale
}
