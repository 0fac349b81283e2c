// A Mapper's calls as values, so that a law can be about any run of them. `make` makes a call, and
// `observe` also says how it used a frame. That account is the laws' own, and has to stay apart
// from the code that they check, so that one slip can't change both.
part of proved

pub type Call =
  | map(Page, Frame, Permission)
  | unmap(Page)
  | unmap_all(Frame)
  | protect(Page, Permission)
  | reuse(Page, Frame)
  | read(Page, Int, u16)
  | write(Page, Int, List<u8>)
  | device_read(Frame, Int, u16)
  | device_write(Frame, Int, List<u8>)
  | begin_transfer(Frame, Int, Int, Direction)
  | move_out(Transfer, u16)
  | move_in(Transfer, List<u8>)
  | finish_transfer(Transfer)
  | stop_transfer(Transfer)
  | stop_all(Frame)

// Makes a call, and returns the bytes that it read.
fn make(edit mapper: Mapper, call: Call) -> List<u8> {
  var out = List.filled(bytes_wanted(call), u8(0))
  match call {
    :map(page, frame, permission) => mapper.map(page, frame, permission)
    :unmap(page) => mapper.unmap(page)
    :unmap_all(frame) => mapper.unmap_all(frame)
    :protect(page, permission) => mapper.protect(page, permission)
    :reuse(page, frame) => mapper.reuse(page, frame)
    :write(page, offset, bytes) => mapper.write(page, offset, bytes)
    :device_write(frame, offset, bytes) => mapper.device_write(frame, offset, bytes)
    :read(page, offset, _) => mapper.read(page, offset, edit out)
    :device_read(frame, offset, _) => mapper.device_read(frame, offset, edit out)
    :begin_transfer(frame, offset, length, direction) => {
      _ = mapper.begin_transfer(frame, offset, length, direction)
    }
    :move_out(transfer, _) => mapper.move_out(transfer, edit out)
    :move_in(transfer, bytes) => mapper.move_in(transfer, bytes)
    :finish_transfer(transfer) => mapper.finish_transfer(transfer)
    :stop_transfer(transfer) => { _ = mapper.stop_transfer(transfer) }
    :stop_all(frame) => { _ = mapper.stop_all(frame) }
  }

  out
}

fn bytes_wanted(call: Call) -> u16 {
  match call {
    :read(_, _, size) | :device_read(_, _, size) | :move_out(_, size) => size
    else => 0
  }
}

// The frame that a call is about. One with a bad page or handle is refused, so any will do.
spec fn frame_of(mapper: Mapper, call: Call) -> Frame {
  match call {
    :map(_, frame, _) | :unmap_all(frame) | :reuse(_, frame) => frame
    :device_read(frame, _, _) | :device_write(frame, _, _) => frame
    :begin_transfer(frame, _, _, _) | :stop_all(frame) => frame
    :move_out(transfer, _)
      | :move_in(transfer, _)
      | :finish_transfer(transfer)
      | :stop_transfer(transfer) => mapper.progress(transfer)?.frame else Frame(0)
    :unmap(page) | :protect(page, _) | :read(page, _, _) | :write(page, _, _) =>
      mapper.mapping(page)?.frame else Frame(0)
  }
}

// A read or a write of at least one byte of a frame. A long transfer's use is its beginning.
data Use { frame: Frame, agent: Agent, action: Action }

// Makes a call, and returns its use of a frame, if it had one and wasn't refused.
fn observe(edit mapper: Mapper, call: Call) -> Use? {
  claim has_made(old mapper, mapper, result)
  claim if result is none and call is not :move_in(_, _) { mapper.has_same_memory(old mapper) }
  claim every page: Page {
    if (old mapper).access(page) != :closed and mapper.is_current(page) {
      mapper.access(page) != :closed
    }
  }

  claim is_metered(old mapper, mapper, frame_of(old mapper, call), result)

  use = intended_use(mapper, call)
  _ = make(edit mapper, call) catch _ { return none }
  use
}

fn intended_use(mapper: Mapper, call: Call) -> Use? {
  match call {
    :read(page, _, size) if size > 0 => use_through(mapper, page, :read)
    :write(page, _, bytes) if bytes.size > 0 => use_through(mapper, page, writing(bytes.size))
    :device_read(frame, _, size) if size > 0 => Use { frame, agent: :device, action: :read }
    :device_write(frame, _, bytes) if bytes.size > 0 => Use {
      frame,
      agent: :device,
      action: writing(bytes.size),
    }
    :begin_transfer(frame, _, _, :outbound) => Use { frame, agent: :device, action: :read }
    :begin_transfer(frame, _, _, :inbound) => Use { frame, agent: :device, action: :write }
    :reuse(page, frame) => Use {
      frame,
      agent: :processor(mapper.color_of(page)),
      action: :overwrite,
    }
    else => none
  }
}

fn use_through(mapper: Mapper, page: Page, action: Action) -> Use? {
  Use { frame: try mapper.mapping(page)?.frame, agent: :processor(mapper.color_of(page)), action }
}

fn writing(size: Int) -> Action {
  if size == vcache.page_size { :overwrite } else { :write }
}

spec fn has_made(before: Mapper, after: Mapper, use: Use?) -> Bool {
  match use {
    some(made) => after.has_prepared(before, made.frame, made.agent, made.action)
    none => after.has_cleaned_nothing(before) and every frame: Frame, color: Color {
      after.status_of(frame, color) == before.status_of(frame, color)
    }
  }
}

// Whether the eager layer has followed a call, and been charged if it gave up an alias.
spec fn is_metered(before: Mapper, after: Mapper, frame: Frame, use: Use?) -> Bool {
  (previous, alias) = (before.eager_alias(frame), after.eager_alias(frame))
  charge = after.counts().eager_flushes - before.counts().eager_flushes
  user: Agent = if alias is some(page) { :processor(after.color_of(page)) } else { :device }
  follows_call = match use {
    some(made) => made.frame == frame and made.agent == user
    none => alias is none or alias == previous
  }

  follows_call
    and after.has_eager_alias(before, frame, alias)
    and charge >= one_if(previous is not none and previous != alias)
}
