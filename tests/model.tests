// Runs the layer beside a machine that has no cache, a plain account of what each call should cost,
// and the eager layer that savings are counted against. It checks the rules after every call.

import random
import vcache {
  Counts, Direction, Frame, Geometry, Mapper, Mapping, Page, Permission, Refusal, Status, Transfer,
}
import ../machine { Entry, Machine }

const pages = 18
const frames = 3

// Each of these includes one number that the machine doesn't have.
type PageNumber = u32 where it <= pages
type FrameNumber = u32 where it <= frames

// There are few ranges, so that they often overlap.
table Span     | offset: Int | size: Size {
  first_byte   | 0           | 1
  across_lines | 30          | 40
  inside_line  | 33          | 4
  last_byte    | 4095        | 1
  all_but_one  | 1           | 4095
  whole_page   | 0           | 4096
  nothing      | 4096        | 0
  past_the_end | 4095        | 2
}

// Chooses a transfer. The unfinished ones come first, and then those that have ended, newest first.
type Pick = u8 where it < 4

// How many of a transfer's remaining bytes to move.
type Piece = nothing | one_byte | half | rest | too_many

type Step =
  | map(PageNumber, FrameNumber, Permission)
  | unmap(PageNumber)
  | unmap_all(FrameNumber)
  | protect(PageNumber, Permission)
  | reuse(PageNumber, FrameNumber)
  | read(PageNumber, Span)
  | write(PageNumber, Span)
  | device_read(FrameNumber, Span)
  | device_write(FrameNumber, Span)
  | begin(FrameNumber, Span, Direction)
  | move(Pick, Direction, Piece)
  | finish(Pick)
  | stop(Pick)
  | stop_all(FrameNumber)

// A transfer that has begun.
type Job { frame: Frame, span: Span, direction: Direction, moved: Int = 0, has_ended: Bool = false }

fn Job.size_of(self, piece: Piece) -> Int {
  left = @span.size - @moved
  match piece {
    :nothing => 0
    :one_byte => 1
    :half => left / 2
    :rest => left
    :too_many => left + 1
  }
}

// Who has which version of one frame. Each write makes a new version.
type History { latest: Int = 0, in_memory: Int = 0, at_color: Map<Int, Int> = Map() }

fn History.status(self, color: Int) -> Status {
  version = @at_color.get(color) else return :empty
  if version < @latest { :stale } else if version > @in_memory { :dirty } else { :clean }
}

type Model {
  colors: Int,
  mappings: Map<u32, Mapping> = Map(),
  memory: List<List<u8>> = List.filled(frames, List.filled(4096, u8(0))),
  // The eager layer's own machine, and the one alias of each frame that's open on it.
  eager_machine: Machine,
  eager_aliases: Map<Frame, u32> = Map(),
  // The color through which each frame was last used, unless a device has used it since.
  last_colors: Map<Frame, Int> = Map(),
  // Whether the latest step was a transfer, or an access that wasn't aligned with the one before.
  may_clean: Bool = false,
  histories: List<History> = List.filled(frames, History {}),
  // What each page can do without a fault, if anything.
  open: Map<u32, Permission> = Map(),
  jobs: List<Job> = [],
  faults: Int = 0,
  flushes: Int = 0,
  purges: Int = 0,
}

// A step reads into `buffer`, or writes from it.
fn Model.run(edit self, step: Step, edit buffer: [u8]) {
  @may_clean = false
  match step {
    :map(page, frame, permission) => {
      if page >= pages { fail Refusal.no_such_page }
      mapping = Mapping { frame: existing(frame), permission }
      if @mappings.has(page) { fail Refusal.already_mapped }
      @mappings[page] = mapping
    }
    :unmap(page) => @unmap(page)
    :unmap_all(frame) => @unmap_all(existing(frame))
    :protect(page, permission) => {
      @mappings[page] = Mapping { ..@mapped(page), permission }
      if permission == :read_only and @open.has(page) { @open[page] = :read_only }
    }
    :reuse(page, number) => {
      if page >= pages { fail Refusal.no_such_page }
      frame = existing(number)
      if @mappings.get(page) is some(other) and other.frame != frame { fail Refusal.already_mapped }
      if not @holders(frame).is_empty() { fail Refusal.busy }
      @unmap_all(frame)
      @mappings[page] = Mapping { frame, permission: :read_write }
      @store(frame, page, :whole_page, [0; 4096])
    }
    :read(page, span) => @load(@mapped(page).frame, page, span, edit buffer)
    :write(page, span) => {
      if @mapped(page).permission == :read_only { fail Refusal.not_writable }
      @store(@mapped(page).frame, page, span, buffer)
    }
    :device_read(frame, span) => @load(existing(frame), none, span, edit buffer)
    :device_write(frame, span) => @store(existing(frame), none, span, buffer)
    :begin(number, span, direction) => {
      frame = existing(number)
      if span == :nothing { fail Refusal.no_bytes }
      @check(frame, none, span, writes: direction == :inbound)
      if @jobs.count(job => not job.has_ended) == 256 { fail Refusal.too_many_transfers }
      @touch(frame, none, span, writes: direction == :inbound, is_instant: false)
      @jobs.push(Job { frame, span, direction })
    }
    :move(pick, direction, piece) => @move(@picked(pick), direction, piece, edit buffer)
    :finish(pick) => {
      edit job = @jobs[@picked(pick)]
      if job.has_ended { fail Refusal.no_such_transfer }
      if job.moved < job.span.size { fail Refusal.unfinished }
      job.has_ended = true
    }
    :stop(pick) => {
      edit job = @jobs[@picked(pick)]
      if job.has_ended { fail Refusal.no_such_transfer }
      job.has_ended = true
    }
    :stop_all(number) => {
      frame = existing(number)
      for edit job in @jobs {
        if job.frame == frame { job.has_ended = true }
      }
    }
  }
}

// Returns a transfer's position among all that have begun.
fn Model.picked(self, pick: Pick) -> Int {
  var numbers = List.filled_by(@jobs.size, number => number)
  numbers.sort_by(number => (@jobs[number].has_ended, -number))
  numbers.get(pick) else fail Refusal.no_such_transfer
}

fn Model.holders(self, frame: Frame) -> List<Job> {
  @jobs.filter(job => job.frame == frame and not job.has_ended)
}

fn Model.move(edit self, number: Int, direction: Direction, piece: Piece, edit buffer: [u8]) {
  job = @jobs[number]
  (start, size) = (job.span.offset + job.moved, job.size_of(piece))
  if job.has_ended { fail Refusal.no_such_transfer }
  if job.direction != direction { fail Refusal.wrong_direction }
  if job.moved + size > job.span.size { fail Refusal.past_end }

  @jobs[number].moved += size
  if direction == :outbound {
    @eager_machine.device_read(job.frame, start, edit buffer[..size])
    expect buffer[..size] == @memory[Int(job.frame)][start..start + size]
  } else {
    @eager_machine.device_write(job.frame, start, buffer[..size])
    @memory[Int(job.frame)][start..start + size].copy_from(buffer[..size])
  }
}

fn existing(frame: u32) -> Frame {
  if frame >= frames { fail Refusal.no_such_frame }
  Frame(frame)
}

fn Model.mapped(self, page: u32) -> Mapping { @mappings.get(page) else fail Refusal.not_mapped }

fn Model.unmap(edit self, page: u32) {
  frame = @mapped(page).frame
  if @eager_aliases.get(frame) == page { @flush_eagerly(frame) }
  _ = @mappings.swap_remove(page)
  _ = @open.swap_remove(page)
}

fn Model.unmap_all(edit self, frame: Frame) {
  for page in @mappings.keys() {
    if @mapped(page).frame == frame { @unmap(page) }
  }
}

fn Model.load(edit self, frame: Frame, alias: u32?, span: Span, edit buffer: [u8]) {
  @touch(frame, alias, span, writes: false)
  buffer[..span.size].copy_from(@memory[Int(frame)][span.offset..span.offset + span.size])
  if span == :nothing { return }

  var seen = List.filled(span.size, u8(0))
  if alias is some(page) {
    expect @eager_machine.load(Page(page), span.offset, edit seen) == :done
  } else {
    @eager_machine.device_read(frame, span.offset, edit seen)
  }

  expect seen == buffer[..span.size]
}

fn Model.store(edit self, frame: Frame, alias: u32?, span: Span, buffer: [u8]) {
  @touch(frame, alias, span, writes: true)
  @memory[Int(frame)][span.offset..span.offset + span.size].copy_from(buffer[..span.size])
  if span == :nothing { return }

  if alias is some(page) {
    expect @eager_machine.store(Page(page), span.offset, buffer[..span.size]) == :done
  } else {
    @eager_machine.device_write(frame, span.offset, buffer[..span.size])
  }
}

// Refuses a use that's outside its frame, or that any unfinished transfer rules out.
fn Model.check(self, frame: Frame, alias: u32?, span: Span, writes: Bool) {
  if span == :past_the_end { fail Refusal.outside_page }
  for job in @holders(frame) {
    is_allowed = match job.direction {
      :outbound => not writes
      :inbound => writes and alias is none and not share_a_byte(span, job.span)
    }

    if not is_allowed { fail Refusal.busy }
  }
}

fn share_a_byte(a: Span, b: Span) -> Bool {
  for at in a.offset..a.offset + a.size {
    if b.offset <= at < b.offset + b.size { return true }
  }

  false
}

// With no alias, it's a device that touches the frame.
fn Model.touch(
  edit self,
  frame: Frame,
  alias: u32?,
  span: Span,
  writes: Bool,
  is_instant: Bool = true,
) {
  @check(frame, alias, span, writes)
  if span == :nothing { return }

  if alias is some(page) {
    if @eager_aliases.get(frame) != page { @flush_eagerly(frame) }
    @eager_aliases[frame] = page
    @eager_machine.set_entry(Page(page), Entry { frame, access: :writable })
    @may_clean = @last_colors.get(frame) != Int(page) % @colors
    @last_colors[frame] = Int(page) % @colors
  } else {
    @flush_eagerly(frame)
    @may_clean = true
    _ = @last_colors.swap_remove(frame)
  }

  // Only an instant write is sure to reach all of its bytes.
  needs_old_bytes = not (writes and span == :whole_page and is_instant)
  @count_cleaning(frame, alias.map(page => Int(page) % @colors), writes, needs_old_bytes)
  if alias is some(page) { @count_fault(page, writes) }
  for page in @open.keys() {
    if @status_at(page) is :empty | :stale { _ = @open.swap_remove(page) }
  }
}

// Gets a frame's latest version to one color, or to memory if it's a device that wants it.
fn Model.count_cleaning(
  edit self,
  frame: Frame,
  through: Int?,
  writes: Bool,
  needs_old_bytes: Bool,
) {
  edit history = @histories[Int(frame)]
  for color in 0..@colors {
    if through != color and history.status(color) == :dirty {
      if needs_old_bytes { @flushes += 1 } else { @purges += 1 }
      if needs_old_bytes { history.in_memory = history.latest }
      _ = history.at_color.swap_remove(color)
    }

    if through == color and history.status(color) == :stale and needs_old_bytes { @purges += 1 }
  }

  if writes { history.latest += 1 }
  match through {
    some(color) => history.at_color[color] = history.latest
    none => history.in_memory = history.latest
  }
}

fn Model.count_fault(edit self, page: u32, writes: Bool) {
  if @open.get(page) is some(allowed) and (allowed == :read_write or not writes) { return }
  @faults += 1
  @open[page] = if @status_at(page) == :dirty { @mapped(page).permission } else { :read_only }
}

fn Model.status_at(self, page: u32) -> Status {
  @histories[Int(@mapped(page).frame)].status(Int(page) % @colors)
}

fn Model.flush_eagerly(edit self, frame: Frame) {
  page = @eager_aliases.swap_remove(frame) else return
  @eager_machine.set_entry(Page(page), Entry { frame, access: :closed })
  @eager_machine.flush(frame, Int(page) % @colors)
}

// The model only says which transfer a step picks, how large its piece is, and what a stop returns.
fn run(
  edit mapper: Mapper,
  edit handles: List<Transfer>,
  model: Model,
  step: Step,
  edit buffer: [u8],
) {
  match step {
    :map(page, frame, permission) => mapper.map(Page(page), Frame(frame), permission)
    :unmap(page) => mapper.unmap(Page(page))
    :unmap_all(frame) => mapper.unmap_all(Frame(frame))
    :protect(page, permission) => mapper.protect(Page(page), permission)
    :reuse(page, frame) => mapper.reuse(Page(page), Frame(frame))
    :read(page, span) => mapper.read(Page(page), span.offset, edit buffer[..span.size])
    :write(page, span) => mapper.write(Page(page), span.offset, buffer[..span.size])
    :device_read(frame, span) =>
      mapper.device_read(Frame(frame), span.offset, edit buffer[..span.size])
    :device_write(frame, span) =>
      mapper.device_write(Frame(frame), span.offset, buffer[..span.size])
    :begin(frame, span, direction) =>
      handles.push(mapper.begin_transfer(Frame(frame), span.offset, span.size, direction))
    :move(pick, direction, piece) => {
      number = model.picked(pick)
      size = model.jobs[number].size_of(piece)
      match direction {
        :outbound => mapper.move_out(handles[number], edit buffer[..size])
        :inbound => mapper.move_in(handles[number], buffer[..size])
      }
    }
    :finish(pick) => mapper.finish_transfer(handles[model.picked(pick)])
    :stop(pick) => {
      number = model.picked(pick)
      moved = mapper.stop_transfer(handles[number])
      expect moved == model.jobs[number].moved
    }
    :stop_all(frame) => {
      stopped = mapper.stop_all(Frame(frame))
      expect stopped == model.holders(Frame(frame)).size
    }
  }
}

fn refusal_of(call: fn() fails Refusal) -> Refusal? {
  call() catch refusal { return refusal }
  none
}

fn expect_unchanged(mapper: Mapper, before: Mapper) {
  expect vcache.have_same_machine(mapper, before) and mapper.counts() == before.counts()
  for page in 0..pages {
    expect mapper.mapping(Page(u32(page))) == before.mapping(Page(u32(page)))
  }

  for number in 0..frames {
    frame = Frame(u32(number))
    for color in 0..8 {
      expect mapper.status(frame, color) == before.status(frame, color)
    }
  }
}

fn expect_same_state(mapper: Mapper, model: Model) {
  eager_flushes = model.eager_machine.memory.flushes
  expect mapper.counts()
    == Counts { faults: model.faults, flushes: model.flushes, purges: model.purges, eager_flushes }

  expect mapper.counts().flushes_saved() == eager_flushes - model.flushes - model.purges
  for page in 0..=pages {
    expect mapper.mapping(Page(u32(page))) == model.mappings.get(u32(page))
    expect mapper.color_of(Page(u32(page))) == page % model.colors
    expect mapper.access(Page(u32(page))) == match model.open.get(u32(page)) {
      none => :closed
      some(:read_only) => :readable
      some(:read_write) => :writable
    }
  }

  for frame, history in model.histories {
    for color in 0..8 {
      expect mapper.status(Frame(u32(frame)), color) == history.status(color)
    }
  }
}

fn expect_same_transfers(mapper: Mapper, handles: [Transfer], model: Model) {
  for number, job in model.jobs {
    if job.has_ended {
      expect mapper.bytes_left(handles[number]) fails :no_such_transfer
    } else {
      expect mapper.bytes_left(handles[number]) == job.size_of(:rest)
    }
  }

  for number in 0..frames {
    holders = model.holders(Frame(u32(number)))
    expect mapper.hold(Frame(u32(number))) == match holders.first() {
      some(job) => :held(job.direction, holders.size)
      none => :free
    }
  }

  for page, mapping in model.mappings {
    if mapper.hold(mapping.frame) is :held(direction, _) {
      access = mapper.access(Page(page))
      expect access == :closed or (access == :readable and direction == :outbound)
    }
  }
}

fn expect_agreement(geometry: Geometry, steps: [Step]) {
  var mapper = Mapper.new(geometry), handles = List<Transfer>(), rng = random.new(1)
  var model = Model { colors: geometry.colors, eager_machine: Machine.new(geometry) }
  for step in steps {
    before = copy mapper
    var actual = rng.bytes(4097)
    var expected = copy actual
    refusal = refusal_of(() => run(edit mapper, edit handles, model, step, edit actual))
    expect refusal == refusal_of(() => model.run(step, edit expected))
    expect actual == expected
    expect_same_state(mapper, model)
    expect_same_transfers(mapper, handles, model)
    if refusal is not none or step is :stop_all(_) { expect_unchanged(mapper, before) }

    (earlier, counts) = (before.counts(), mapper.counts())
    if counts.flushes + counts.purges != earlier.flushes + earlier.purges {
      expect model.may_clean
      expect counts.faults > earlier.faults
        or step is :device_read(_, _) | :device_write(_, _) | :begin(_, _, _)
    }

    expect counts.faults <= earlier.faults + 1
    expect counts.flushes_saved() >= 0
  }
}

fn each_geometry() -> Geometry { Geometry { pages, frames, colors: each(1, 2, 4, 8) } }

test "short runs agree with a machine that has no cache" (steps: List<Step>) {
  aliases = [u32(0), 1, 2, 8].map(page => Step.map(page, 0, :read_write))
  expect_agreement(each_geometry(), aliases + steps)
}

// Mostly reads and writes, so that aliases live long enough to conflict and to evict each other.
fn random_step(edit rng: random.Rng) -> Step {
  page = u32(rng.below(pages + 1))
  frame = u32(rng.below(frames + 1))
  span = Span.all[rng.below(Span.all.size)]
  permission: Permission = if rng.chance(0.2) { :read_only } else { :read_write }
  match rng.below(100) {
    0 => :unmap_all(frame)
    1..=2 => :reuse(page, frame)
    3..=5 => :unmap(page)
    6..=9 => :protect(page, permission)
    10..=14 => :device_read(frame, span)
    15..=19 => :device_write(frame, span)
    20..=44 => :map(page, frame, permission)
    45..=64 => :write(page, span)
    else => :read(page, span)
  }
}

test "long runs agree with a machine that has no cache" {
  var rng = random.new(each(0..3)), steps = List<Step>()
  for _ in 0..4000 { steps.push(random_step(edit rng)) }
  expect_agreement(each_geometry(), steps)
}

// These finish often enough that a frame is free about as often as it's held.
fn random_transfer_step(edit rng: random.Rng) -> Step {
  pick: Pick = if rng.chance(0.6) { 0 } else { u8(rng.below(4)) }
  direction = Direction.all[rng.below(2)]
  match rng.below(10) {
    0..=1 => :begin(u32(rng.below(frames + 1)), Span.all[rng.below(Span.all.size)], direction)
    2..=4 => :move(pick, direction, Piece.all[rng.below(Piece.all.size)])
    5..=6 => :move(pick, direction, :rest)
    else => :finish(pick)
  }
}

test "long runs agree while several devices move their bytes among the other calls" {
  var rng = random.new(each(0..3)), steps = List<Step>()
  for _ in 0..4000 {
    steps.push(if rng.chance(0.5) { random_transfer_step(edit rng) } else { random_step(edit rng) })
  }

  expect_agreement(each_geometry(), steps)
}

test "long runs agree when transfers are also stopped, at any point" {
  var rng = random.new(each(0..3)), steps = List<Step>()
  for _ in 0..4000 {
    steps.push(match rng.below(20) {
      0 => :stop(u8(rng.below(4)))
      1..=9 => random_transfer_step(edit rng)
      else => random_step(edit rng)
    })
  }

  expect_agreement(each_geometry(), steps)
}

test "long runs agree when drivers die, and all of a frame's transfers are stopped" {
  var rng = random.new(each(0..3)), steps = List<Step>()
  for _ in 0..2000 {
    frame = u32(rng.below(frames + 1))
    steps.push(match rng.below(20) {
      0..=1 => :stop_all(frame)
      // With these as well, a frame often has several transfers to stop.
      2..=6 => :begin(frame, Span.all[rng.below(Span.all.size)], Direction.all[rng.below(2)])
      7 => :stop(u8(rng.below(4)))
      8..=12 => random_transfer_step(edit rng)
      else => random_step(edit rng)
    })
  }

  expect_agreement(each_geometry(), steps)
}
