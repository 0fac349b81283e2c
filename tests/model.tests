// Runs the layer beside a machine that has no cache, a plain account of what each call should cost,
// and the eager layer that savings are counted against. It checks the rules after every call.

import random
import vcache {
  Counts, Direction, Frame, Geometry, Mapper, Mapping, Page, Permission, Refusal, Status, Transfer,
}
import ../machine { Entry, Machine }

const pages = 18
const frames = 3
const picks = 4

// Each of these includes one number that the machine doesn't have.
type PageNumber = u32 where it <= pages
type FrameNumber = u32 where it <= frames

// There are few ranges, so that they often overlap.
table Span     | offset: Int | size: Size {
  first_byte   | 0           | 1
  across_lines | 30          | 40
  inside_line  | 33          | 4
  last_byte    | 4095        | 1
  all_but_one  | 1           | 4095
  whole_page   | 0           | 4096
  nothing      | 4096        | 0
  past_the_end | 4095        | 2
}

// Chooses a transfer. The unfinished ones come first, and then those that have ended, newest first.
type Pick = u8 where it < picks

// How many of a transfer's remaining bytes to move.
type Piece = nothing | one_byte | half | rest | too_many

type Step =
  | map(PageNumber, FrameNumber, Permission)
  | unmap(PageNumber)
  | unmap_all(FrameNumber)
  | protect(PageNumber, Permission)
  | reuse(PageNumber, FrameNumber)
  | read(PageNumber, Span)
  | write(PageNumber, Span)
  | device_read(FrameNumber, Span)
  | device_write(FrameNumber, Span)
  | begin(FrameNumber, Span, Direction)
  | move(Pick, Direction, Piece)
  | finish(Pick)
  | stop(Pick)
  | stop_all(FrameNumber)

fn Step.is_device_use(self) -> Bool {
  self is :device_read(_, _) | :device_write(_, _) | :begin(_, _, _)
}

fn Step.ends_transfers(self) -> Bool { self is :finish(_) | :stop(_) | :stop_all(_) }

// What a step gives back, apart from the bytes in its buffer. Only stopping has a count.
type Answer = done(Size?) | refused(Refusal)

// The model. It's written from the rules, and has to stay apart from the layer's code.

// What a use does to a frame. An overwrite is sure to replace every byte.
type Use = read | write | overwrite

// A transfer that has begun.
type Job { frame: Frame, span: Span, direction: Direction, moved: Int = 0, has_ended: Bool = false }

fn Job.size_of(self, piece: Piece) -> Int {
  left = @span.size - @moved
  match piece {
    :nothing => 0
    :one_byte => 1
    :half => left / 2
    :rest => left
    :too_many => left + 1
  }
}

// Who has which version of one frame. Each write makes a new version.
type History { latest: Int = 0, in_memory: Int = 0, at_color: Map<Int, Int> = Map() }

fn History.status(self, color: Int) -> Status {
  version = @at_color.get(color) else return :empty
  if version < @latest { :stale } else if version > @in_memory { :dirty } else { :clean }
}

type Model {
  colors: Int,
  mappings: Map<u32, Mapping> = Map(),
  memory: List<List<u8>> = List.filled(frames, List.filled(4096, u8(0))),
  // The eager layer's own machine, and the one alias of each frame that's open on it.
  eager_machine: Machine,
  eager_aliases: Map<Frame, u32> = Map(),
  // The color through which each frame was last used, unless a device has used it since.
  last_colors: Map<Frame, Int> = Map(),
  // Whether the latest step was a transfer, or an access that wasn't aligned with the one before.
  may_clean: Bool = false,
  histories: List<History> = List.filled(frames, History {}),
  // What each page can do without a fault, if anything.
  open: Map<u32, Permission> = Map(),
  jobs: List<Job> = [],
  faults: Int = 0,
  flushes: Int = 0,
  purges: Int = 0,
}

// A step reads into `buffer`, or writes from it. This returns its count, if it has one.
fn Model.run(edit self, step: Step, edit buffer: [u8]) -> Size? {
  @may_clean = false
  match step {
    :map(page, frame, permission) => @map(existing_page(page), existing_frame(frame), permission)
    :unmap(page) => @unmap(page)
    :unmap_all(frame) => @unmap_all(existing_frame(frame))
    :protect(page, permission) => @protect(page, permission)
    :reuse(page, frame) => @reuse(existing_page(page), existing_frame(frame))
    :read(page, span) => @load(@mapped(page).frame, page, span, edit buffer)
    :write(page, span) => @store(@writable(page).frame, page, span, buffer)
    :device_read(frame, span) => @load(existing_frame(frame), none, span, edit buffer)
    :device_write(frame, span) => @store(existing_frame(frame), none, span, buffer)
    :begin(frame, span, direction) => @begin(existing_frame(frame), span, direction)
    :move(pick, direction, piece) => @move(@unfinished(pick), direction, piece, edit buffer)
    :finish(pick) => @finish(@unfinished(pick))
    :stop(pick) => return @stop(@unfinished(pick))
    :stop_all(frame) => return @stop_all(existing_frame(frame))
  }

  none
}

fn existing_page(page: u32) -> u32 {
  if page >= pages { fail Refusal.no_such_page }
  page
}

fn existing_frame(frame: u32) -> Frame {
  if frame >= frames { fail Refusal.no_such_frame }
  Frame(frame)
}

fn Model.mapped(self, page: u32) -> Mapping { @mappings.get(page) else fail Refusal.not_mapped }

fn Model.writable(self, page: u32) -> Mapping {
  if @mapped(page).permission == :read_only { fail Refusal.not_writable }
  @mapped(page)
}

fn Model.map(edit self, page: u32, frame: Frame, permission: Permission) {
  if @mappings.has(page) { fail Refusal.already_mapped }
  @mappings[page] = Mapping { frame, permission }
}

fn Model.unmap(edit self, page: u32) {
  frame = @mapped(page).frame
  if @eager_aliases.get(frame) == page { @flush_eagerly(frame) }
  _ = @mappings.swap_remove(page)
  _ = @open.swap_remove(page)
}

fn Model.unmap_all(edit self, frame: Frame) {
  for page in @mappings.keys() {
    if @mapped(page).frame == frame { @unmap(page) }
  }
}

fn Model.protect(edit self, page: u32, permission: Permission) {
  @mappings[page] = Mapping { ..@mapped(page), permission }
  if permission == :read_only and @open.has(page) { @open[page] = :read_only }
}

fn Model.reuse(edit self, page: u32, frame: Frame) {
  if @mappings.get(page) is some(other) and other.frame != frame { fail Refusal.already_mapped }
  if not @holders(frame).is_empty() { fail Refusal.busy }
  @unmap_all(frame)
  @map(page, frame, :read_write)
  @store(frame, page, :whole_page, [0; 4096])
}

// With no alias, it's a device that uses the frame, here and below.
fn Model.load(edit self, frame: Frame, alias: u32?, span: Span, edit buffer: [u8]) {
  @check(frame, alias, span, :read)
  if span == :nothing { return }
  @touch(frame, alias, :read)
  buffer[..span.size].copy_from(@memory[Int(frame)][span.offset..span.offset + span.size])

  var seen = List.filled(span.size, u8(0))
  if alias is some(page) {
    expect @eager_machine.load(Page(page), span.offset, edit seen) == :done
  } else {
    @eager_machine.device_read(frame, span.offset, edit seen)
  }

  expect seen == buffer[..span.size]
}

fn Model.store(edit self, frame: Frame, alias: u32?, span: Span, buffer: [u8]) {
  use: Use = if span == :whole_page { :overwrite } else { :write }
  @check(frame, alias, span, use)
  if span == :nothing { return }
  @touch(frame, alias, use)
  @memory[Int(frame)][span.offset..span.offset + span.size].copy_from(buffer[..span.size])

  if alias is some(page) {
    expect @eager_machine.store(Page(page), span.offset, buffer[..span.size]) == :done
  } else {
    @eager_machine.device_write(frame, span.offset, buffer[..span.size])
  }
}

fn Model.begin(edit self, frame: Frame, span: Span, direction: Direction) {
  // It may be stopped short, so it's never an overwrite.
  use: Use = if direction == :inbound { :write } else { :read }
  if span == :nothing { fail Refusal.no_bytes }
  @check(frame, none, span, use)
  if @jobs.count(job => not job.has_ended) == 256 { fail Refusal.too_many_transfers }
  @touch(frame, none, use)
  @jobs.push(Job { frame, span, direction })
}

fn Model.move(edit self, number: Int, direction: Direction, piece: Piece, edit buffer: [u8]) {
  job = @jobs[number]
  (start, size) = (job.span.offset + job.moved, job.size_of(piece))
  if job.direction != direction { fail Refusal.wrong_direction }
  if job.moved + size > job.span.size { fail Refusal.past_end }

  @jobs[number].moved += size
  if direction == :outbound {
    @eager_machine.device_read(job.frame, start, edit buffer[..size])
    expect buffer[..size] == @memory[Int(job.frame)][start..start + size]
  } else {
    @eager_machine.device_write(job.frame, start, buffer[..size])
    @memory[Int(job.frame)][start..start + size].copy_from(buffer[..size])
  }
}

fn Model.finish(edit self, number: Int) {
  edit job = @jobs[number]
  if job.moved < job.span.size { fail Refusal.unfinished }
  job.has_ended = true
}

fn Model.stop(edit self, number: Int) -> Size {
  @jobs[number].has_ended = true
  @jobs[number].moved
}

fn Model.stop_all(edit self, frame: Frame) -> Size {
  count = @holders(frame).size
  for edit job in @jobs {
    if job.frame == frame { job.has_ended = true }
  }

  count
}

// Returns a transfer's position among all that have begun.
fn Model.picked(self, pick: Pick) -> Int {
  var numbers = List.filled_by(@jobs.size, number => number)
  numbers.sort_by(number => (@jobs[number].has_ended, -number))
  numbers.get(pick) else fail Refusal.no_such_transfer
}

// The same, but it refuses a transfer that has ended.
fn Model.unfinished(self, pick: Pick) -> Int {
  number = @picked(pick)
  if @jobs[number].has_ended { fail Refusal.no_such_transfer }
  number
}

fn Model.holders(self, frame: Frame) -> List<Job> {
  @jobs.filter(job => job.frame == frame and not job.has_ended)
}

// Refuses a use that's outside its frame, or that any unfinished transfer rules out.
fn Model.check(self, frame: Frame, alias: u32?, span: Span, use: Use) {
  if span == :past_the_end { fail Refusal.outside_page }
  for job in @holders(frame) {
    is_allowed = match job.direction {
      :outbound => use == :read
      :inbound => use != :read and alias is none and not share_a_byte(span, job.span)
    }

    if not is_allowed { fail Refusal.busy }
  }
}

fn share_a_byte(a: Span, b: Span) -> Bool {
  for at in a.offset..a.offset + a.size {
    if b.offset <= at < b.offset + b.size { return true }
  }

  false
}

// Counts what a use of at least one byte costs each layer, and opens and closes pages to match.
fn Model.touch(edit self, frame: Frame, alias: u32?, use: Use) {
  if alias is some(page) {
    if @eager_aliases.get(frame) != page { @flush_eagerly(frame) }
    @eager_aliases[frame] = page
    @eager_machine.set_entry(Page(page), Entry { frame, access: :writable })
    @may_clean = @last_colors.get(frame) != Int(page) % @colors
    @last_colors[frame] = Int(page) % @colors
  } else {
    @flush_eagerly(frame)
    @may_clean = true
    _ = @last_colors.swap_remove(frame)
  }

  @count_cleaning(frame, alias.map(page => Int(page) % @colors), use)
  if alias is some(page) { @count_fault(page, use) }
  for page in @open.keys() {
    if @status_at(page) is :empty | :stale { _ = @open.swap_remove(page) }
  }
}

// Gets a frame's latest version to one color, or to memory if it's a device that wants it.
fn Model.count_cleaning(edit self, frame: Frame, through: Int?, use: Use) {
  needs_old_bytes = use != :overwrite
  edit history = @histories[Int(frame)]
  for color in 0..@colors {
    if through != color and history.status(color) == :dirty {
      if needs_old_bytes { @flushes += 1 } else { @purges += 1 }
      if needs_old_bytes { history.in_memory = history.latest }
      _ = history.at_color.swap_remove(color)
    }

    if through == color and history.status(color) == :stale and needs_old_bytes { @purges += 1 }
  }

  if use != :read { history.latest += 1 }
  match through {
    some(color) => history.at_color[color] = history.latest
    none => history.in_memory = history.latest
  }
}

fn Model.count_fault(edit self, page: u32, use: Use) {
  if @open.get(page) is some(allowed) and (allowed == :read_write or use == :read) { return }
  @faults += 1
  @open[page] = if @status_at(page) == :dirty { @mapped(page).permission } else { :read_only }
}

fn Model.status_at(self, page: u32) -> Status {
  @histories[Int(@mapped(page).frame)].status(Int(page) % @colors)
}

fn Model.flush_eagerly(edit self, frame: Frame) {
  page = @eager_aliases.swap_remove(frame) else return
  @eager_machine.set_entry(Page(page), Entry { frame, access: :closed })
  @eager_machine.flush(frame, Int(page) % @colors)
}

// The layer, and its comparison with the model.

// Does as `Model.run` does. The model only says which transfer a step picks, and its piece's size.
fn run(
  edit mapper: Mapper,
  edit handles: List<Transfer>,
  model: Model,
  step: Step,
  edit buffer: [u8],
) -> Size? {
  match step {
    :map(page, frame, permission) => mapper.map(Page(page), Frame(frame), permission)
    :unmap(page) => mapper.unmap(Page(page))
    :unmap_all(frame) => mapper.unmap_all(Frame(frame))
    :protect(page, permission) => mapper.protect(Page(page), permission)
    :reuse(page, frame) => mapper.reuse(Page(page), Frame(frame))
    :read(page, span) => mapper.read(Page(page), span.offset, edit buffer[..span.size])
    :write(page, span) => mapper.write(Page(page), span.offset, buffer[..span.size])
    :device_read(frame, span) =>
      mapper.device_read(Frame(frame), span.offset, edit buffer[..span.size])
    :device_write(frame, span) =>
      mapper.device_write(Frame(frame), span.offset, buffer[..span.size])
    :begin(frame, span, direction) =>
      handles.push(mapper.begin_transfer(Frame(frame), span.offset, span.size, direction))
    :move(pick, direction, piece) => {
      number = model.picked(pick)
      size = model.jobs[number].size_of(piece)
      match direction {
        :outbound => mapper.move_out(handles[number], edit buffer[..size])
        :inbound => mapper.move_in(handles[number], buffer[..size])
      }
    }
    :finish(pick) => mapper.finish_transfer(handles[model.picked(pick)])
    :stop(pick) => return mapper.stop_transfer(handles[model.picked(pick)])
    :stop_all(frame) => return mapper.stop_all(Frame(frame))
  }

  none
}

fn answer_of(call: fn() -> Size? fails Refusal) -> Answer {
  :done(call() catch refusal { return :refused(refusal) })
}

fn expect_unchanged(mapper: Mapper, before: Mapper) {
  expect vcache.have_same_machine(mapper, before) and mapper.counts() == before.counts()
  for page in 0..pages {
    expect mapper.mapping(Page(u32(page))) == before.mapping(Page(u32(page)))
  }

  for number in 0..frames {
    frame = Frame(u32(number))
    for color in 0..8 {
      expect mapper.status(frame, color) == before.status(frame, color)
    }
  }
}

fn expect_same_state(mapper: Mapper, model: Model) {
  eager_flushes = model.eager_machine.memory.flushes
  expect mapper.counts()
    == Counts { faults: model.faults, flushes: model.flushes, purges: model.purges, eager_flushes }

  expect mapper.counts().flushes_saved() == eager_flushes - model.flushes - model.purges
  for page in 0..=pages {
    expect mapper.mapping(Page(u32(page))) == model.mappings.get(u32(page))
    expect mapper.color_of(Page(u32(page))) == page % model.colors
    expect mapper.access(Page(u32(page))) == match model.open.get(u32(page)) {
      none => :closed
      some(:read_only) => :readable
      some(:read_write) => :writable
    }
  }

  for frame, history in model.histories {
    for color in 0..8 {
      expect mapper.status(Frame(u32(frame)), color) == history.status(color)
    }
  }
}

fn expect_same_transfers(mapper: Mapper, handles: [Transfer], model: Model) {
  for number, job in model.jobs {
    if job.has_ended {
      expect mapper.bytes_left(handles[number]) fails :no_such_transfer
    } else {
      expect mapper.bytes_left(handles[number]) == job.size_of(:rest)
    }
  }

  for number in 0..frames {
    holders = model.holders(Frame(u32(number)))
    expect mapper.hold(Frame(u32(number))) == match holders.first() {
      some(job) => :held(job.direction, holders.size)
      none => :free
    }
  }

  for page, mapping in model.mappings {
    if mapper.hold(mapping.frame) is :held(direction, _) {
      access = mapper.access(Page(page))
      expect access == :closed or (access == :readable and direction == :outbound)
    }
  }
}

// This doesn't rest on the model's counts, so it would catch a mistake that they shared.
fn expect_no_needless_cost(before: Counts, after: Counts, step: Step, model: Model) {
  if after.flushes + after.purges != before.flushes + before.purges {
    expect model.may_clean
    expect after.faults > before.faults or step.is_device_use()
  }

  expect after.faults <= before.faults + 1
  expect after.flushes_saved() >= 0
}

fn expect_agreement(geometry: Geometry, steps: [Step]) {
  var mapper = Mapper.new(geometry), handles = List<Transfer>(), rng = random.new(1)
  var model = Model { colors: geometry.colors, eager_machine: Machine.new(geometry) }
  for step in steps {
    before = copy mapper
    var actual = rng.bytes(4097)
    var expected = copy actual
    answer = answer_of(() => run(edit mapper, edit handles, model, step, edit actual))
    expect answer == answer_of(() => model.run(step, edit expected))
    expect actual == expected
    expect_same_state(mapper, model)
    expect_same_transfers(mapper, handles, model)
    if answer is :refused(_) or step.ends_transfers() { expect_unchanged(mapper, before) }
    expect_no_needless_cost(before.counts(), mapper.counts(), step, model)
  }
}

// The runs.

fn each_geometry() -> Geometry { Geometry { pages, frames, colors: each(1, 2, 4, 8) } }

test "short runs agree with a machine that has no cache" (steps: List<Step>) {
  aliases = [u32(0), 1, 2, 8].map(page => Step.map(page, 0, :read_write))
  expect_agreement(each_geometry(), aliases + steps)
}

// What a long run has among its steps. Each mix adds to the one before it.
type Mix = instant | finishing | stopping | dying_drivers

// How many steps of each kind a run of each mix has. Reads and writes are common, so that aliases
// live long enough to conflict and to evict each other. Long transfers end often enough that a
// frame is free about as often as it's held. Dying drivers begin more, so there are often several
// to stop.
table Kind     | instant: Size | finishing: Size | stopping: Size | dying_drivers: Size {
  map          | 1000          | 500             | 500            | 175
  unmap        | 120           | 60              | 60             | 21
  unmap_all    | 40            | 20              | 20             | 7
  protect      | 160           | 80              | 80             | 28
  reuse        | 80            | 40              | 40             | 14
  read         | 1400          | 700             | 700            | 245
  write        | 800           | 400             | 400            | 140
  device_read  | 200           | 100             | 100            | 35
  device_write | 200           | 100             | 100            | 35
  begin        | 0             | 400             | 360            | 600
  move_any     | 0             | 600             | 540            | 150
  move_rest    | 0             | 400             | 360            | 100
  finish       | 0             | 600             | 540            | 150
  stop         | 0             | 0               | 200            | 100
  stop_all     | 0             | 0               | 0              | 200
}

fn Kind.count_in(self, mix: Mix) -> Size {
  match mix {
    :instant => @instant
    :finishing => @finishing
    :stopping => @stopping
    :dying_drivers => @dying_drivers
  }
}

fn random_step(edit rng: random.Rng, kind: Kind) -> Step {
  page = u32(rng.below(pages + 1))
  frame = u32(rng.below(frames + 1))
  span = Span.all[rng.below(Span.all.size)]
  permission: Permission = if rng.chance(0.2) { :read_only } else { :read_write }
  direction = Direction.all[rng.below(Direction.all.size)]
  any_pick: Pick = u8(rng.below(picks))

  // A device mostly goes on with the newest transfer, so that many get to their end.
  likely_pick: Pick = if rng.chance(0.6) { 0 } else { any_pick }
  match kind {
    :map => :map(page, frame, permission)
    :unmap => :unmap(page)
    :unmap_all => :unmap_all(frame)
    :protect => :protect(page, permission)
    :reuse => :reuse(page, frame)
    :read => :read(page, span)
    :write => :write(page, span)
    :device_read => :device_read(frame, span)
    :device_write => :device_write(frame, span)
    :begin => :begin(frame, span, direction)
    :move_any => :move(likely_pick, direction, Piece.all[rng.below(Piece.all.size)])
    :move_rest => :move(likely_pick, direction, :rest)
    :finish => :finish(likely_pick)
    :stop => :stop(any_pick)
    :stop_all => :stop_all(frame)
  }
}

test "long runs of each mix agree with a machine that has no cache" {
  mix = each(Mix.all)
  var rng = random.new(each(0..3)), steps = List<Step>()
  for kind in Kind.all {
    for _ in 0..kind.count_in(mix) { steps.push(random_step(edit rng, kind)) }
  }

  rng.shuffle(edit steps)
  expect_agreement(each_geometry(), steps)
}
