// A mapping layer that keeps a virtually indexed cache correct when a frame has several addresses.
//
// Mapping and unmapping never touch the cache. A new alias starts out closed, so its first use
// faults. The fault closes the aliases that conflict with it, cleans only the lines that are in its
// way, and then opens it.

pub module

must only panic explicitly

part transfers

// The terms that claims are written in, which are never compiled, and the proofs' lemmas.
part terms/bytes, terms/costs, terms/invariants, terms/mappings, terms/refusals, terms/transfers
part proofs/coherence

import ./frame_state { Action, Agent, FrameState, Plan }
import ./internal/alias_lists { AliasLists }
import ./internal/eager_meter { EagerMeter }
import ./internal/transfer_table { Progress, TransferTable }
import ./internal/units { fits_in_page, increment, one_if }
import ./machine { Copies, Entry, Memory, Outcome }

pub const page_size = units.page_size
pub const max_transfers = transfer_table.max_transfers
const zeros = [u8(0); page_size]

pub type Page = units.Page
pub type Frame = units.Frame
pub type Color = units.Color
pub type Offset = units.Offset
pub type Status = frame_state.Status
pub type Geometry = machine.Geometry
pub type Access = machine.Access
pub type Machine = machine.Machine
pub type Transfer = transfer_table.Transfer
pub type Direction = transfer_table.Direction
pub type Hold = transfer_table.Hold

// What the kernel lets a page do. The page table may allow less, until the page next faults.
pub type Permission = read_only | read_write

pub data Mapping { frame: Frame, permission: Permission }

// A call that's refused has changed nothing.
pub type Refusal =
  | no_such_page
  | no_such_frame
  | already_mapped
  | not_mapped
  | not_writable
  | outside_page
  | no_bytes
  | busy
  | too_many_transfers
  | no_such_transfer
  | wrong_direction
  | past_end
  | unfinished

Refusal is Shown {
  fn text(self) -> Text {
    match self {
      :no_such_page => "the machine has no such page"
      :no_such_frame => "the machine has no such frame"
      :already_mapped => "the page is already mapped"
      :not_mapped => "the page isn't mapped"
      :not_writable => "the page is mapped read-only"
      :outside_page => "the bytes aren't all inside the page"
      :no_bytes => "a transfer can't be begun with no bytes"
      :busy => "an unfinished transfer holds the frame"
      :too_many_transfers => "{max_transfers} transfers are already unfinished"
      :no_such_transfer => "no unfinished transfer has this handle"
      :wrong_direction => "the transfer goes in the other direction"
      :past_end => "the transfer doesn't have that many bytes left"
      :unfinished => "the transfer still has bytes to move"
    }
  }
}

// What the layer has done since it was made. A flush or a purge is of one frame at one color.
pub data Counts {
  faults: Size,
  flushes: Size,
  purges: Size,
  // What the same calls would have cost a layer that lets one alias use the cache at a time.
  eager_flushes: Size,
}

// A purge visits as many lines as a flush, so it isn't counted as a saving.
pub fn Counts.flushes_saved(self) -> Int { @eager_flushes - @flushes - @purges }

pub type Mapper {
  // This has to stay private. Its memory lags behind the cache, and can hold an old owner's bytes.
  machine: Machine,
  states: List<FrameState>,
  permissions: List<Permission?>,  // A page that isn't mapped has none.
  aliases: AliasLists,
  // The aliases that have access. A fault looks only at these, however many others there are.
  open: AliasLists,
  transfers: TransferTable,
  eager: EagerMeter,
  faults: Size = 0,
}
  claim @permissions.size == @machine.geometry.pages and @states.size == @machine.geometry.frames
  claim @aliases.has_size(@permissions.size, @states.size)
  claim @open.has_size(@permissions.size, @states.size)
  claim @eager.cached_aliases.size == @states.size
  claim @transfers.has_size(@states.size)
  claim every frame: Frame, color: Color {
    color < @machine.geometry.colors or @status_of(frame, color) == :empty
  }
  claim every page: Page { @is_listed_rightly(page) }
  claim every page: Page { @has_safe_access(page) }
  claim every frame: Frame, color: Color, at: Offset { @is_tracked(frame, color, at) }
  claim every frame: Frame {
    if @eager_alias(frame) is some(page) { @mapping(page)?.frame == frame }
  }
  claim every frame: Frame, color: Color { @suits_hold(frame, color) }
  claim every pub method except [
    begin_transfer,
    move_out,
    move_in,
    finish_transfer,
    stop_transfer,
    stop_all,
  ] { @has_same_transfers(old self) }
  // This one lapses between the fault for an overwrite and the overwrite itself.
  claim every pub method {
    if (old self).is_coherent() { @is_coherent() }
  }

// Returns the layer on a new machine, whose memory is all zeros and whose pages aren't mapped.
pub fn Mapper.new(geometry: Geometry) -> Mapper {
  claim result.geometry() == geometry
  claim every page: Page { result.mapping(page) is none }
  claim every frame: Frame, at: Offset { result.byte_at(frame, at) == 0 }
  claim result.is_coherent()
  claim every frame: Frame, color: Color { result.status_of(frame, color) == :empty }
  claim every frame: Frame { result.eager_alias(frame) is none }
  claim result.counts() == Counts { faults: 0, flushes: 0, purges: 0, eager_flushes: 0 }
  claim every frame: Frame { not result.is_held(frame) }
  claim result.unfinished() == 0 and every transfer: Transfer { result.progress(transfer) is none }

  Mapper {
    machine: Machine.new(geometry),
    states: List.filled(geometry.frames, FrameState.new()),
    permissions: List.filled(geometry.pages, none),
    aliases: AliasLists.new(geometry.pages, geometry.frames),
    open: AliasLists.new(geometry.pages, geometry.frames),
    transfers: TransferTable.new(geometry.frames),
    eager: EagerMeter.new(geometry.frames),
  }
}

pub fn Mapper.geometry(self) -> Geometry { @machine.geometry }

// Pages of the same color land on the same cache positions.
pub fn Mapper.color_of(self, page: Page) -> Color {
  claim result == Int(page) % @geometry().colors

  @machine.color_of(page)
}

// Says what the page table lets a page do at the moment, without a fault.
pub fn Mapper.access(self, page: Page) -> Access {
  if @has_page(page) { @machine.entry(page).access } else { :closed }
}

pub fn Mapper.mapping(self, page: Page) -> Mapping? {
  if not @has_page(page) { return none }
  Mapping { frame: @machine.entry(page).frame, permission: try @permissions[Int(page)] }
}

// Says what one color of the cache may hold of a frame. A new alias costs no flush at a color
// that's clean or dirty, so a kernel that's free to choose an address should choose one of those.
//
// The color has to be from 0 to 7, and one of those is empty if the machine doesn't have it. Any
// other number is a panic, so check one that may be out of range with `Color.of`.
pub fn Mapper.status(self, frame: Frame, color: Color) -> Status fails Refusal {
  claim succeeds == (Int(frame) < @geometry().frames)
  claim succeeds or fails :no_such_frame
  claim if succeeds { result == @status_of(frame, color) }

  if not @has_frame(frame) { fail :no_such_frame }
  @states[Int(frame)].status(color)
}

pub fn Mapper.counts(self) -> Counts {
  Counts {
    faults: @faults,
    flushes: @machine.memory.flushes,
    purges: @machine.memory.purges,
    eager_flushes: @eager.flushes,
  }
}

// Makes a page an alias of a frame, whose bytes stay as they are.
pub fn Mapper.map(edit self, page: Page, frame: Frame, permission: Permission) fails Refusal {
  claim succeeds == (@has_page(page) and @has_frame(frame) and (old self).mapping(page) is none)
  claim if fails refusal { refusal == @reason_not_to_map(page, frame) }
  claim if fails { identical(self, old self) }
  claim terminates
  claim never panics
  claim never allocates
  claim @has_same_memory(old self) and identical(@eager, old @eager)
  claim @faults_since(old self) == 0 and @has_kept_access(old self, apart_from: none)
  claim if succeeds { @has_remapped(old self, page, Mapping { frame, permission }) }

  if not @has_page(page) { fail :no_such_page }
  if not @has_frame(frame) { fail :no_such_frame }
  if @mapping(page) is not none { fail :already_mapped }

  @machine.set_entry(page, Entry { frame, access: :closed })
  @permissions[Int(page)] = permission
  @aliases.add(frame, page)
}

// Removes an alias. Its lines stay in the cache, where the next alias of its color can use them.
pub fn Mapper.unmap(edit self, page: Page) fails Refusal {
  claim succeeds == ((old self).mapping(page) is not none)
  claim succeeds or fails :not_mapped
  claim if fails { identical(self, old self) }
  claim terminates
  claim never panics except [increment]
  claim never allocates
  claim @has_same_memory(old self)
  claim @faults_since(old self) == 0 and @has_kept_access(old self, apart_from: none)
  claim @has_remapped(old self, page, none)
  claim every other: Page { @aliases.rank(other) == (old @aliases).rank(other) }
  claim if (old self).mapping(page) is some(target) {
    cached = (old self).eager_alias(target.frame)
    @has_metered(old self, target.frame, if cached == page { none } else { cached })
  }

  mapping = @mapping(page) else fail :not_mapped

  @close(page)
  @permissions[Int(page)] = none
  @aliases.remove(mapping.frame, page)
  @eager.record_unmap(mapping.frame, page)
}

// Removes every alias of a frame, whose bytes stay as they are for whoever maps it next.
//
// A frame changes owners only by `reuse`, or by this and then an instant write of the whole frame.
// A transfer that takes time never changes its owner, so reuse the frame first.
pub fn Mapper.unmap_all(edit self, frame: Frame) fails Refusal {
  claim succeeds == @has_frame(frame)
  claim succeeds or fails :no_such_frame
  claim if fails { identical(self, old self) }
  claim terminates
  claim never panics except [increment]
  claim never allocates
  claim @has_same_memory(old self)
  claim @faults_since(old self) == 0 and @has_kept_access(old self, apart_from: none)
  claim every page: Page { @mapping(page) == (old self).mapping_unless(page, frame) }
  claim @has_metered(old self, frame, none)

  if not @has_frame(frame) { fail :no_such_frame }

  while @aliases.first(frame) is some(page) {
    decreases @aliases.steps_left(@aliases.first(frame))
    invariant @has_metered(old self, frame, @eager_alias(frame))
    invariant @eager_alias(frame) is none or @eager_alias(frame) == (old self).eager_alias(frame)
    invariant every other: Page {
      @mapping_unless(other, frame) == (old self).mapping_unless(other, frame)
    }

    @unmap(page)
  }
}

// Takes a frame from whoever has it, and gives it to a new owner at `page`, writable and full of
// zeros. The page may be one of the frame's old aliases, but not an alias of another frame.
//
// A frame changes owners only by this, or by `unmap_all` and then an instant write of the whole
// frame. A transfer that takes time never changes its owner, so call this first.
pub fn Mapper.reuse(edit self, page: Page, frame: Frame) fails Refusal {
  spec can_map =
    old (@has_page(page) and @has_frame(frame) and @mapping_unless(page, frame) is none)

  claim succeeds == (can_map and not @is_held(frame))
  claim if fails refusal {
    refusal == if can_map { :busy } else { @reason_not_to_map(page, frame) }
  }

  claim if fails { identical(self, old self) }
  claim terminates
  claim never panics except [increment]
  claim never allocates
  claim @has_kept_access(old self, apart_from: page)
  claim if succeeds { @faults_since(old self) == 1 and @access(page) == :writable }
  claim if succeeds {
    @has_eager_alias(old self, frame, page)
      and @counts().eager_flushes
        == (old self).counts().eager_flushes + one_if((old self).eager_alias(frame) is not none)
  }

  // No device can still reach the frame for its old owner.
  claim if succeeds {
    every transfer: Transfer { @progress(transfer)?.frame != frame }
  }

  // None of the old owner's dirty bytes reaches memory, or is left in the cache to do so later.
  claim @has_written_nothing_back(old self, frame)
  claim if succeeds and (old self).is_coherent() {
    every color: Color, at: Offset {
      copies = @machine.memory.copies(frame, color, at)
      not copies.is_dirty or copies.cached == 0
    }
  }

  claim if succeeds and (old self).is_coherent() { @has_written(old self, frame, 0, zeros) }
  claim if succeeds {
    @has_prepared(old self, frame, :processor(@color_of(page)), :overwrite)
  }

  claim if succeeds {
    @mapping(page) == Mapping { frame, permission: :read_write } and every other: Page {
      other == page or @mapping(other) == (old self).mapping_unless(other, frame)
    }
  }

  if not @has_page(page) { fail :no_such_page }
  if not @has_frame(frame) { fail :no_such_frame }
  if @mapping(page) is some(mapping) and mapping.frame != frame { fail :already_mapped }
  if @transfers.hold(frame) != :free { fail :busy }

  @unmap_all(frame)
  @map(page, frame, :read_write)

  // This has to be one write of the whole page. The old owner's dirty lines are then replaced where
  // they are, or purged if they have another color, and never written back.
  @write(page, 0, zeros)
}

pub fn Mapper.protect(edit self, page: Page, permission: Permission) fails Refusal {
  claim succeeds == ((old self).mapping(page) is not none)
  claim succeeds or fails :not_mapped
  claim if fails { identical(self, old self) }
  claim terminates
  claim never panics
  claim never allocates
  claim @has_same_memory(old self) and identical(@eager, old @eager)
  claim @faults_since(old self) == 0 and @has_kept_access(old self, apart_from: page)
  claim @access(page) == match (old self).access(page) {
    :writable if permission == :read_only => :readable
    else => (old self).access(page)
  }

  claim if (old self).mapping(page) is some(before) {
    @has_remapped(old self, page, Mapping { ..before, permission })
  }

  mapping = @mapping(page) else fail :not_mapped

  if permission == :read_only and @machine.entry(page).access == :writable {
    @machine.set_entry(page, Entry { frame: mapping.frame, access: :readable })
  }

  @permissions[Int(page)] = permission
}

// Has the processor fill `out` from a page, starting at `offset`.
pub fn Mapper.read(edit self, page: Page, offset: Int, edit out: [u8]) fails Refusal {
  spec reason = (old self).reason_not_to_access(page, :read, offset, out.size)

  claim succeeds == (reason is none)
  claim if fails refusal { reason == refusal }
  claim if fails or out.size == 0 { identical(self, old self) and out == old out }
  claim terminates
  claim never panics except [increment]
  claim never allocates
  claim @has_same_mappings(old self)
  claim @has_kept_access(old self, apart_from: page)
  claim if succeeds and out.size > 0 {
    @faults_since(old self) == one_if((old self).access(page) == :closed)
      and @access(page) == match (old self).access(page) {
        :closed => @fullest_access(page)
        else => (old self).access(page)
      }
  }

  claim if @faults_since(old self) == 0 or (old self).is_current(page) {
    @has_cleaned_nothing(old self)
  }

  claim if (succeeds and out.size > 0) or (old self).is_current(page) { @is_current(page) }
  claim if succeeds and (old self).is_coherent() and @mapping(page) is some(target) {
    @holds(target.frame, offset, out) and @has_same_bytes(old self)
  }

  claim if succeeds and out.size > 0 and @mapping(page) is some(target) {
    @has_prepared(old self, target.frame, :processor(@color_of(page)), :read)
      and @has_metered(old self, target.frame, page)
  }

  mapping = @mapping(page) else fail :not_mapped
  if not fits_in_page(offset, out.size) { fail :outside_page }
  if @transfers.hold(mapping.frame) is :held(:inbound, _) { fail :busy }
  if out.is_empty() { return }

  @eager.record_access(mapping.frame, page)
  if @load(page, offset, edit out) == :done { return }
  @handle_fault(page, mapping, :read)

  // The fault has changed no byte, so the second try reads what the first should have.
  prove if (old self).is_coherent() { @is_coherent() and @has_same_bytes(old self) }
  if @load(page, offset, edit out) == :fault { never }
}

// Has the processor write `bytes` to a page, starting at `offset`.
pub fn Mapper.write(edit self, page: Page, offset: Int, bytes: [u8]) fails Refusal {
  spec reason = (old self).reason_not_to_access(page, :write, offset, bytes.size)

  claim succeeds == (reason is none)
  claim if fails refusal { reason == refusal }
  claim if fails or bytes.size == 0 { identical(self, old self) }
  claim terminates
  claim never panics except [increment]
  claim never allocates
  claim @has_same_mappings(old self)
  claim @has_kept_access(old self, apart_from: page)
  claim if succeeds and bytes.size > 0 {
    @faults_since(old self) == one_if((old self).access(page) != :writable)
      and @access(page) == :writable
  }

  claim if bytes.size == page_size and @mapping(page) is some(target) {
    @has_written_nothing_back(old self, target.frame)
  }

  claim if @faults_since(old self) == 0 or (old self).is_current(page) {
    @has_cleaned_nothing(old self)
  }

  claim if (succeeds and bytes.size > 0) or (old self).is_current(page) { @is_current(page) }
  claim if succeeds and (old self).is_coherent() and @mapping(page) is some(target) {
    @has_written(old self, target.frame, offset, bytes)
  }

  claim if succeeds and bytes.size > 0 and @mapping(page) is some(target) {
    @has_prepared(old self, target.frame, :processor(@color_of(page)), write_action(bytes.size))
      and @has_metered(old self, target.frame, page)
  }

  mapping = @mapping(page) else fail :not_mapped
  if mapping.permission == :read_only { fail :not_writable }
  if not fits_in_page(offset, bytes.size) { fail :outside_page }
  if @transfers.hold(mapping.frame) != :free { fail :busy }
  if bytes.is_empty() { return }

  @eager.record_access(mapping.frame, page)
  if @store(page, offset, bytes) == :done { return }
  prove @has_same_memory(old self) and (@is_coherent() or not (old self).is_coherent())
  @handle_fault(page, mapping, write_action(bytes.size))

  // Any outdated line that the fault has left in the way is one that this write replaces.
  prove if (old self).is_coherent() { @is_ready(mapping.frame, write_action(bytes.size)) }
  if @store(page, offset, bytes) == :fault { never }
}

// Has a device fill `out` from a frame, starting at `offset`. The frame needn't be mapped.
pub fn Mapper.device_read(edit self, frame: Frame, offset: Int, edit out: [u8]) fails Refusal {
  spec reason = (old self).reason_not_to_transfer(frame, :outbound, offset, out.size)

  claim succeeds == (reason is none)
  claim if fails refusal { reason == refusal }
  claim if fails or out.size == 0 { identical(self, old self) and out == old out }
  claim terminates
  claim never panics except [increment]
  claim never allocates
  claim @has_same_mappings(old self)
  claim @faults_since(old self) == 0 and @has_kept_access(old self, apart_from: none)
  claim if succeeds and (old self).is_coherent() {
    @holds(frame, offset, out) and @has_same_bytes(old self)
  }

  claim if succeeds and out.size > 0 {
    @has_prepared(old self, frame, :device, :read)
      and @has_metered(old self, frame, none)
      and @is_in_memory(frame)
  }

  if not @has_frame(frame) { fail :no_such_frame }
  if not fits_in_page(offset, out.size) { fail :outside_page }
  if @transfers.conflicts(frame, :outbound, offset, offset + out.size) { fail :busy }
  if out.is_empty() { return }

  @eager.record_transfer(frame)
  @prepare(frame, :device, :read)
  @machine.device_read(frame, offset, edit out)
}

// Has a device write `bytes` to a frame, starting at `offset`, whatever its aliases' permissions.
pub fn Mapper.device_write(edit self, frame: Frame, offset: Int, bytes: [u8]) fails Refusal {
  spec reason = (old self).reason_not_to_transfer(frame, :inbound, offset, bytes.size)

  claim succeeds == (reason is none)
  claim if fails refusal { reason == refusal }
  claim if fails or bytes.size == 0 { identical(self, old self) }
  claim terminates
  claim never panics except [increment]
  claim never allocates
  claim @has_same_mappings(old self)
  claim @faults_since(old self) == 0 and @has_kept_access(old self, apart_from: none)
  claim if succeeds and (old self).is_coherent() { @has_written(old self, frame, offset, bytes) }
  claim if succeeds and bytes.size > 0 {
    @has_prepared(old self, frame, :device, write_action(bytes.size))
      and @has_metered(old self, frame, none)
      and @is_in_memory(frame)
  }

  if not @has_frame(frame) { fail :no_such_frame }
  if not fits_in_page(offset, bytes.size) { fail :outside_page }
  if @transfers.conflicts(frame, :inbound, offset, offset + bytes.size) { fail :busy }
  if bytes.is_empty() { return }

  @eager.record_transfer(frame)
  @prepare(frame, :device, write_action(bytes.size))
  @machine.device_write(frame, offset, bytes)
}

fn Mapper.has_page(self, page: Page) -> Bool { Int(page) < @permissions.size }
fn Mapper.has_frame(self, frame: Frame) -> Bool { Int(frame) < @states.size }

fn write_action(size: Size) -> Action {
  claim result != :read and (result == :overwrite) == (size == page_size)

  if size == page_size { :overwrite } else { :write }
}

// One try at a read. It's right whenever the machine lets it through.
fn Mapper.load(edit self, page: Page, offset: Int, edit out: [u8]) -> Outcome {
  require @has_page(page), fits_in_page(offset, out.size)
  claim @has_same_mappings(old self)
  claim @has_cleaned_nothing(old self)
  claim (result == :fault) == ((old self).access(page) == :closed)
  claim if result == :fault { identical(self, old self) }
  claim if result == :done and (old self).is_coherent() and @mapping(page) is some(target) {
    @is_coherent() and @holds(target.frame, offset, out) and @has_same_bytes(old self)
  }

  proof open_alias_is_right(self, page)
  outcome = @machine.load(page, offset, edit out)
  proof access_keeps_bytes(old self, self, page, offset, [])
  outcome
}

// One try at a write.
fn Mapper.store(edit self, page: Page, offset: Int, bytes: [u8]) -> Outcome {
  require @has_page(page), fits_in_page(offset, bytes.size)
  claim @has_same_mappings(old self)
  claim @has_cleaned_nothing(old self)
  claim if @mapping(page) is some(target) { @has_written_nothing_back(old self, target.frame) }
  claim (result == :done) == ((old self).access(page) == :writable)
  claim if result == :fault { identical(self, old self) }
  claim if result == :done
      and @mapping(page) is some(target)
      and (old self).is_ready(target.frame, write_action(bytes.size)) {
    @is_coherent() and @has_written(old self, target.frame, offset, bytes)
  }

  outcome = @machine.store(page, offset, bytes)
  proof access_keeps_bytes(old self, self, page, offset, bytes)
  outcome
}

fn Mapper.handle_fault(edit self, page: Page, mapping: Mapping, action: Action) {
  proved require @mapping(page) == mapping
  proved require action == :read or mapping.permission == :read_write
  proved require not @is_busy_for_processor(mapping.frame, action)
  claim @has_same_mappings(old self)
  claim @has_kept_access(old self, apart_from: page)
  claim @faults_since(old self) == 1
  claim @has_prepared(old self, mapping.frame, :processor(@color_of(page)), action)
  claim if (old self).is_current(page) { @has_cleaned_nothing(old self) }
  claim if action == :overwrite { @has_written_nothing_back(old self, mapping.frame) }
  claim if (old self).is_coherent() {
    @is_ready(mapping.frame, action) and @has_kept_bytes(old self, mapping.frame, action)
  }

  claim if action == :read { @access(page) != :closed } else { @access(page) == :writable }
  claim @access(page) == @fullest_access(page)

  increment(edit @faults)
  Mapping { frame, permission } = mapping
  color = @machine.color_of(page)
  @prepare(frame, :processor(color), action)

  // A reader of a color that's dirty already gets to write too, which saves it a second fault.
  may_write = permission == :read_write and @states[Int(frame)].status(color) == :dirty
  if @machine.entry(page).access == :closed { @open.add(frame, page) }
  @machine.set_entry(page, Entry { frame, access: if may_write { :writable } else { :readable } })
}

// Makes it safe for an agent to use a frame. Nothing else cleans the cache.
fn Mapper.prepare(edit self, frame: Frame, agent: Agent, action: Action) {
  require @has_frame(frame)
  proved require if agent is :processor(color) { color < @machine.geometry.colors }
  proved require agent == :device or not @is_busy_for_processor(frame, action)
  claim @has_same_mappings(old self)
  claim @has_kept_access(old self, apart_from: none)
  claim if agent is :processor(color) and (old self).status_of(frame, color) is :clean | :dirty {
    @has_cleaned_nothing(old self)
  }

  claim if action == :overwrite { @has_written_nothing_back(old self, frame) }
  claim if (old self).is_coherent() {
    @is_ready(frame, action) and @has_kept_bytes(old self, frame, action)
  }

  claim @has_prepared(old self, frame, agent, action)

  var state = @states[Int(frame)]
  plan = state.prepare(agent, action)
  if plan.withdraws { @close_conflicting_aliases(frame, state) }
  @clean(frame, plan)
  proof plan_is_enough(old self, self, frame, agent, action, plan)
  @states[Int(frame)] = state
  proof cleaning_keeps_bytes(old self, self, frame, agent, action)
}

fn Mapper.clean(edit self, frame: Frame, plan: Plan) {
  require @has_frame(frame)
  proved require every color: Color { color < @machine.geometry.colors or not plan.cleans(color) }
  claim @has_same_mappings(old self)
  claim @counts().flushes
    == (old self).counts().flushes + one_if(plan.dirty_lines is some(:flush(_)))
  claim @counts().purges
    == (old self).counts().purges
      + one_if(plan.dirty_lines is some(:purge(_)))
      + one_if(plan.stale_color is not none)
  claim every page: Page { @access(page) == (old self).access(page) }
  claim follows_plan(old @machine.memory, @machine.memory, frame, plan)

  match plan.dirty_lines {
    some(:flush(color)) => @machine.flush(frame, color)
    some(:purge(color)) => @machine.purge(frame, color)
    none => {}
  }

  if plan.stale_color is some(color) { @machine.purge(frame, color) }
}

// This visits every open alias of the frame, however few it closes.
fn Mapper.close_conflicting_aliases(edit self, frame: Frame, state: FrameState) {
  require @has_frame(frame)
  claim @has_same_mappings(old self)
  claim @has_same_memory(old self)
  claim every page: Page {
    if @open.frame_of(page) == frame { state.is_current(@machine.color_of(page)) }
  }

  claim every page: Page {
    if @mapping(page)?.frame != frame or state.is_current(@machine.color_of(page)) {
      @access(page) == (old self).access(page)
    }
  }

  var cursor = @open.first(frame)
  while cursor is some(page) {
    decreases @open.steps_left(cursor)
    invariant if cursor is some(next) { @open.frame_of(next) == frame }
    invariant every other: Page {
      if @open.frame_of(other) == frame {
        @open.reaches(cursor, other) or state.is_current(@machine.color_of(other))
      }
    }

    cursor = @open.next(page)
    if not state.is_current(@machine.color_of(page)) { @close(page) }
  }
}

// Withdraws a page's access, so that its next use faults.
fn Mapper.close(edit self, page: Page) {
  require @has_page(page)
  claim @has_same_mappings(old self)
  claim @has_same_memory(old self)
  claim every other: Page {
    @access(other) == if other == page { :closed } else { (old self).access(other) }
  }

  claim every other: Page { @open.rank(other) == (old @open).rank(other) }

  Entry { frame, access } = @machine.entry(page)
  if access == :closed { return }
  @open.remove(frame, page)
  @machine.set_entry(page, Entry { frame, access: :closed })
}
