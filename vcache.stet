// A mapping layer that keeps a virtually indexed cache correct when a frame has several addresses.
//
// Mapping and unmapping never touch the cache. A new alias starts out closed, so its first use
// faults. The fault closes the aliases that conflict with it, cleans only the lines that are in its
// way, and then opens it.

pub module

must only panic explicitly

// The calls that change a Mapper or ask about a transfer, and the faults that they cause.
part calls/mappings, calls/accesses, calls/instant_transfers, calls/long_transfers, faults

// The terms that claims are written in, which are never compiled, and the proofs' lemmas.
part terms/bytes, terms/costs, terms/invariants, terms/mappings, terms/refusals, terms/transfers
part proofs/coherence

import ./frame_state { Action, Agent, FrameState, Plan }
import ./internal/alias_lists { AliasLists }
import ./internal/eager_meter { EagerMeter }
import ./internal/transfer_table { Progress, TransferTable }
import ./internal/units { fits_in_page, increment, one_if }
import ./machine { Copies, Entry, Memory, Outcome }

pub const page_size = units.page_size
pub const max_transfers = transfer_table.max_transfers
const zeros = [u8(0); page_size]

pub type Page = units.Page
pub type Frame = units.Frame
pub type Color = units.Color
pub type Offset = units.Offset
pub type Status = frame_state.Status
pub type Geometry = machine.Geometry
pub type Access = machine.Access
pub type Machine = machine.Machine
pub type Transfer = transfer_table.Transfer
pub type Direction = transfer_table.Direction
pub type Hold = transfer_table.Hold

// What the kernel lets a page do. The page table may allow less, until the page next faults.
pub type Permission = read_only | read_write

pub data Mapping { frame: Frame, permission: Permission }

// A call that's refused has changed nothing.
pub type Refusal =
  | no_such_page
  | no_such_frame
  | already_mapped
  | not_mapped
  | not_writable
  | outside_page
  | no_bytes
  | busy
  | too_many_transfers
  | no_such_transfer
  | wrong_direction
  | past_end
  | unfinished

Refusal is Shown {
  fn text(self) -> Text {
    match self {
      :no_such_page => "the machine has no such page"
      :no_such_frame => "the machine has no such frame"
      :already_mapped => "the page is already mapped"
      :not_mapped => "the page isn't mapped"
      :not_writable => "the page is mapped read-only"
      :outside_page => "the bytes aren't all inside the page"
      :no_bytes => "a transfer can't be begun with no bytes"
      :busy => "an unfinished transfer holds the frame"
      :too_many_transfers => "{max_transfers} transfers are already unfinished"
      :no_such_transfer => "no unfinished transfer has this handle"
      :wrong_direction => "the transfer goes in the other direction"
      :past_end => "the transfer doesn't have that many bytes left"
      :unfinished => "the transfer still has bytes to move"
    }
  }
}

// What the layer has done since it was made. A flush or a purge is of one frame at one color.
pub data Counts {
  faults: Size,
  flushes: Size,
  purges: Size,
  // What the same calls would have cost a layer that lets one alias use the cache at a time.
  eager_flushes: Size,
}

// A purge visits as many lines as a flush, so it isn't counted as a saving.
pub fn Counts.flushes_saved(self) -> Int { @eager_flushes - @flushes - @purges }

pub type Mapper {
  // This has to stay private. Its memory lags behind the cache, and can hold an old owner's bytes.
  machine: Machine,
  states: List<FrameState>,
  permissions: List<Permission?>,  // A page that isn't mapped has none.
  aliases: AliasLists,
  // The aliases that have access. A fault looks only at these, however many others there are.
  open: AliasLists,
  transfers: TransferTable,
  eager: EagerMeter,
  faults: Size = 0,
}
  claim @permissions.size == @machine.geometry.pages and @states.size == @machine.geometry.frames
  claim @aliases.has_size(@permissions.size, @states.size)
  claim @open.has_size(@permissions.size, @states.size)
  claim @eager.cached_aliases.size == @states.size
  claim @transfers.has_size(@states.size)
  claim every frame: Frame, color: Color {
    color < @machine.geometry.colors or @status_of(frame, color) == :empty
  }
  claim every page: Page { @is_listed_rightly(page) }
  claim every page: Page { @has_safe_access(page) }
  claim every frame: Frame, color: Color, at: Offset { @is_tracked(frame, color, at) }
  claim every frame: Frame {
    if @eager_alias(frame) is some(page) { @mapping(page)?.frame == frame }
  }
  claim every frame: Frame, color: Color { @suits_hold(frame, color) }
  claim every pub method except [
    begin_transfer,
    move_out,
    move_in,
    finish_transfer,
    stop_transfer,
    stop_all,
  ] { @has_same_transfer_table(old self) }
  // This one lapses between the fault for an overwrite and the overwrite itself.
  claim every pub method {
    if (old self).is_coherent() { @is_coherent() }
  }

// Returns the layer on a new machine, whose memory is all zeros and whose pages aren't mapped.
pub fn Mapper.new(geometry: Geometry) -> Mapper {
  claim result.geometry() == geometry
  claim every page: Page { result.mapping(page) is none }
  claim every frame: Frame, at: Offset { result.byte_at(frame, at) == 0 }
  claim result.is_coherent()
  claim every frame: Frame, color: Color { result.status_of(frame, color) == :empty }
  claim every frame: Frame { result.eager_alias(frame) is none }
  claim result.counts() == Counts { faults: 0, flushes: 0, purges: 0, eager_flushes: 0 }
  claim every frame: Frame { not result.is_held(frame) }
  claim result.unfinished() == 0 and every transfer: Transfer { result.progress(transfer) is none }

  Mapper {
    machine: Machine.new(geometry),
    states: List.filled(geometry.frames, FrameState.new()),
    permissions: List.filled(geometry.pages, none),
    aliases: AliasLists.new(geometry.pages, geometry.frames),
    open: AliasLists.new(geometry.pages, geometry.frames),
    transfers: TransferTable.new(geometry.frames),
    eager: EagerMeter.new(geometry.frames),
  }
}

pub fn Mapper.geometry(self) -> Geometry { @machine.geometry }

// Pages of the same color land on the same cache positions.
pub fn Mapper.color_of(self, page: Page) -> Color {
  claim result == Int(page) % @geometry().colors

  @machine.color_of(page)
}

// Says what the page table lets a page do at the moment, without a fault.
pub fn Mapper.access(self, page: Page) -> Access {
  if @has_page(page) { @machine.entry(page).access } else { :closed }
}

pub fn Mapper.mapping(self, page: Page) -> Mapping? {
  if not @has_page(page) { return none }
  Mapping { frame: @machine.entry(page).frame, permission: try @permissions[Int(page)] }
}

// Says what one color of the cache may hold of a frame. A new alias costs no flush at a color
// that's clean or dirty, so a kernel that's free to choose an address should choose one of those.
//
// The color has to be from 0 to 7, and one of those is empty if the machine doesn't have it. Any
// other number is a panic, so check one that may be out of range with `Color.of`.
pub fn Mapper.status(self, frame: Frame, color: Color) -> Status fails Refusal {
  claim succeeds == (Int(frame) < @geometry().frames)
  claim succeeds or fails :no_such_frame
  claim if succeeds { result == @status_of(frame, color) }

  if not @has_frame(frame) { fail :no_such_frame }
  @states[Int(frame)].status(color)
}

pub fn Mapper.counts(self) -> Counts {
  Counts {
    faults: @faults,
    flushes: @machine.memory.flushes,
    purges: @machine.memory.purges,
    eager_flushes: @eager.flushes,
  }
}

fn Mapper.has_page(self, page: Page) -> Bool { Int(page) < @permissions.size }
fn Mapper.has_frame(self, frame: Frame) -> Bool { Int(frame) < @states.size }
