# vcache

Some small processors index their caches by virtual address. If one physical page has two addresses,
the cache can then have two copies of its bytes, and a read can miss the latest write. This package
is a mapping layer that prevents that, for kernel authors, and it comes with the invented machine
that it runs on. It puts off work on the cache until that's needed, and counts how much this saves.

## The machine and its words
The machine has one processor and one address space. Its pages have 4,096 bytes, and its cache lines
have 32. The cache is direct-mapped, write-back and physically tagged, and devices bypass it.

- A *frame* is a physical page, and its *aliases* are the virtual pages that are mapped to it.
- The cache is the size of 1, 2, 4 or 8 pages, and each page-sized part is a *color*. The low bits
  of a page's number choose its color. Aliases are *aligned* if they have the same one, and then
  they share their lines.
- A line is *dirty* if it has a write that memory doesn't have yet. A *flush* removes a frame's
  lines from one color and writes the dirty ones back, and a *purge* only removes them. To *clean*
  is to do either.
- An access *faults* if the page table doesn't allow it at the moment. The layer then cleans what's
  in the way and tries again, so a caller only sees a fault in the counts. An alias is *open* from
  its own fault until the layer takes its access away, and otherwise it's *closed*.
- A *transfer* is a device's read or write of a range inside one frame. An *instant transfer* takes
  one call. A *long transfer* moves its bytes in pieces, while other calls go on.

## A first program
In your own project, run `stet add PATH/TO/THIS/FOLDER kernel/vcache`. Save this as src/main.stet,
and run it with `stet run src/main.stet`. A `Mapper` is the layer, together with its machine.

```stet
import kernel/vcache { Frame, Geometry, Mapper, Page }

fn main() {
  var mapper = Mapper.new(Geometry { pages: 64, frames: 8, colors: 4 })
  for page in [Page(0), Page(4), Page(1)] { mapper.map(page, Frame(3), :read_write) }

  var word = [u8(0); 5]
  mapper.write(Page(0), 0, "hello")
  mapper.read(Page(4), 0, edit word)  // It has page 0's color, so there's no flush.
  mapper.read(Page(1), 0, edit word)  // It has another, so the dirty lines are flushed first.

  counts = mapper.counts()  // This prints "hello: 1 made, 1 saved".
  Console.print("{word.utf8_lossy()}: {counts.flushes} made, {counts.flushes_saved()} saved")
}
```

Savings are counted against an *eager layer*, which lets one alias of a frame use the cache at a
time, and a purge is charged as a flush. Here the eager layer would have flushed before both reads.

In this folder, `stet run examples/readme.stet` runs the same program, and `stet run demo/main.stet`
gives a longer tour.

## The calls
| A Mapper's call | What it does |
|-|-|
| `map`, `protect`, `unmap`, `unmap_all` | Change mappings, without touching the cache or a frame's bytes. |
| `reuse` | Takes a frame from its old aliases, and maps it for a new owner, full of zeros. |
| `read`, `write` | Have the processor access a range inside one page, and handle its fault. |
| `device_read`, `device_write` | Make an instant transfer. |
| `begin_transfer`, `move_out`, `move_in`, `finish_transfer` | Make a long transfer. |
| `stop_transfer` | Ends a long transfer where it stands, and returns how many bytes it had moved. |
| `stop_all` | Stops all of a frame's long transfers, and returns how many it stopped. |
| `bytes_left`, `hold` | Say what a long transfer has yet to move, and whether a frame is `:free` or `:held(direction, count)`. |
| `mapping`, `status` | Say what a page is mapped to, and what a color may have of a frame. |
| `geometry`, `color_of`, `access` | Give the machine's sizes, a page's color, and what a page can do without a fault. |
| `counts` | Gives the faults, flushes and purges so far, and `flushes_saved()`. |

A call with a bad page, frame, range, permission or handle fails with a `Refusal`.

### Changing owners
A frame changes owners only by `reuse`, or by `unmap_all` and then an instant write of the whole
frame. A long transfer never changes its owner, so reuse the frame first.

### Long transfers
`begin_transfer` does all of a long transfer's cleaning, and returns its handle. The device then
writes the frame by `move_in` if the transfer is `:inbound`, or reads it by `move_out` if it's
`:outbound`. The transfer *ends* when it's finished or stopped, and until then it's *unfinished*.

```stet
// Gives a frame to a new owner at `page`, and loads two sectors into it from a disk.
pub fn load_sectors(edit mapper: Mapper, page: Page, frame: Frame, first: [u8], second: [u8]) {
  mapper.reuse(page, frame)  // This hides the old owner's bytes, even if the disk fails.
  transfer = mapper.begin_transfer(frame, 0, 1024, :inbound)  // It takes an offset and a length.
  {
    mapper.move_in(transfer, first)
    mapper.move_in(transfer, second)  // Any other calls can come between the pieces.
    mapper.finish_transfer(transfer)
  } catch refusal {
    _ = mapper.stop_transfer(transfer)  // Without this, the frame would stay busy.
    fail refusal
  }
}
```

An unfinished transfer *holds* its whole frame, and calls that conflict with it are refused as
`busy`. In this table, a transfer can be instant or long.

| Held | Busy | Still allowed |
|-|-|-|
| outbound | `write`, inbound transfers, `reuse` | `read`, outbound transfers |
| inbound | `read`, `write`, outbound transfers, `reuse`, inbound transfers that overlap the range of an unfinished one | other inbound transfers |

Mappings can always be changed, and that never ends a hold.

`finish_transfer` refuses a transfer that has bytes left. For a short packet or a device that has
failed, use `stop_transfer`. The bytes that have moved stay, and the rest of the range is as it was.
A refused move or finish doesn't end its transfer, so stop that before you pass the refusal on.

```stet
// Receives a packet for the frame's present owner, and returns its length.
pub fn receive_packet(edit mapper: Mapper, frame: Frame, packet: [u8]) -> Size {
  transfer = mapper.begin_transfer(frame, 0, 1536, :inbound)
  mapper.move_in(transfer, packet) catch refusal {
    _ = mapper.stop_transfer(transfer)
    fail refusal
  }

  mapper.stop_transfer(transfer)
}
```

If a driver dies and its handles are lost, `stop_all(frame)` frees the frame. It stops each of that
frame's transfers, in either direction and whoever began it. On a free frame it returns 0.

| Call | Its refusals, in order |
|-|-|
| `begin_transfer` | `no_such_frame`, `outside_page`, `no_bytes`, `busy`, `too_many_transfers` |
| `move_out`, `move_in` | `no_such_transfer`, `wrong_direction`, `past_end` |
| `finish_transfer` | `no_such_transfer`, `unfinished` |
| `stop_transfer` | `no_such_transfer` |
| `stop_all` | `no_such_frame` |

### Limits
- A Mapper can have `max_transfers` unfinished transfers, which is 256.
- A handle is only for the Mapper that it came from.
- `status` takes a color from 0 to 7, and says that one of those is empty if the machine doesn't
  have it. Any other number is a panic, so check one that may be out of range with
  `Color.of(number)`.
- It's a panic to make a `Geometry` that doesn't have 1, 2, 4 or 8 colors.

### Without a Mapper
`kernel/vcache/machine` is the bare machine, hazards and all. It panics on a bad page, frame, color
or range. `kernel/vcache/frame_state` is the policy alone, for a kernel that has its own page
tables. It returns a *plan* of what to do before each use of a frame.

A Mapper keeps its own machine private, so nothing can go round the layer. That matters because
memory lags behind the cache: after `reuse`, it has the old owner's bytes until the zeros are
written back.

## How it works
Each frame has a *status* of two bits at each color.

| Status | The color may have | Its aliases may | Before it's used | When another color or a device uses the frame |
|-|-|-|-|-|
| empty | none of the frame | only fault | | |
| clean | lines that agree with memory | read | | A write makes it stale. |
| dirty | lines newer than memory | read and write | | It's flushed, and becomes empty. |
| stale | outdated lines | only fault | It's purged. | |

A write of a whole page needs none of the old bytes, so it purges another color's dirty lines and
writes over its own stale ones. That's how `reuse` gets rid of the old owner's lines. But a long
transfer may be stopped short, so it flushes dirty lines even if its range is the whole frame.

The cache state is 2 bytes a frame. The reverse map, which finds the aliases to withdraw, adds 8
bytes a frame and 16 a virtual page, beside 2 for that page's permission. The count of savings adds
4 a frame. Holds add 2 a frame, and a table of 12 KB on a machine of any size.

### How long calls take
With a million aliases of one frame, test/large_machine.stet has timed an access at about 6 ns, a
fault at 12 ns, and a write and an unaligned read, with their cleaning, at 100 ns.

**A fault's worst time depends on how many of its frame's aliases are open, at every color.** A
fault that makes any color stale or empty visits all of the frame's open aliases, even if it closes
only one of them, or none. Any other fault visits none. Either kind cleans at most two colors, of
128 lines each.

| Open aliases | The order in which their pages were opened | A write that closes one alias |
|-|-|-|
| a thousand | by number | 3 µs |
| a million | by number | 2 to 3 ms |
| a million | at random, so that visits miss the real processor's cache | 140 to 180 ms |

So to bound your worst fault, multiply the most aliases that one frame can have open by the time for
a visit in random order, which was up to 180 ns here. All of a frame's aliases can be open at once.

An instant transfer, or the beginning of a long one, visits aliases in the same way. Beginning also
searches the table's 256 places. Beginning, moving and finishing a small one took 15 ns alone, and
350 ns beside 255 others of its frame. Stopping takes about as long as finishing. `stop_all` visits
no alias, and its search of the 256 places took 200 ns.

## What's proved
These hold on the invented machine, for every geometry and every sequence of a Mapper's calls. Those
that take several calls are stated in proved.stet, and in its parts in proofs/.

**Bytes**
- A read through any alias, or by a device, sees the latest write.
- After `reuse`, the frame reads as zeros, and has just the one alias. `reuse` writes none of the
  old owner's dirty bytes to memory, and leaves none in the cache.
- After an instant transfer of at least one byte, physical memory has the latest bytes of that whole
  frame.

**Costs.** Here, beginning an inbound long transfer counts as a device's write, even if the transfer
is stopped before it moves a byte.
- Aligned aliases never cause a flush or a purge between them, whatever else reads their frame or
  uses other frames. After a device or another color writes to it, only their first use may clean.
- Each read, write, transfer and `reuse` makes exactly the flushes and purges that are described
  under "How it works", and leaves exactly those statuses. So a device's read of a clean frame
  cleans nothing.
- `map`, `unmap`, `protect` and `unmap_all` clean nothing.
- A read or a write faults once if its page lacks the access, and otherwise not at all. It cleans
  nothing unless it faults.
- `status` gives the status that the layer acts on. A read or a write cleans nothing at a color that
  it calls clean or dirty, even through a new alias.
- An alias is closed only when it's unmapped, or its color becomes stale or empty. So one that has
  read a clean frame can read it again with no fault, until it's unmapped or the frame is written.
- A read never takes access from its own page. If it faults at a dirty color, the page can then
  write with no second fault, provided that its mapping permits writing.
- Each call adds to the counts exactly its own faults, flushes and purges, and the flush that the
  eager layer would have made, if any. The count of flushes saved is never negative.

**Long transfers**
- An outbound transfer delivers exactly the bytes that its range had when it began, whatever calls
  come between its pieces. It delivers all of them, unless it's stopped.
- When an inbound transfer ends, the part that it has moved has exactly what its device wrote. It
  has changed no other byte, and no call has read the frame meanwhile.
- Stopping returns exactly the number of bytes that the transfer moved. It gives up that transfer's
  hold, its range and its place among the 256, and leaves every other transfer as it was.
- `stop_all` leaves any frame free, and returns exactly how many transfers held it. It gives up
  their places, and leaves other frames' transfers as they were. It changes no byte, mapping,
  status, access or count, and on a free frame it changes nothing.
- Once a transfer has ended, its handle is never good again on that Mapper, whichever call ended it.
- A frame is held exactly while it has an unfinished transfer, and `hold` counts those. A held frame
  is never reused, and none of its pages reports access that the hold would refuse.
- Beginning a transfer changes statuses, access and counts exactly as an instant one of less than a
  whole frame would. Moving, finishing and stopping change none of them.

**The examples above**
- `load_sectors` and `receive_packet` leave no transfer of their own unfinished, and disturb no
  other, whatever bytes they're given and whichever call is refused.
- Once its transfer has begun, `receive_packet` returns the length of a packet that fits, and fails
  with `past_end` for any other.
- Unless it's refused before it changes anything, `load_sectors` leaves its frame with just the new
  owner's alias, and with nothing but the disk's bytes and zeros.

**Refusals and limits**
- A read or a write inside a page succeeds exactly when its mapping permits it and it isn't busy.
- A refused call, or an access of no bytes, leaves the Mapper and the caller's buffer as they were.
- A refusal names what's wrong with the call: its page or frame first, then the page's mapping, then
  its range, and then a hold. The two tables under "Long transfers" are followed exactly.
- No call that changes a Mapper runs forever, or allocates. None panics, unless a count passes 2^56.

### Where the proofs stop
- `reuse` hides an old owner's bytes from every call. Unmapping a frame and mapping it again hides
  nothing, since a Mapper can't tell a new owner from the old one coming back. So it's for the
  kernel to keep the rule under "Changing owners".
- `reuse` doesn't wipe those bytes from physical memory at once. To do that, follow it with a
  device's read of at least one byte, or use `unmap_all` and a `device_write` of the whole frame.
  Either way, stale lines that no call can read may still have them.
- A Mapper can't tell another Mapper's handle from its own. It may accept one, and move or end the
  wrong transfer. An earlier copy of a Mapper counts as another one, if a kernel goes back to it.
- The proofs are about a Mapper, and the bare machine keeps none of these rules. `frame_state` is
  proved to plan just what a use needs. A kernel that uses it alone has to carry out each plan, keep
  its own holds, and ask for `:write`, not `:overwrite`, if a write may be stopped short.
- Whether a cleaning is needed is judged by the statuses, which say what a color *may* have. A color
  is still flushed or purged if other frames have already evicted all of its lines.
- To the proofs, the eager layer is only a rule for counting, which NOTES.md gives.

## What's only tested
- That a kernel which uses `frame_state` alone, and carries out each plan, reads the latest write.
- That an eager layer, when it's run on the bare machine, reads the right bytes and makes just the
  flushes that it's charged for.
- The sizes above, including the two bytes of cache state, as the toolchain reports them.
- That the examples above are word for word those in examples/readme.stet, which the tests run and
  the proofs are about.
- That an importer can't reach a Mapper's machine. The compiler refuses it, and
  test/private_machine.sh checks that it still does.

tests/model.tests also compares generated runs with a plain model. After each call, it checks the
bytes read, the refusal, all four counts, every mapping, status, hold and page's access, what each
transfer has left, and what stopping returns. Nothing checks the timings above, but
test/large_machine.stet fails if its calls on the million aliases take 15 seconds, as they would if
each searched them. Its 18 million finished transfers have the same limit, to catch a search of the
frames or pages, and so do its 17 million stopped ones, and its 3 million calls of `stop_all`.

## Where things are
| To find | Look in |
|-|-|
| The public types, and the calls that ask about mappings and the cache | vcache.stet |
| The other calls, each with its claims | calls/ |
| A fault, from start to end | faults.stet, and frame_state.stet for its plan |
| The bare machine, and the layer's lists and tables | machine.stet and internal/ |
| The terms that claims are written in, by subject | terms/ |
| The laws about several calls, and the lemmas | proved.stet and proofs/ |
| The tests of each rule | vcache.tests and tests/ |
| The rules that a change has to keep | NOTES.md |

To check a change, run `stet prove --thorough`, and then `stet test --thorough --scripts`.
