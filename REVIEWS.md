# Reviews

## 2027-01-08, of 17166b5
**No bug was found.**

### What I tried
All of it was from a separate program that imports the package.
- 20 million random calls against a new model with no cache, on 800 small machines of 1, 2, 4 and 8
  colors. They included a full table of transfers, stops, and old handles. The bytes read, which
  calls were refused, what stopping returned and the eager layer's count all agreed, and the savings
  were never negative.
- The 10 million of those that stop nothing, on the version from before `stop_transfer`. It read the
  same bytes, faulted as often and saved as many flushes. Some of its purges are now flushes, which
  is the open question in NOTES.md.
- Offsets and lengths from the least Int to the greatest, the largest page and frame numbers, and
  machines with no pages or no frames.
- Transfers, stops, faults and changes of permission on a frame with 4,096, 65,536 and a million
  aliases. They took about as long at each size.
- README.md's first example, the demo and test/large_machine.stet.

### For the owner to decide
These gaps are known or deliberate, but could hurt a user. The worst is first. Each starts on a new
machine of 16 pages, 4 frames and 4 colors, with pages 0, 1 and 4 mapped to frame 0.

1. **A disk that fails halfway shows a new owner the old owner's bytes.** Page 0 writes "secret" at
   512. `unmap_all`, begin inbound for 4,096 bytes, and map page 2 for the new owner. Move 512
   bytes, and stop. Page 2 reads "secret" at 512. Finishing that transfer is one of the ways that
   NOTES.md gives for a frame to change owners, and only stop's count tells the kernel that it
   hasn't. With `reuse` in place of `unmap_all`, page 2 reads zeros. Should kernels be told to use
   `reuse` before any transfer that may be stopped?
2. **Another Mapper's handle is accepted, and acts on the wrong transfer.** On two new Mappers,
   begin A inbound on frame 1 of the first, and B inbound on frame 0 of the second, each of 8 bytes.
   On the second, move "oops" by A, and stop A. Both succeed, page 0 reads "oops", and B is then no
   such transfer. The owner has settled this, so it's only here for the record.
3. **A kernel that uses `frame_state` alone can lose a write by stopping.** The processor writes
   "hello". Prepare a device's `:overwrite`, carry out the plan, and have the device write just "J".
   The frame reads "J" and zeros. With `:write` it reads "Jello". The comment on `Action` says that
   an overwrite has to finish, but README.md didn't.
4. **A color of 8 or more is a panic, and not empty.** NOTES.md says that `status` calls a color the
   machine doesn't have empty. That's so for 4 to 7 here, but 8 isn't a `Color`, so a caller that
   passes it panics. So does one that builds a `Geometry` of 3 or 16 colors.

### What README.md calls proved
One sentence could be read as more than is true: that an alias which has read a clean frame doesn't
fault again "until it's unmapped or the frame is written". Page 0 reads. Begin inbound, 1 byte, and
stop, which returns 0. Nothing has been written, but page 0's next read faults and purges. The
tickets ask for that, and the claims count the beginning as a write, so it's the words that were
loose. The rule about aligned aliases had the same gap.

## 2027-01-08, of f1ef815
**No bug was found.** This review looked where the one above didn't, and left what README.md calls
proved alone, as its issue asked.

### What I tried
All of it was from a new project that got the package by `stet add`, as README.md says to.
- Every sequence of up to six calls, out of 33, against a model with no cache. That's 185 million
  runs, on two frames that evict each other from two colors. The calls included remapping, `reuse`,
  writes of 4,095 and 4,096 bytes, and two transfers that share a line. The bytes, which calls were
  refused and what stopping returned all agreed. In a scratch copy that purges when a whole-frame
  transfer begins, the same search found a wrong read within two calls.
- `frame_state` alone: every use from each of its 7,585 states, against README.md's table.
- The bare machine: 4 million random calls against a model of its cache that works a byte at a time.
  In a release, bad pages, frames, colors and ranges still panic. Only `color_of` takes any page.
- A release of README.md's first example, `stet prove deps`, and a caller's own claim that stopping
  returns its packet's size. The first three checks also pass as JavaScript, with runs of up to
  three calls in the first.
- Going round the layer, by forging a handle, printing or encoding a Mapper, or using its private
  methods and modules. The compiler refuses each.
- A stopped handle after its place has been used 100 million more times, a copy of a Mapper made
  during a transfer, and machines of 10 million pages, 250,000 frames and far too many frames.

### For the owner to decide
None of these breaks a rule, but each could hurt a user. The worst is first. Unless it says
otherwise, each starts on the same new machine as the gaps above.

1. **A lost handle holds its frame for good, and README.md's example for a packet can lose one.**
   Put that example's three lines in a function, and give it a packet of 1,537 bytes. `move_in`
   fails with `past_end`, so the function leaves before it stops the transfer, and the handle goes
   with it. The next packet, of 60 bytes, is busy. So are a read of frame 3 and its `reuse`, even
   after `unmap_all`, and no call gives the handle back or stops a frame's transfers. Should the
   example stop its transfer when a move fails, and should a kernel be able to free such a frame?
2. **Mapping a frame for a new owner shows it the old owner's bytes.** Page 0 writes "secret".
   `unmap_all`, and map page 2. Page 2 reads "secret". README.md says so, and `reuse` prevents it.
3. **Going back to a saved copy of a Mapper makes a stopped handle good again.** Copy the Mapper.
   Begin A inbound on frame 1, and stop it. Put the copy back, and begin B inbound on frame 0, of 8
   bytes. Moving "oops" by A succeeds, and B has 4 left. This is gap 2 above, which the owner has
   settled, but a kernel that rolls back to a checkpoint may not think of it as another Mapper.
4. **Flushes are counted as saved among aliases that only read.** Pages 0 and 1 take turns to read,
   1,000 times in all, and nothing is ever written. The count of flushes saved is 999. That's exact
   for the eager layer in NOTES.md, but overstates the gain over one that lets readers share.
5. **A fault can be slow even if it closes only one alias.** On a machine of 2 million pages and 2
   colors, a million aligned aliases and one unaligned alias read a frame. A write through an
   aligned one closes just the unaligned one, and takes 3 ms, where with a thousand it takes 2 µs.
   README.md ties that cost to the aliases that a fault closes. It's paid once, and a million more
   reads and writes took a quarter of a second at either size.
