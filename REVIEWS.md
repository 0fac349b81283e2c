# Reviews

## 2027-01-08, of 17166b5
**No bug was found.**

### What I tried
All of it was from a separate program that imports the package.
- 20 million random calls against a new model with no cache, on 800 small machines of 1, 2, 4 and 8
  colors. They included a full table of transfers, stops, and old handles. The bytes read, which
  calls were refused, what stopping returned and the eager layer's count all agreed, and the savings
  were never negative.
- The 10 million of those that stop nothing, on the version from before `stop_transfer`. It read the
  same bytes, faulted as often and saved as many flushes. Some of its purges are now flushes, which
  is the open question in NOTES.md.
- Offsets and lengths from the least Int to the greatest, the largest page and frame numbers, and
  machines with no pages or no frames.
- Transfers, stops, faults and changes of permission on a frame with 4,096, 65,536 and a million
  aliases. They took about as long at each size.
- README.md's first example, the demo and test/large_machine.stet.

### For the owner to decide
These gaps are known or deliberate, but could hurt a user. The worst is first. Each starts on a new
machine of 16 pages, 4 frames and 4 colors, with pages 0, 1 and 4 mapped to frame 0.

1. **A disk that fails halfway shows a new owner the old owner's bytes.** Page 0 writes "secret" at
   512. `unmap_all`, begin inbound for 4,096 bytes, and map page 2 for the new owner. Move 512
   bytes, and stop. Page 2 reads "secret" at 512. Finishing that transfer is one of the ways that
   NOTES.md gives for a frame to change owners, and only stop's count tells the kernel that it
   hasn't. With `reuse` in place of `unmap_all`, page 2 reads zeros. Should kernels be told to use
   `reuse` before any transfer that may be stopped?
2. **Another Mapper's handle is accepted, and acts on the wrong transfer.** On two new Mappers,
   begin A inbound on frame 1 of the first, and B inbound on frame 0 of the second, each of 8 bytes.
   On the second, move "oops" by A, and stop A. Both succeed, page 0 reads "oops", and B is then no
   such transfer. The owner has settled this, so it's only here for the record.
3. **A kernel that uses `frame_state` alone can lose a write by stopping.** The processor writes
   "hello". Prepare a device's `:overwrite`, carry out the plan, and have the device write just "J".
   The frame reads "J" and zeros. With `:write` it reads "Jello". The comment on `Action` says that
   an overwrite has to finish, but README.md didn't.
4. **A color of 8 or more is a panic, and not empty.** NOTES.md says that `status` calls a color the
   machine doesn't have empty. That's so for 4 to 7 here, but 8 isn't a `Color`, so a caller that
   passes it panics. So does one that builds a `Geometry` of 3 or 16 colors.

### What README.md calls proved
One sentence could be read as more than is true: that an alias which has read a clean frame doesn't
fault again "until it's unmapped or the frame is written". Page 0 reads. Begin inbound, 1 byte, and
stop, which returns 0. Nothing has been written, but page 0's next read faults and purges. The
tickets ask for that, and the claims count the beginning as a write, so it's the words that were
loose. The rule about aligned aliases had the same gap.
