# Notes

## Open questions
- **What are flushes saved against?** SPEC.md names no baseline. Here it's an eager layer that lets
  one alias of a frame use the cache at a time. It flushes that alias when another alias or a device
  touches the frame, and when the alias is unmapped.
- **Does "a few bits per page" cover the list of a frame's aliases?** It's read here as the cache
  state alone: two bits for each color, in two bytes a frame. Withdrawing access without searching
  the page table also takes a reverse map. README.md gives all the sizes.
- **Can a device transfer overlap the processor's work?** Here it can't. The machine has one
  processor, and a transfer is over when its call returns.
- **Does a reused frame have to be wiped in physical memory at once?** Here it doesn't, since that
  would cost a flush. No call can see the old bytes, because a Mapper's machine is private.
- **When is a frame "reused"?** Here it changes owners by `reuse`, or by `unmap_all` and a device's
  write of the whole frame. Unmapping alone keeps its bytes for the next alias, so its dirty lines
  may still be written back, though never over a later write. Dropping them at the last unmapping
  would lose the data of a kernel that moves a mapping, or unmaps a frame before saving it.
- **Is a cleaning "required" if the color's lines have all been evicted?** Here it's still made and
  counted, since the state says only what a color may hold. Knowing more would take a report of each
  eviction from the machine, and state for each line.

## Rules that must always hold
1. A read through any alias, or by a device, sees the latest write.
2. Aliases that land on the same cache positions never cause a flush between them.
3. A reused frame is never overwritten by its previous owner's dirty lines, and neither owner can
   see the other's bytes.
4. Lines are cleaned only when a fault or a device transfer requires it.
5. An access that its mapping permits always succeeds. Any other is refused, and changes nothing.
6. The count of flushes saved is exact, and never negative.
7. The cache state is two bytes a frame.

## Other rules
- A read or a write of no bytes is checked like any other, but it doesn't fault or clean anything.
- A device can use any frame, mapped or not, whatever the permissions of its aliases.
- A flush that's been put off counts as saved until it's made, so the count of savings can go down.
- A page that the machine doesn't have is `no_such_page` to `map` and `reuse`, and `not_mapped` to
  the calls that need a mapping.
- A refused access isn't counted as a fault.
- `reuse` counts as one fault, since it writes its zeros through the new alias.
- `Mapper.new` allocates all of the machine's memory, so a geometry that doesn't fit is a panic.
- `status` says that a color the machine doesn't have is empty.
