# Notes

## Open questions
None.

## Rules that must always hold
1. A read through any alias, or by a device, sees the latest write.
2. Lines are cleaned only when a fault, an instant transfer or the beginning of a long transfer
   requires it. Aliases that land on the same cache positions never cause a flush between them.
3. A frame changes owners only by `reuse`, or by `unmap_all` and an instant write of the whole
   frame, and never by a long transfer. A reused frame is never overwritten by its previous owner's
   dirty lines, and neither owner can see the other's bytes.
4. An access that its mapping permits always succeeds, unless it's busy. Any other is refused, and a
   refused call changes nothing. A page never reports access that a hold would refuse.
5. The count of flushes saved is exact, and never negative.
6. An outbound transfer delivers exactly the bytes that its range had when it began, as far as it
   gets. When an inbound one ends, the part that it has moved has exactly what its device wrote. It
   has changed no other byte, and nothing has read the frame meanwhile.
7. A frame is held, and can't be reused, exactly until all of its long transfers have ended. One
   ends when it's finished or stopped, and its handle is then never good again on that Mapper.
   `stop_transfer` returns exactly how many bytes it moved. `stop_all` frees any frame without its
   handles, and returns exactly how many transfers held it. Neither disturbs a transfer that it
   doesn't stop, or changes a byte, mapping, status, access or count.
8. A kernel that follows README.md's examples keeps rule 3, and leaves no frame held when a move is
   refused.
9. The cache state is two bytes a frame. Holds and the lists of aliases aren't part of it.
10. A transfer's calls and `stop_all` allocate nothing, and never search all of the frames or pages.

## Other rules
- The eager layer, which savings are counted against, flushes a frame's alias when another alias
  touches the frame, when a transfer of the frame is made or begun, and when the alias is unmapped.
- A flush that's been put off counts as saved until it's made, so the count of savings can go down.
- A refused access isn't counted as a fault.
- `reuse` counts as one fault, since it writes its zeros through the new alias.
- An unmapped frame's dirty lines may still be written back, though never over a later write.
- A read or a write of no bytes is checked like any other, so it can be busy. It overlaps nothing.
- An inbound transfer keeps others out of the part of its range that it has already moved, too.
- A device can use any frame, mapped or not, whatever the permissions of its aliases.
- A page that the machine doesn't have is `no_such_page` to `map` and `reuse`, and `not_mapped` to
  the calls that need a mapping.
- `Mapper.new` allocates all of the machine's memory, so a geometry that doesn't fit is a panic.
