# Notes

## Open questions
None.

## Rules that must always hold
1. A read through any alias, or by a device, sees the latest write.
2. Aliases that land on the same cache positions never cause a flush between them.
3. A reused frame is never overwritten by its previous owner's dirty lines, and neither owner can
   see the other's bytes.
4. Lines are cleaned only when a fault, an instant transfer or the beginning of a transfer requires
   it.
5. An access that its mapping permits always succeeds, unless it's busy. Any other is refused. A
   refused call changes nothing.
6. The count of flushes saved is exact, and never negative.
7. The cache state is two bytes a frame. Holds and the lists of aliases aren't part of it.
8. An outbound transfer delivers exactly the bytes that its range had when it began, as far as it
   gets.
9. When an inbound transfer is finished or stopped, the part that it has moved holds exactly what
   its device wrote. It has changed no other byte, and nothing has read the frame meanwhile.
10. A frame is held exactly while it has an unfinished transfer, and a held frame is never reused. A
    stopped transfer is no longer unfinished, and holds nothing.
11. A page never reports access that a hold would refuse.
12. A finished or stopped transfer's handle is never good again on that Mapper.
13. A transfer's calls and `stop_all` allocate nothing, and never search all of the frames or pages.
14. Stopping a transfer returns exactly the number of bytes that it moved, and disturbs no other
    transfer.
15. Any frame can be freed of its transfers without their handles. After `stop_all` it's free, and
    none of those handles is ever good again on that Mapper.
16. `stop_all` returns exactly how many transfers held the frame. It disturbs no other frame's
    transfers, and changes no byte, mapping, status, access or count.
17. A kernel that follows README.md's examples leaves no frame held when a move is refused, and
    shows no new owner an old owner's bytes.
18. A frame changes owners only by `reuse`, or by `unmap_all` and an instant write of the whole
    frame. A transfer that takes time never changes its owner, so a kernel reuses the frame first.

## Other rules
- Flushes saved are counted against an eager layer that lets one alias of a frame use the cache at a
  time. It flushes that alias when another alias touches the frame, when a transfer of the frame is
  made or begun, and when the alias is unmapped.
- Unmapping alone keeps a frame's bytes for its next alias, so its dirty lines may still be written
  back, though never over a later write.
- A read or a write of no bytes is checked like any other, so it can be busy. It overlaps nothing,
  and doesn't fault or clean anything.
- An inbound transfer keeps others out of its whole range until it's finished or stopped, including
  the part that it has already moved.
- A device can use any frame, mapped or not, whatever the permissions of its aliases.
- A flush that's been put off counts as saved until it's made, so the count of savings can go down.
- A page that the machine doesn't have is `no_such_page` to `map` and `reuse`, and `not_mapped` to
  the calls that need a mapping.
- A refused access isn't counted as a fault.
- `reuse` counts as one fault, since it writes its zeros through the new alias.
- `Mapper.new` allocates all of the machine's memory, so a geometry that doesn't fit is a panic.
- `status` takes a color from 0 to 7, and says that one of those is empty if the machine doesn't
  have it. Any other number is a panic.
