# Notes

## Open questions about the spec
- **Which half is the client's?** The spec doesn't say. It's the one after the boundary, so the
  volume that you keep still starts where it did, and the client's can be cut off the image's end.
  The other order isn't tried, even where it would move less.
- **What does "fit" include?** A half has to hold its data, its headers and its tables. The kept
  half goes on using the old volume's room for tables, so the client's tables, and a second copy of
  each file with names on both sides, have to come out of the free blocks.
- **What happens to a file with names on both sides?** Each half gets its own copy. One of the two
  has to cross wherever the boundary is, so these blocks are reported apart from the misplaced ones.

## Rules that must always hold
1. Every path ends up on the side that I assigned it to, and only there, with the same contents.
2. Either half works with the other one gone: nothing in it points outside it, and its free map is
   exact.
3. Of the boundaries where both halves fit, mine leaves the fewest data blocks on the wrong side.
   I'm told that they don't fit only if there's no such boundary.
4. The split needs no space outside the volume, and holds only a small buffer of data in memory.
5. A split that's refused changes nothing. One that's interrupted, even by a power cut, loses
   nothing, and can be finished.
6. The client gets none of my files' names or contents, even in free blocks, and I keep none of
   theirs.

## Other rules
- Of several equally good boundaries, the lowest is chosen.
