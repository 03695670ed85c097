# Notes

## Open questions about the spec
- **Which half is the client's?** The spec doesn't say. It's the one after the boundary, so the
  volume that you keep still starts where it did, and the client's can be cut off the image's end.
  The other order isn't tried, even where it would move less. If the client's 40 MB lie before your
  own 40 MB, about 20,000 blocks move where a few dozen would do.
- **What does "fit" include?** A half has to hold its data, its headers and its tables. The kept
  half goes on using the old volume's room for tables, so the client's tables, and a second copy of
  each file with names on both sides, have to come out of the free blocks. So a volume of 50,000
  one-block files, all the client's, is refused with 1% free. It would fit if the kept half gave up
  the room for tables that it no longer needs.
- **What happens to a file with names on both sides?** Each half gets its own copy. One of the two
  has to cross wherever the boundary is, so these blocks are reported apart from the misplaced ones.
- **Should a split clean a file whose last block has stray bytes after its end?** They could be the
  other side's, so they mustn't be handed over. Today `check`, `plan` and `split` call the volume
  damaged and name the file, which `cat` still reads. No command mends it, since zeroing those bytes
  in place could cost the file its end in a power cut.
- **Should the report outlast an interruption?** It's printed when the split is done. If the last
  step is interrupted, or the output fails, it's gone, and with it the only record of which files
  had names on both sides. It could be printed before the halves are separated, but then a failed
  print would leave the split unfinished, and a report wouldn't mean that it's safe to cut the image.
- **Should a split verify the files' contents first?** It doesn't, so a damaged file is handed over
  without a word until someone runs `check`. Verifying would mean reading the whole volume.
- **Should `resume` fail when there's no split to finish?** It exits with 0, so that it's always safe
  to run. But a script can't take `split || resume` to mean that the split was made.

## Rules that must always hold
1. Every path ends up on the side that I assigned it to, and only there, with the same contents.
2. Either half works with the other one gone: nothing in it points outside it, and its free map is
   exact.
3. Of the boundaries where both halves fit, mine leaves the fewest data blocks on the wrong side.
   I'm told that they don't fit only if there's no such boundary.
4. The split needs no space outside the volume, and holds only a small buffer of data in memory.
5. A split that's refused changes nothing. One that's interrupted, even by a power cut, loses
   nothing, and can be finished.
6. The client gets none of my files' names or contents, even in free blocks, and I keep none of
   theirs.
7. `check` calls a volume sound only if both headers, its tables and all its files are.
8. Damage to one file, or to one volume's tables, never hides damage elsewhere from `check`, and it
   names no undamaged file.
9. `check` changes nothing.

## Other rules
- Of several equally good boundaries, the lowest is chosen.
- The client's paths don't change, so its volume also has the folders that lead to the chosen ones,
  with nothing else in them. Those folders stay in the kept volume too.
- A folder may be named twice, or inside another, and `/` hands over everything. An empty argument, a
  path with `..` in it, and a file are refused.
- Names that share a file within one half still share it afterward.
- If the halves don't fit, the message says how many more blocks they need.
- Reports number blocks from the start of the image. The client's volume comes right after the kept
  one, so any later volume's number goes up by one.
- Until an interrupted split is resumed, every other command refuses that volume and those after it.
  `resume` prints the report too, unless only the last step was left. It also mends a damaged copy of
  a header. It doesn't read the tables of a volume that has no split to finish, so damage there is
  left for `check` to report.
- If there's no split to finish, `resume` says so, gives the number of volumes and exits with 0. A
  split that stopped before its first step was recorded has to be run again.
- If `split` or `resume` finishes a split and can't print, it says that the split is done, and stops
  with exit code 1.
- A split checks the volume's tables and its files' padding, but not their checksums, which it
  carries over. So a file that was damaged before is still reported by `check` afterward.
- If an unfinished split or a disk error stops `check`, standard error has that message alone, even
  if an earlier volume was damaged. The volume where it stopped gets no line.
- To `check`, any bytes after the last volume are one more volume, with no valid header.
- `create` never replaces a file, keeps hard links, and refuses symbolic links and special files.
  It doesn't store owners, permissions or times. A name's bytes that aren't UTF-8 are stored as
  private-use characters, and the commands still take the original name.
- Listings and reports show such bytes, control characters and direction marks as `�`, so two
  different names can look alike there.
- A split writes zeros over every free block, so a sparse image needs disk space for all of them.
- A command waits while a split of the same image is running, and a split waits for every other
  command. Only `cat` and `check` keep it waiting while their output is being read.
