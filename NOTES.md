# Notes

## Open questions about the spec
None.

## Rules that must always hold
1. Every path ends up where its nearest instruction, or `--shared keep`, puts it, with the same
   contents. It's on the other side too only if it's a folder that leads to something there.
2. Either half works with the other one gone: nothing in it points outside it, and its free map is
   exact.
3. The client's volume ends up with at least the free blocks that I asked for, as the report and
   `check` count them. Of the boundaries where both halves fit with those, mine leaves the fewest
   data blocks on the wrong side. I'm told that they don't fit only if there's no such boundary.
4. The split needs no space outside the volume, and holds only a small buffer of data in memory.
5. A split that's refused changes nothing. One that's interrupted, even by a power cut, loses
   nothing and can be finished, even if an earlier release began it. It then holds back the same
   paths, and leaves the client the same free blocks, as it would have without the interruption.
6. The client gets none of my files' names or contents, even in free blocks, and I keep none of
   theirs. So their volume never has a held-back file under any name, nor anything left over from
   one, and has a held-back folder only where that leads to a FOLDER.
7. `check` calls a volume sound only if both headers, its tables and all its files are.
8. Damage to one file, or to one volume's tables, never hides damage elsewhere from `check`, and it
   names no undamaged file.
9. `check` changes nothing.
10. Once a split has succeeded, running the same command again changes nothing.
11. A split never begins if a block that it has to move can't be read.
12. No command works on an image that `create` is still making.

## Other rules
- The client's half is always the upper one, so that mine starts where it did. The other order isn't
  tried, even where it would move less.
- Of several equally good boundaries, the lowest is chosen.
- No path changes, so each volume also has the folders that lead to what it has, with nothing else
  in them. A client's folder that's left empty still goes, along with their files.
- A folder may be named twice, or inside another, and `/` hands over everything. An empty argument, a
  path with `..` in it, and a file are refused.
- A `--keep` is spelled as a FOLDER is, and may lie outside every FOLDER. An empty PATH or PATTERN, a
  PATTERN with `/` in it, and any other word after `--shared` are a wrong command line.
- `--shared keep --shared copy` is a wrong command line, and so are two `--client-free`s with
  different numbers. Either option may be repeated with the same value.
- A PATH or PATTERN that starts with a dash is joined to its option, as in `--keep-name=-old*`, so
  that a forgotten value can't swallow the next option.
- A file with names on both sides is copied to each. Its blocks are reported apart from the
  misplaced ones, since one copy has to cross wherever the boundary is.
- If the client would get several held-back names, the refusal gives the first in `list`'s order,
  and the first of the client's names for that file.
- Of several reasons to refuse a split, the first of these is given: a missing FOLDER, a missing
  `--keep`, a path that's both, a held-back file that the client would get, no files for the
  client, stray bytes, no room, an unreadable block that has to move.
- Of several unreadable blocks that have to move, the refusal gives the lowest. A file's last block
  that can't be checked for stray bytes stops `plan` with the disk's error, and `split` too if it
  has none of those reasons to refuse.
- After a disk error in reading several blocks at once, each is read by itself to learn which to
  name. If all of those reads succeed, the command still stops, and names none.
- The `Held back` section is shown and ordered as `list` does it, and is left out if it's empty.
- Names that share a file within one half still share it afterward.
- If the halves don't fit, the message says how many more blocks they need, counting the free
  blocks that I asked for.
- Reports number blocks from the start of the image. The client's volume comes right after the kept
  one, so any later volume's number goes up by one.
- Until an interrupted split is resumed, every other command refuses that volume and those after it.
  `resume` prints the report too, unless only the last step was left. It also mends a damaged copy of
  a header. It doesn't read the tables of a volume that has no split to finish, so damage there is
  left for `check` to report.
- A release from before `--client-free` can't resume a split that was given more than 0. It finds no
  valid header there, and leaves that volume alone.
- If there's no split to finish, `resume` says so, gives the number of volumes and exits with 0. A
  split that stopped before its first step was recorded has to be run again.
- If `split` or `resume` finishes a split and can't print, it says that the split is done, and stops
  with exit code 1.
- A split checks the volume's tables and its files' padding, but not their checksums, which it
  carries over. So a file that was damaged before is still reported by `check` afterward.
- Stray bytes after a file's end could be the other side's, so `plan` and `split` refuse the volume,
  and name one such file. `cat` still reads it, and no command cleans it.
- The volume at which an unfinished split or a disk error stops `check` gets no line. Standard error
  then has that message alone, even if an earlier volume was damaged.
- To `check`, any bytes after the last volume are one more volume, with no valid header.
- `create` makes the image under a hidden name beside IMAGE, `.IMAGE.*.saving~`, and renames it once
  it's whole. Until `create` ends, other commands find no such file, or wait at the very end. A
  second `create` of that name waits. One that's killed leaves the hidden file, which the next
  `create` of that name removes.
- `create` never replaces a file, keeps hard links, and refuses symbolic links and special files.
  It doesn't store owners, permissions or times. A name's bytes that aren't UTF-8 are stored as
  private-use characters, and the commands still take the original name.
- Listings and reports show such bytes, control characters and direction marks as `�`, so two
  different names can look alike there.
- A split writes zeros over every free block, so a sparse image needs disk space for all of them.
- A command waits while a split of the same image is running, and a split waits for every other
  command. Only `cat` and `check` keep it waiting while their output is being read.
