# Notes

## Open questions about the spec
None.

## Rules that must always hold
1. Every path ends up where its nearest instruction, or `--shared keep`, puts it, with the same
   contents. It's on the other side too only if it's a folder that leads to something there.
2. Either half works with the other one gone: nothing in it points outside it, and its free map is
   exact.
3. The client's volume ends up with at least the free blocks that I asked for, as the report and
   `check` count them. Of the boundaries where both halves fit with those, mine leaves the fewest
   data blocks on the wrong side. I'm told that they don't fit only if there's no such boundary.
4. The split needs no space outside the volume, and holds only a small buffer of data in memory.
5. A split that's refused changes nothing. One that's interrupted, even by a power cut, loses
   nothing and can be finished, even if an earlier release began it. It then holds back the same
   paths, and leaves the client the same free blocks, as it would have without the interruption.
6. The client gets none of my files' names or contents, even in free blocks, and I keep none of
   theirs. So their volume never has a held-back file under any name, nor anything left over from
   one, and has a held-back folder only where that leads to a FOLDER.
7. `check` calls a volume sound only if both headers, its tables and all its files are.
8. Damage to one file, or to one volume's tables, never hides damage elsewhere from `check`, and it
   names no undamaged file.
9. `check` changes nothing.
10. Once a split has succeeded, running the same command again changes nothing.
11. A split never begins if a block that it has to move can't be read.
12. No command works on an image that `create` is still making.

## Other rules

### What goes where
- A FOLDER may be named twice, or inside another, and `/` hands over everything. A path with `..` in
  it, and a file, are refused.
- A `--keep` is spelled as a FOLDER is, and may lie outside every FOLDER. A pattern applies to the
  whole volume, and only `*` is special in it.
- No path changes, so each volume also has the folders that lead to what it has, with nothing else
  in them. A client's folder that's left empty still goes, along with their files.
- Names that share a file within one half still share it afterward.
- Under `--shared copy`, which is the default, a file with one name held back and another going to
  the client is refused. Of several such, the refusal gives the first held-back name in `list`'s
  order, and the first of the client's names for that file.
- An empty file counts as a file for the client, and a folder doesn't.
- Of several equally good boundaries, the lowest is chosen.
- My half keeps all of the old volume's room for tables, however few files it's left with. The
  client's has two headers, and two slots that are as small as its tables allow.

### The command line
- An empty FOLDER, PATH or PATTERN, a PATTERN with `/` in it, any word after `--shared` but `copy`
  or `keep`, and a `--client-free` outside 0 to 4294967295 are a wrong command line.
- So are `--shared keep --shared copy`, and two `--client-free`s with different numbers. Either
  option may be repeated with the same value.
- So is a `--keep` or `--keep-name` between IMAGE and a FOLDER, even if its value is joined by `=`,
  or the FOLDER follows `--`. The other options may go anywhere.
- A PATH or PATTERN that starts with a dash is joined to its option, as in `--keep-name=-old*`, so
  that a forgotten value can't swallow the next option.

### Refusals
- Of several reasons to refuse a split, the first of these is given: a missing FOLDER, a missing
  `--keep`, a path that's both, a held-back file that the client would get, no files for the
  client, stray bytes, halves that don't fit, an unreadable block that has to move.
- A refusal for stray bytes names one such file, which `cat` still reads.
- The number of blocks that the halves lack counts the free blocks that I asked for.
- Of several unreadable blocks that have to move, the refusal gives the lowest, and a path of its
  file. A file's last block that can't be checked for stray bytes stops `plan` with the disk's
  error, before it asks whether the halves fit. It stops `split` if no reason above does.
- After a disk error in reading several blocks at once, each is read by itself to learn which to
  name. If all of those reads succeed, the command still stops, and names none.

### Reports
- Reports and messages number blocks from the start of the image. The client's volume comes right
  after the kept one, so any later volume's number goes up by one.
- The blocks of a file with names on both sides are reported apart from the misplaced ones, since
  one copy has to cross wherever the boundary is.
- The `Held back` section has each path that stays although the folder it's in goes. It's shown and
  ordered as `list` does it, and is left out if it's empty.
- Direction marks in a name are shown as `�` too.
- If `split` or `resume` finishes a split and can't print, it says that the split is done, and stops
  with exit code 1.

### `resume`
- Until an interrupted split is resumed, every other command refuses that volume and those after it.
- `resume` prints the report too, unless only the last step was left.
- It writes the header of each of the image's volumes again, which mends a damaged copy. It doesn't
  read the tables of a volume that has no split to finish, so damage there is left for `check`.
- If there's no split to finish, it gives the number of volumes and exits with 0. A split that
  stopped before its first step was recorded has to be run again.
- A release from before `--client-free` can't resume a split that was given more than 0. It finds no
  valid header there, and leaves that volume alone.

### `check`
- Each volume gets a line that calls it sound or damaged. After any damage, standard error says `the
  image is damaged`.
- Below that line, `header:` is a copy of the header that a reader wouldn't accept. One that's valid
  but out of date isn't damage. `contents:` is a file that doesn't match its checksum, and
  `padding:` one with stray bytes after its end. Each of a file's names gets a line, shown and
  ordered as `list` does it.
- If a volume's tables can't be accepted, its line gives the reason, and its files go unchecked.
- `it has no valid header` and `the image ends before it does` are the last line, since no later
  volume can be found. Any bytes after the last volume are one more volume, with no valid header.
- The volume at which an unfinished split or a disk error stops `check` gets no line. Standard error
  then has that message alone, even if an earlier volume was damaged.
- A split carries its files' checksums over, so a file that was damaged before is still reported
  afterward.

### `create`, and commands that run at once
- `create` never replaces a file. A name's bytes that aren't UTF-8 are stored as private-use
  characters, and the commands still take the original name.
- It makes the image under a hidden name beside IMAGE, `.IMAGE.*.saving~`, and renames it once it's
  whole. Until `create` ends, other commands find no such file, or wait at the very end. A second
  `create` of that name waits. One that's killed leaves the hidden file, which the next `create` of
  that name removes.
- A command waits while a split of the same image is running, and a split waits for every other
  command. Only `cat` and `check` keep it waiting while their output is being read.
