# Reviews

## 2027-01-08, at 3962dc8
I found no bug in the program, and one in README.md's instructions.

### The bug: README's way to cut out the client's volume can give away another client's
README.md says that "the client's volume is everything from the boundary on", and gives a `dd` for
it. This follows that for a second handover from the same image:

    mkdir -p tree/acme tree/beta tree/office
    echo secret > tree/acme/a; echo b > tree/beta/b; echo p > tree/office/p
    volsplit create disk.img tree --free 100 --scatter 1
    volsplit split disk.img /acme      # Boundary: block 45
    volsplit split disk.img /beta      # Boundary: block 5, and the client has blocks 5-44
    dd if=disk.img of=beta.img bs=4096 skip=5

- **Right:** beta.img has beta's volume alone, since one client mustn't get another's files.
- **Seen:** it has acme's too, and `volsplit cat beta.img /acme/a --volume 2` prints `secret`.
  README's next two commands pass: `check` calls two volumes sound, and `list` shows only `/beta`.
  The split and its report are right.

### For the owner to decide
All but the last two are gaps that README.md or NOTES.md names. I saw each one.
1. **A split doesn't verify contents.** With bytes of an office file written over a client's file,
   it succeeded without a warning, and the client got those bytes. Only `check` would have said so.
2. **A pattern that matches nothing isn't an error.** `--keep-name A` handed over the file `a`, and
   the only sign was that the report had no `Held back` section.
3. **A sparse image is filled in.** One grew from 24 KB to 100 MB. If the disk fills meanwhile, no
   file can be read until there's space for `resume`, and the spec's user has no spare disk.
4. **The client's half is always the upper one.** With two 1,000-block files and the client's first,
   1,986 blocks moved. Handing over the other file moved 6.
5. **Your half keeps all the old room for tables.** Handing over all of 50,000 small files with 500
   blocks free is refused for lack of 410, though your half would be 910 blocks with no file in it.
6. **One stray byte after any file's end stops every split,** and no command cleans it.
7. **The report is lost if it can't be printed,** though the split is done and says so.
8. **Running a split twice can split twice.** If something in the FOLDER was held back, the same
   command succeeds again. Volume 2 is then a new one with no files, and the client's is volume 3.
9. **Of two `--volume`s the last wins,** though two different `--client-free`s are refused.

### What I tried
- 9,600 random requests against a reader and a model of my own, of which about 3,500 were splits and
  the rest refusals. They had odd names, hard links, images stored as files, halves split again,
  things held back, and room up to and just past the most that fits. Paths, contents, boundary,
  erased blocks, neighbors, the report's counts and the number of missing blocks all agreed.
- Each of those splits again, with about 3,400 kills and disk errors at writes and syncs, in `resume`
  too. The finished image was the same, byte for byte. I didn't try a power cut.
- Names that aren't UTF-8 or that look like their escapes, 1,900 nested folders, odd numbers, closed
  and full output, an image that's cut short, linked or piped in, and nine commands at once.
- A 5.5 GB volume with a file over 4 GiB (2 s to split), and 400,000 names with 20,000 FOLDERs (under
  1 s to plan). With 1,000 patterns, that plan took 20 s.
