# Reviews

## 2027-01-08, at 3962dc8
I found no bug in the program, and one in README.md's instructions.

### The bug: README's way to cut out the client's volume can give away another client's
README.md says that "the client's volume is everything from the boundary on", and gives a `dd` for
it. This follows that for a second handover from the same image:

    mkdir -p tree/acme tree/beta tree/office
    echo secret > tree/acme/a; echo b > tree/beta/b; echo p > tree/office/p
    volsplit create disk.img tree --free 100 --scatter 1
    volsplit split disk.img /acme      # Boundary: block 45
    volsplit split disk.img /beta      # Boundary: block 5, and the client has blocks 5-44
    dd if=disk.img of=beta.img bs=4096 skip=5

- **Right:** beta.img has beta's volume alone, since one client mustn't get another's files.
- **Seen:** it has acme's too, and `volsplit cat beta.img /acme/a --volume 2` prints `secret`.
  README's next two commands pass: `check` calls two volumes sound, and `list` shows only `/beta`.
  The split and its report are right.

### For the owner to decide
All but the last two are gaps that README.md or NOTES.md names. I saw each one.
1. **A split doesn't verify contents.** With bytes of an office file written over a client's file,
   it succeeded without a warning, and the client got those bytes. Only `check` would have said so.
2. **A pattern that matches nothing isn't an error.** `--keep-name A` handed over the file `a`, and
   the only sign was that the report had no `Held back` section.
3. **A sparse image is filled in.** One grew from 24 KB to 100 MB. If the disk fills meanwhile, no
   file can be read until there's space for `resume`, and the spec's user has no spare disk.
4. **The client's half is always the upper one.** With two 1,000-block files and the client's first,
   1,986 blocks moved. Handing over the other file moved 6.
5. **Your half keeps all the old room for tables.** Handing over all of 50,000 small files with 500
   blocks free is refused for lack of 410, though your half would be 910 blocks with no file in it.
6. **One stray byte after any file's end stops every split,** and no command cleans it.
7. **The report is lost if it can't be printed,** though the split is done and says so.
8. **Running a split twice can split twice.** If something in the FOLDER was held back, the same
   command succeeds again. Volume 2 is then a new one with no files, and the client's is volume 3.
9. **Of two `--volume`s the last wins,** though two different `--client-free`s are refused.

### What I tried
- 9,600 random requests against a reader and a model of my own, of which about 3,500 were splits and
  the rest refusals. They had odd names, hard links, images stored as files, halves split again,
  things held back, and room up to and just past the most that fits. Paths, contents, boundary,
  erased blocks, neighbors, the report's counts and the number of missing blocks all agreed.
- Each of those splits again, with about 3,400 kills and disk errors at writes and syncs, in `resume`
  too. The finished image was the same, byte for byte. I didn't try a power cut.
- Names that aren't UTF-8 or that look like their escapes, 1,900 nested folders, odd numbers, closed
  and full output, an image that's cut short, linked or piped in, and nine commands at once.
- A 5.5 GB volume with a file over 4 GiB (2 s to split), and 400,000 names with 20,000 FOLDERs (under
  1 s to plan). With 1,000 patterns, that plan took 20 s.

## 2027-01-08, a second review, at 761d227
I looked where the review above didn't, and found one small bug. Its README bug is still open.

### The bug: a split doesn't wait for `create`
    mkdir -p tree/acme tree/office; seq 5000 > tree/acme/a; seq 6000 > tree/office/p
    volsplit create big.img tree --free 500000 &      # 2 GB, so that it takes a moment
    sleep 0.2; volsplit split big.img /acme

- **Right:** the split waits, and then succeeds. NOTES.md says that "a split waits for every other
  command", and README.md that "commands which run at once take turns".
- **Seen:** it exits at once with 1, saying `the volume is damaged: it has no valid header`. `check`
  calls the image damaged too, and then sound once `create` has ended.

It's worse if `create` stalls just before its end. I saw this only by forcing the stall:

    strace -o /dev/null -e inject=fsync:delay_exit=1500000:when=2 \
      volsplit create disk.img tree --free 20 &
    sleep 0.6; volsplit split disk.img /acme; wait
    printf X | dd of=disk.img conv=notrunc            # later, one header is damaged
    volsplit resume disk.img

- **Right:** `resume` mends the header and both volumes are sound, as they are without the overlap.
- **Seen:** `create` and `split` both succeed, and `check` calls both halves sound, though volume 1's
  two headers differ. After the damage, `resume` says that the image has 1 volume, and `list` can
  read neither half.

### For the owner to decide
I saw each one. The numbers go on from the list above.

10. **A second path after one `--keep` is handed over.** `split disk.img /acme --keep /acme/internal
    /office` gives the client all of `/office`, since it's read as a FOLDER. The shell's
    `--keep /acme/{internal,hr}` gives away `hr` likewise. No report names the folders that go, so
    `plan` doesn't mention `/office`. This is the likeliest of these to hurt someone.
11. **One unreadable block can lock up every file.** If a block that has to move keeps giving a disk
    error, `split` and each `resume` stop at it, and `cat` refuses the healthy files too. No command
    abandons a split, and the message names no block or file. README does say to run `check` first.
12. **The second header isn't tried if the first can't be read.** With a disk error on block 0 alone,
    `list`, `check` and `resume` all stop, though wrong bytes in that block are survived.
13. **A split doesn't notice its image being cut short while it runs.** After `truncate -s 0` midway,
    it exited with 0, and `check` then found both halves' files damaged. It does notice a replaced
    image.
14. **Only some numbers have commas,** as in `1 file in 4,164,882 blocks, 33552 free` and
    `they need 4,984 more blocks`. That could trip a script that reads them.

### What I tried
- About 22,700 power cuts in 241 splits and their resumes, some with neighbors. I recorded the built
  program's writes and syncs, and dropped, kept or garbled each unsynced 512-byte sector. Every
  finished image was the same, byte for byte, and so was every report that was printed.
- 4,000 volumes that I wrote from FORMAT.md, with oversized slots, old marks, junk in unused blocks,
  names of up to 61 KB, and the client's tables within two bytes of a block's end. 3,143 were split,
  and in 142 of those a boundary that didn't fit lay below one that did. The boundary, contents, room,
  erased blocks, each line of `--moves` and the number of missing blocks agreed with my model.
- 6,000 images with altered headers or tables and mended checksums, through `check`, `list`, `cat`,
  `split` and `resume`. Nothing panicked, and no refused split changed a byte.
- Ctrl-C, TERM and HUP during a split, an image renamed during one, misspelled options, and `create`
  through a link or into its own folder. Ctrl-C during `create` leaves an unusable image to remove.
- Plans that move nearly all of 32 GiB (0.5 s, 0.4 GB of memory) and of 256 GiB (7 s, 2.8 GB). I
  didn't carry those out.
