# volsplit

When a project ends, you may have to hand a client's folders over as a volume of their own, and have
no spare disk to build it on. volsplit divides one nearly full volume into two independent ones, in
place. It picks the dividing block that leaves the fewest data blocks on the wrong side, exchanges
those through a small buffer, and builds directories and a free map for each half.

The volumes are simulated. They live in an image file, which [FORMAT.md](FORMAT.md) describes.
[NOTES.md](NOTES.md) has the finer rules, and `volsplit --help` lists the commands.

## A handover from start to end
Build the program, and move to an empty folder:

    stet build -o tmp/volsplit && PATH=$PWD/tmp:$PATH && cd "$(mktemp -d)"

**1. Make a volume to try it on.** This one has 12 free blocks, and its files are fragmented. The
logo is one file with two names, of which one is yours and one is the client's.

    mkdir -p tree/clients/acme tree/office
    seq 1 50000 > tree/clients/acme/orders
    seq 1 60000 > tree/office/payroll
    seq 1 3000 > tree/office/logo
    ln tree/office/logo tree/clients/acme/logo
    volsplit create disk.img tree --free 12 --scatter 1

**2. Check it, save the plan, and split it.** Run `check` first, because a split doesn't verify the
files' contents. `plan` changes nothing, and prints the report that `split` will. Save that report,
because it can't be worked out afterward, and `split` loses it if it's interrupted in its last step
or can't print.

    volsplit check disk.img &&
      volsplit plan disk.img /clients/acme > report.txt &&
      volsplit split disk.img /clients/acme

```
volume 1 is sound: blocks 0-176, 3 files in 161 blocks, 12 free
Boundary: block 94
Volume 1 (kept): blocks 0-93, 2 files in 90 blocks, 0 free
Volume 2 (client): blocks 94-176, 2 files in 75 blocks, 4 free
Blocks moved: 56
  from the wrong side: 48
  out of the way of the client's tables: 4
  copied for files with names on both sides: 4
Files with names on both sides: 1
  file 1
    kept: /office/logo
    client: /clients/acme/logo
```

If a kill, a power cut or a disk error interrupts the split, run `volsplit resume disk.img`. It
needs no options, and either finishes the split or says that there's none to finish.

**3. Copy out the client's volume.** Copy exactly the blocks on the report's client line, because
another client's volume may come right after them. These steps read them from report.txt, which has
to be the report of this split.

    blocks=$(sed -n 's/^Volume [0-9]* (client): blocks \([0-9-]*\),.*/\1/p' report.txt)
    first=${blocks%-*} last=${blocks#*-}
    dd if=disk.img of=acme.img bs=4096 skip=$first count=$((last - first + 1))
    volsplit check acme.img
    volsplit list acme.img

```
volume 1 is sound: blocks 0-82, 2 files in 75 blocks, 4 free
/clients/
/clients/acme/
/clients/acme/logo	13893
/clients/acme/orders	288894
```

`check` must find just one volume in the copy. If it finds more, don't hand the copy over, since
`list` shows only the first. Otherwise acme.img is ready, and `volsplit cat acme.img PATH` prints
any of its files.

A command exits with 1 if it refuses, fails or finds damage, and with 2 if its command line is
wrong. A split that's refused changes nothing. It's refused if the client would get no files, so
running one twice does no harm.

## Options of `split` and `plan`
| Option | What it does |
|-|-|
| `--keep PATH` | Holds back that file or folder. It may be repeated. |
| `--keep-name PATTERN` | Holds back every path whose last name matches, except a folder that you name to hand over. `*` stands for any run of characters, and case matters. It may be repeated. |
| `--shared keep` | Holds back each file that has names on both sides, instead of copying it. |
| `--client-free BLOCKS` | Leaves the client at least this many free blocks, though more blocks may have to move. Without it, the client may get none. |
| `--moves` | Lists the blocks that move. |
| `--volume N` | Uses that volume of the image, instead of the first. `list` and `cat` take it too. |

The nearest instruction decides where a path goes: its own, or else its closest folder's. So this
hands over the final report, but not the margins beside it, the key or the logo. They stay in your
volume at the same paths.

    mkdir -p tree/clients/acme/internal/final
    echo forty percent > tree/clients/acme/internal/margins
    echo report > tree/clients/acme/internal/final/report
    echo key > tree/clients/acme/site.pem
    volsplit create held.img tree --free 12 --scatter 1
    volsplit split held.img /clients/acme /clients/acme/internal/final \
      --keep /clients/acme/internal --keep-name '*.pem' --shared keep | tail -n 4

```
Held back: 3
  /clients/acme/internal/
  /clients/acme/logo
  /clients/acme/site.pem
```

**Read that list in `plan`'s report before you split,** because a pattern that matches nothing isn't
an error. Quote a pattern, so that the shell leaves it alone.

**Give each path or pattern its own option.** In `--keep /a /b`, `/b` would be a folder to hand
over. So `--keep` and `--keep-name` are refused unless they come before the image or after the last
folder.

## Limits
- **A block that first fails once a split has begun locks up the volume.** `split` and each `resume`
  stop there and name it, and no command abandons a split. Until it can be read and `resume` has
  finished, `list` and `cat` refuse even the healthy files, and any later volumes. If a block that
  has to move is already unreadable, `split` refuses to begin, but `plan` doesn't look for that.
- **Some blocks have to be free.** They must cover the client's headers and tables, a copy of each
  file with names on both sides, and `--client-free`. That's at least 4 blocks, and about 0.2% of
  the client's data if its files are large. Many small files need about 2 blocks for every 100, or
  more if their names are long. If there are too few, `plan` says how many more are needed.
- The client's half is always the upper one, even where the other order would move fewer blocks.
- A split writes zeros over every free block, so a sparse image needs disk space for all of them.
- A split holds 1 MiB of file data in memory, but its tables and its plan grow with the volume. A
  fragmented 4.5 GB volume of 200,000 files took about 3 seconds and 110 MB.
- Stray bytes after any file's end could be the other side's, so they stop a split. No command
  cleans them.
- After a disk error on a volume's first header, the second isn't tried.
- An image that's cut short while a split runs can go unnoticed until `check`.
- Of two `--volume`s, the last wins.
- Only counts with a noun get commas, as in `262,144 blocks, 1200 free`.
- Control characters and bytes that aren't UTF-8 are shown as `�`, so two names can look alike.
- `create` doesn't store owners, permissions or times, and refuses symbolic links and special files.
- `create` has only been tried on Linux.

## What is proved, and what is only tested
The proofs cover what a split plans and where it may write. What the disk holds afterward is only
tested. A crash in planning isn't ruled out, but it would come before the first write.

**These are proved for every input:**
- The plan puts each path on the side that your instructions give it, and each file keeps its size,
  its checksum and its blocks, wherever they move. Besides its own paths, a half has only the
  folders that lead to what you handed over or held back.
- The plan gives none of the client's files a block of a held-back file. There's no plan if a
  `--keep` names nothing or is also handed over, and a split succeeds only if the client gets a
  file.
- Both halves fit, and the client has the free blocks that you asked for. No other boundary that
  fits leaves fewer blocks on the wrong side, and you're told that they don't fit only if none does.
  That isn't always the fewest blocks moved, since copies and the client's tables cause moves too.
- In any tables that are written or accepted, files use only their own volume's data blocks, no
  block is used twice, and the free map is exact. Tables read back as they were written, and no
  bytes can make the code that decodes a header or a list of files overflow or read out of bounds.
- A split writes nothing until its checks have passed and its whole plan is made. Splitting or
  resuming a volume writes only to that volume's blocks.
- `check` changes no file, and judges a volume sound only if both headers, the tables and every
  file's contents have passed their checks.

**These are checked on every split and resume,** before any block moves, by code that is itself
proved. The planned moves bring every block to its place in its own half, and no round of moves
overwrites a header, the tables in use, or a block that the same round reads.

**These are only tested:**
- The plan is carried out. Every file has the same contents afterward, neither half keeps the
  other's names or data, and the report is right. Splits of generated volumes are compared with a
  separate model of the rules.
- The command line is read correctly, patterns match the right names, and the right volume is used.
- The moves can always be scheduled when the halves fit, and they need only a small buffer.
- `plan`, `split` and `resume` make the same plan, and a second run of a split is refused.
- `resume` finishes a split after a kill, a power cut or a disk error at any write, even one that an
  earlier release began. This uses a few small volumes on a simulated disk, and one real kill.
- Stray bytes and unreadable blocks are found, and each refusal gives the right reason.
- Headers read back as they were written, and `check` names all the damage and nothing else.
- Commands that run at once take turns.
- This page's examples print what's shown, and its steps copy just the client's blocks.

`stet prove` checks the proofs, and `stet test --scripts` runs the tests. Those are beside the code
in src/, with their model and helpers in src/testing/, and the scripts in test/ run the built
program.
