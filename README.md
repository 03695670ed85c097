# volsplit

Divides one nearly full volume into two independent ones, in place, so that a client's folders can
be handed over as a volume of their own. It picks the dividing block that leaves the fewest data
blocks on the wrong side, exchanges those through a small buffer, and builds directories and a free
map for each half. The volumes are simulated, in an image file that [FORMAT.md](FORMAT.md) describes.

## Try it
    stet build -o tmp/volsplit && PATH=$PWD/tmp:$PATH && cd "$(mktemp -d)"

    mkdir -p tree/clients/acme tree/office
    seq 1 50000 > tree/clients/acme/orders
    seq 1 60000 > tree/office/payroll
    seq 1 3000 > tree/office/logo
    ln tree/office/logo tree/clients/acme/logo
    volsplit create disk.img tree --free 12 --scatter 1

Run `check` first, since a split doesn't verify the files' contents. Save `plan`'s report too. It
can't be worked out once there are two volumes, so it's lost if a split is interrupted in its last
step, or can't print.

    volsplit check disk.img &&
      volsplit plan disk.img /clients/acme > report.txt &&
      volsplit split disk.img /clients/acme

`check` calls the volume sound, and `split` prints the same report that was saved:

    Boundary: block 94
    Volume 1 (kept): blocks 0-93, 2 files in 90 blocks, 0 free
    Volume 2 (client): blocks 94-176, 2 files in 75 blocks, 4 free
    Blocks moved: 56
      from the wrong side: 48
      out of the way of the client's tables: 4
      copied for files with names on both sides: 4
    Files with names on both sides: 1
      file 1
        kept: /office/logo
        client: /clients/acme/logo

The client's volume is the blocks on the report's client line, here 94-176, and needs nothing else.
Another client's volume may come right after it, so copy exactly those blocks. These steps read them
from report.txt, which has to be the report of this split:

    blocks=$(sed -n 's/^Volume [0-9]* (client): blocks \([0-9-]*\),.*/\1/p' report.txt)
    first=${blocks%-*} last=${blocks#*-}
    dd if=disk.img of=acme.img bs=4096 skip=$first count=$((last - first + 1))
    volsplit check acme.img
    volsplit list acme.img

`check` must find just one volume in the copy. If it finds more, don't hand the copy over, since
`list` shows only the first.

| Command | What it does |
|-|-|
| `split IMAGE FOLDER...` | Gives the folders a volume of their own. `--moves` lists the blocks that moved, `--client-free` [leaves the client room](#leaving-the-client-some-room), and [three options](#holding-things-back) hold things back |
| `plan IMAGE FOLDER...` | Prints the same report, and changes nothing |
| `resume IMAGE` | Finishes a split after a kill, a power cut or a disk error, or says that there's none to finish |
| `create IMAGE FOLDER --free BLOCKS` | Makes an image from a real folder. `--scatter SEED` fragments it |
| `list IMAGE`, `cat IMAGE PATH` | Print a volume's paths, or one of its files |
| `check IMAGE` | Verifies each volume's headers, tables, file contents and padding, and lists all the damage |

`split`, `plan`, `list` and `cat` use the image's first volume, or the one that `--volume N` names.
The exit code is 1 for a refusal or a failure, and 2 for a wrong command line.

`split` and `plan` refuse if `the client would get no files`, so running a split again changes
nothing. An empty file counts as a file, and a folder doesn't.

A split holds 1 MiB of file data in memory, besides the tables and the plan. On a fragmented 4.5 GB
volume of 200,000 files with 0.5% free, it took about 3 seconds, and used about 110 MB.

## Holding things back
`split` and `plan` take these:

| Option | What it holds back |
|-|-|
| `--keep PATH` | That file or folder. It may be repeated |
| `--keep-name PATTERN` | Every path in the volume whose last name matches, except a FOLDER itself. `*` is any run of characters, all else is literal, and case matters. It may be repeated |
| `--shared keep` | The client's names of each file that would have names on both sides. `--shared copy` is the default |

Each path or pattern needs its own option, since in `--keep /a /b`, `/b` would be a FOLDER. So
`--keep` and `--keep-name` go before IMAGE or after the last FOLDER, and one anywhere between IMAGE
and a FOLDER is a wrong command line. That holds if its value is joined by `=`, or if the FOLDER
follows `--`. The other options may go anywhere.

The nearest instruction decides a path: its own, or else its closest folder's. With the tree from
above, this hands over the final report, but not the margins beside it, the key or the logo:

    mkdir -p tree/clients/acme/internal/final
    echo forty percent > tree/clients/acme/internal/margins
    echo report > tree/clients/acme/internal/final/report
    echo key > tree/clients/acme/site.pem
    volsplit create held.img tree --free 12 --scatter 1
    volsplit split held.img /clients/acme /clients/acme/internal/final \
      --keep /clients/acme/internal --keep-name '*.pem' --shared keep

What's held back stays in your volume at the same path. The report ends with each path that stays
although the folder it's in goes:

    Files with names on both sides: 0
    Held back: 3
      /clients/acme/internal/
      /clients/acme/logo
      /clients/acme/site.pem

Quote a pattern, so that the shell leaves it alone, and read this section in `plan`'s report first,
since a pattern that matches nothing isn't an error. These are refused, and change nothing:
- A `--keep` that names nothing, has `..` in it, or is also a FOLDER.
- Under `--shared copy`, a file with one name held back and another going to the client. So
  `--keep /office` alone says `/office/logo is held back, but the client would get it as
  /clients/acme/logo`.

`resume` takes no options, since the volume records what's held back before any block moves.

## Leaving the client some room
The spare blocks fall wherever the boundary puts them, so the client may get none. With
`--client-free BLOCKS`, `split` and `plan` only consider boundaries that leave the client at least
that many free, and choose among those as usual. More blocks may have to move.

    volsplit create roomy.img tree --free 100 --scatter 3
    volsplit plan roomy.img /clients/acme
    volsplit split roomy.img /clients/acme --client-free 50

That `plan` would leave the client 31 free blocks, and move 64. The split's report begins:

    Boundary: block 94
    Volume 1 (kept): blocks 0-93, 2 files in 90 blocks, 0 free
    Volume 2 (client): blocks 94-267, 5 files in 78 blocks, 92 free
    Blocks moved: 87

As here, the client may get more than you asked for. BLOCKS is from 0, the default, to 4294967295.
The volume records it before any block moves, so `resume` leaves the same room.

## How much has to be free
Your half keeps all of the old volume's room for tables, however few files it's left with. So both
halves fit only if the free blocks cover:
- **The client's two headers,** which are a block each.
- **The client's tables, twice over,** each time rounded up to whole blocks. They take 12 bytes for
  each file, a little over 4 for each block, and 11 plus its length for each file's or folder's
  name.
- **A second copy of each file that has names on both sides,** of which `--shared keep` leaves none.
- **The room that `--client-free` asks for,** which also adds a bit for each block to those tables.

Without that room, it's at least 4 blocks, and about 0.2% of the client's data if its files are
large. **Many small files need about 2 free blocks for every 100 of the client's files,** or more if
their names are long. 50,000 one-block files need 910 free blocks (1.8%) with names of 10 bytes, and
about 1,640 (3.3%) with names of 40. If there are too few, `plan` says how many more are needed.

## If a block can't be read
`split` first reads every block that has to move. If one gives a disk error, it refuses and changes
nothing, and gives that block's number, as in the report, and a path of its file. This comes after
every other reason to refuse, and `plan` doesn't look for it.

**A block that only fails once the split has begun still locks up the volume.** `split` and each
`resume` stop there and name the block, and no command abandons a split. So `list` and `cat` refuse
even the healthy files, and any later volumes, until that block can be read and `resume` has
finished.

## What `check` says
Each volume gets a line that calls it sound or damaged. After any damage, `check` says `the image is
damaged` on standard error, and exits with 1.

    volume 1 is damaged: its tables don't match their checksum
    volume 2 is damaged: blocks 8-13, 2 files in 2 blocks, 0 free
      header: block 8, which `volsplit resume` mends
      contents: /acme/orders
      contents: /acme/plans
      padding: /acme/plans

- `header:` is a copy of the header that a reader wouldn't accept. One that's valid but out of date
  isn't damage.
- `contents:` is a file that doesn't match its checksum, and `padding:` one with stray bytes after
  its end. Each of a file's names gets a line, shown and ordered as `list` does it.
- If a volume's tables can't be accepted, its line gives the reason, and its files go unchecked.
- `it has no valid header` and `the image ends before it does` are the last line, since no later
  volume can be found.
- An unfinished split or a disk error stops `check` with its own message, after the earlier volumes'
  lines.

## How far to trust it
The proofs cover the tables and the plan, where a split may write, and part of `check`. What the
disk holds after a split is only tested. The proofs don't rule out a crash in planning, but the
whole plan is made before the first write, so such a crash changes nothing.

A volume's *tables* are its free map and its *catalog*, which lists its paths and each file's
blocks. The *plan* is the boundary, the moves, and new tables for each half.

**Proved of the plan**
- `split` puts each path on the side that its nearest instruction, or `--shared keep`, gives it.
  Reading your command line, and which names a pattern matches, are only tested.
- There's no plan if a `--keep` names nothing or is also a FOLDER.
- `split` succeeds only if the client's catalog has a file.
- Each half's catalog has every path of its side, and each file keeps its size, checksum and blocks,
  wherever they move.
- A half has no other paths but the root and some folders: for the client, those that lead to a
  FOLDER, and for you, those that lead to something held back.
- No file in the client's catalog has a block of a held-back file, and that catalog has a held-back
  folder only if it leads to a FOLDER.
- Both halves [fit](#how-much-has-to-be-free) at the boundary, with yours first and the client's
  after it. You're refused for lack of room only if there's no such boundary.
- No other such boundary leaves fewer blocks on the wrong side, and that count is right. This isn't
  always the fewest blocks moved: it leaves out copies of shared files, and the client's blocks that
  make way for its tables. Putting the client's half first isn't considered.
- The client's half has at least the free blocks that `split` was asked for. In `resume`, it has at
  least the number that the header records.
- Each half's new tables are accepted when they're read, and give the planned catalog.

**Proved of tables,** both those that are made and those that are accepted
- Files point only at their own volume's data blocks, no block is used twice, and the free map is
  exact. The list of free blocks to erase is just those that the map leaves unmarked.
- A catalog that's accepted is a tree of legal names, in which every file has a name.
- Tables read back as they were written, with a split's marks of what goes and what's held back.
- No bytes can make the readers of headers and catalogs index out of range or overflow.

**Proved of the writes**
- `split` writes nothing until it has found the paths, checked the padding, made its whole plan
  and passed its check for unreadable blocks. That this check reads every block that has to move is
  only tested.
- Splitting a volume or resuming its split writes only to the blocks that its header gives it, and
  doesn't create, shorten, remove or rename any file. But `resume` visits each of the image's
  volumes, and writes its header again even if it has no split to finish.

**Proved of `check`**
- Going through an image's volumes changes no file.
- It finds a volume sound only if both headers, the tables and every file's contents have passed
  their checks. The rest is only tested: that a bad header or bad contents fail those checks, that
  every volume is reached, and that the output and the exit code say what was found.

**Checked on every split and resume, before any block moves,** by checks that are themselves proved
- The planned moves bring each block of each file to the place that its new catalog gives, and that
  place is among the data blocks of its own half.
- No round of moves overwrites a header, the slot in use, or a block that it reads.

**Only tested**
- That the plan is carried out: every file has the same contents afterward, neither half keeps the
  other's names or data, nothing held back is left in the client's half, and the report is right.
  Whole splits of generated volumes are compared with a model of the spec, with and without things
  held back or room for the client. They have slots of several sizes, tables in either slot,
  leftovers in their free blocks and spare slot, and neighbors.
- That `plan` and `resume` make the same plan as `split`, and so hold back the same paths and leave
  the same room, and that `resume` finishes a split that began before volsplit had `--keep`.
- That a split which has succeeded is refused if it's run again, and that `resume` finishes one with
  no files for the client.
- That an unreadable block is named, before a split or during one, and comes after the other
  refusals. This uses a simulated disk.
- That the steps above for cutting out the client's volume copy just its blocks.
- That a request is refused only for the reasons above, and which paths or how many missing blocks
  the refusal names.
- That the volume you name is the one that's used, that one which is cut short is refused, that a
  path which exists is found, and that a header reads back as it was written.
- That stray bytes after a file's end are noticed. Listing the last blocks and testing one for zeros
  are proved, but reading them isn't.
- That `check` names all the damage and nothing else, and that `resume` mends the headers that it
  names. Its whole output is compared with the damage that was done to generated images.
- That the exchange succeeds whenever the halves fit, with every arrangement of seven blocks, and
  longer generated ones.
- That a split's memory doesn't grow with its data: one that moves 32 MiB stays within 3 MiB. The
  tables and the plan do grow with the volume.
- That a split can be finished after a kill, a power cut or a disk error at any write or sync, even
  if that happens again during `resume`, by doing what `resume` says. This uses a few small volumes
  of different shapes on a simulated disk, and one real kill.
- That commands which run at once take turns, and that an unread listing or report holds up none.
  Until `create` ends, the others wait or find no image.
