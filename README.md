# volsplit

Divides one nearly full volume into two independent ones, in place, so that a client's folders can
be handed over as a volume of their own. It picks the dividing block that leaves the fewest data
blocks on the wrong side, exchanges those through a small buffer, and builds directories and a free
map for each half. The volumes are simulated, in an image file that [FORMAT.md](FORMAT.md) describes.

## Try it
    stet build -o tmp/volsplit && PATH=$PWD/tmp:$PATH && cd "$(mktemp -d)"

    mkdir -p tree/clients/acme tree/office
    seq 1 50000 > tree/clients/acme/orders
    seq 1 60000 > tree/office/payroll
    seq 1 3000 > tree/office/logo
    ln tree/office/logo tree/clients/acme/logo
    volsplit create disk.img tree --free 12 --scatter 1
    volsplit split disk.img /clients/acme

That prints:

    Boundary: block 94
    Volume 1 (kept): blocks 0-93, 2 files in 90 blocks, 0 free
    Volume 2 (client): blocks 94-176, 2 files in 75 blocks, 4 free
    Blocks moved: 56
      from the wrong side: 48
      out of the way of the client's tables: 4
      copied for files with names on both sides: 4
    Files with names on both sides: 1
      file 1
        kept: /office/logo
        client: /clients/acme/logo

The client's volume is everything from the boundary on, and needs nothing else:

    dd if=disk.img of=acme.img bs=4096 skip=94
    volsplit check acme.img
    volsplit list acme.img

| Command | What it does |
|-|-|
| `split IMAGE FOLDER...` | Gives the folders a volume of their own. `--moves` lists the blocks that moved |
| `plan IMAGE FOLDER...` | Prints the same report, and changes nothing |
| `resume IMAGE` | Finishes a split after a kill, a power cut or a disk error |
| `create IMAGE FOLDER --free BLOCKS` | Makes an image from a real folder. `--scatter SEED` fragments it |
| `list IMAGE`, `cat IMAGE PATH` | Print a volume's paths, or one of its files |
| `check IMAGE` | Verifies each volume's tables, and its files' contents and padding |

`split`, `plan`, `list` and `cat` use the image's first volume, or the one that `--volume N` names.
The exit code is 1 for a refusal or a failure, and 2 for a wrong command line.

A split holds 1 MiB of file data in memory, besides the tables and the plan. On a fragmented 4.6 GB
volume of 200,000 files with 0.4% free, it moved 2.3 GB in under 2 seconds, and used about 100 MB.

## How far to trust it
**Proved**
- Given whose each block is and how much each half holds, the boundary is one where both fit, no
  other such boundary has fewer misplaced blocks, and that count is right. None is found only if
  there's none. Working out those inputs from the folders is only tested.
- `split` writes nothing until it has found the folders and made its whole plan, and it doesn't
  create, remove or rename any file.
- No bytes can make the readers of headers and catalogs index out of range or overflow.

**Checked on every split, before the first write,** by checks that are themselves proved
- The planned moves bring each block of each file to the place that its new catalog gives, and that
  place is among the data blocks of its own half.
- No round of moves overwrites a block that it reads.

**Only tested**
- That every path ends up on its side with the same contents, that the free maps are exact, that
  neither half keeps the other's names or data, and that the report is right. Whole splits of
  generated volumes are compared with a model of the spec.
- That the exchange succeeds whenever the halves fit, with every arrangement of seven blocks, and
  longer generated ones.
- That a split can be finished after a kill, a power cut or a disk error at any write or sync, even
  if that happens again during `resume`. This uses a simulated disk, and one real kill.
- That commands which run at once take turns.
