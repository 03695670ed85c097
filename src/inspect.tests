// Runs the real `check` on damaged images.
import random
import system { FakeDisk }
import server/scenarios { CommandResult, main_host, run_command, write_file }
import ./catalog { Kind }
import ./header { Header, Phase, Progress }
import ./tables
import ./testing/commands {
  as_output, changes_tried, damaged, printed, read_image, refused, with_image, with_machine,
}

// Flips the lowest bit of each block's first byte.
fn flip(blocks: [Size]) {
  var image = read_image()
  for block in blocks { image[block * 4096] ^= 1 }
  write_file("image", image)
}

// The owner's files end up in blocks 6 and 7 of the image, and the client's in 12 and 13.
fn with_handover(scene: fn()) {
  files: List<List<Text>> = [
    ["pay\n", "/office/payroll"],
    ["rates\n", "/office/rates"],
    ["orders\n", "/acme/orders"],
    ["plans\n", "/acme/plans"],
  ]

  with_image(files, 6, () => {
    expect run_command("split image /acme") == printed("""
      Boundary: block 8
      Volume 1 (kept): blocks 0-7, 2 files in 2 blocks, 2 free
      Volume 2 (client): blocks 8-13, 2 files in 2 blocks, 0 free
      Blocks moved: 2
        from the wrong side: 2
        out of the way of the client's tables: 0
        copied for files with names on both sides: 0
      Files with names on both sides: 0

      """)

    scene()
  })
}

test "both halves of a split are sound, and so is a volume whose split was refused" with scenarios {
  with_handover(() => {
    expect run_command("check image") == printed("""
      volume 1 is sound: blocks 0-7, 2 files in 2 blocks, 2 free
      volume 2 is sound: blocks 8-13, 2 files in 2 blocks, 0 free

      """)

    expect run_command("create tight tree --free 3") == CommandResult {}
    expect run_command("split tight /acme")
      == refused("the halves don't both fit: they need 1 more block")
    expect run_command("check tight")
      == printed("volume 1 is sound: blocks 0-10, 4 files in 4 blocks, 3 free\n")
  })
}

test "damage to one of the owner's files doesn't hide damage to the client's" with scenarios {
  with_handover(() => {
    flip([6, 12, 13])
    expect run_command("check image") == damaged("""
      volume 1 is damaged: blocks 0-7, 2 files in 2 blocks, 2 free
        contents: /office/payroll
      volume 2 is damaged: blocks 8-13, 2 files in 2 blocks, 0 free
        contents: /acme/orders
        contents: /acme/plans

      """)
  })
}

test "damage to the owner's tables doesn't hide damage to the client's files" with scenarios {
  with_handover(() => {
    flip([2, 13])
    expect run_command("check image") == damaged("""
      volume 1 is damaged: its tables don't match their checksum
      volume 2 is damaged: blocks 8-13, 2 files in 2 blocks, 0 free
        contents: /acme/plans

      """)
  })
}

test "one bad copy of a header is damage, until resume mends it" with scenarios {
  with_handover(() => {
    sound = run_command("check image")
    block = each(8, 9)
    flip([block])
    expect run_command("check image") == damaged("""
      volume 1 is sound: blocks 0-7, 2 files in 2 blocks, 2 free
      volume 2 is damaged: blocks 8-13, 2 files in 2 blocks, 0 free
        header: block {block}, which `volsplit resume` mends

      """)

    expect run_command("resume image").exit_code == 0
    expect run_command("check image") == sound
  })
}

test "a file that's no image is a damaged volume" with scenarios {
  with_machine(() => {
    write_file("letter.txt", each("This is no image.\n", ""))
    expect run_command("check letter.txt")
      == damaged("volume 1 is damaged: it has no valid header\n")
    expect run_command("list letter.txt")
      == refused("the volume is damaged: it has no valid header")
  })
}

test "a disk error stops check after the earlier volumes' lines, and isn't called damage"
    with scenarios {
  with_handover(() => {
    flip([6, 12, 13])
    whole = run_command("check image")
    var printed_counts = List<Size>()
    for calls in 0..30 {
      main_host().edit_disk((edit disk) => { disk.failing_calls = [calls] })
      result = run_command("check image")
      if result == whole { continue }
      expect result.exit_code == 1 and result.stderr.starts_with("volsplit: image: ")
      expect whole.stdout.starts_with(result.stdout)
      printed_counts.push_unique(result.stdout.lines().size)
    }

    expect printed_counts == [0, 2]
  })
}

test "an image that shrinks once it's open isn't taken for one with bad tables"
    with Fs, Disk, FileInfo, FileControl = FakeDisk.new() {
  image = io.open_to_write("image")
  volume.format(image, 0, tables.encode(catalog.of_paths([], []), 4, 1, 0))
  source = volume.open(image, 0)
  expect examine(source).is_sound
  image.resize(2 * 4096)
  expect examine(source) fails Damage.truncated
}

// ## Generated images
// The model knows what's damaged because it does the damage, so it never reads an image.

// Each path, and how it's shown. That order is neither the catalog's nor that of the raw names.
const names: List<(Text, Text)> = [
  ("a/d/deep", "/a/d/deep"),
  ("a/x", "/a/x"),
  ("a-b", "/a-b"),
  ("b", "/b"),
  ("b c", "/b c"),
  ("b\n", "/b\u{fffd}"),
  ("b\t", "/b\u{fffd}"),
  ("bé", "/bé"),
  ("z", "/z"),
]

data ModelFile {
  names: List<(Text, Text)>,
  size: Size,
  wrong_byte: Size?,  // where its contents are changed
  stray_byte: Size?,  // where its padding is
}

// The last two have the right checksum.
table TableFlaw | reason: Str {
  flipped_bit   | "its tables don't match their checksum"
  wrong_map     | "its free map doesn't match its files"
  extra_byte    | "there are extra bytes after its catalog"
}

// A bad copy has a bit flipped, or else the right checksum and slots that can't fit. An old second
// copy is valid, but is from before a split, so it's larger and has other tables.
type Headers = same | flipped(Size) | impossible(Size) | second_is_old

data ModelVolume { files: List<ModelFile>, free: Size, flaw: TableFlaw?, headers: Headers }

fn draw_volume(edit rng: random.Rng) -> ModelVolume {
  var unused = copy names, files = List<ModelFile>()
  rng.shuffle(edit unused)
  odds = [0.0, 0.2, 0.7][rng.below(3)]
  while unused.size >= 3 and rng.chance(0.85) {
    size = [0, 1, 100, 4095, 4096, 4097, 9000][rng.below(7)]
    end = size.round_up(4096)
    files.push(ModelFile {
      names: unused.split_off(unused.size - [1, 1, 2, 3][rng.below(4)]),
      size,
      wrong_byte: if size > 0 and rng.chance(odds) { rng.below(size) } else { none },
      stray_byte: if size < end and rng.chance(odds) { rng.between(size, end - 1) } else { none },
    })
  }

  flaw = if rng.chance(0.2) { some(TableFlaw.all[rng.below(3)]) } else { none }
  headers: Headers = match rng.below(6) {
    0 => :flipped(rng.below(2))
    1 => :impossible(rng.below(2))
    2 => :second_is_old
    else => :same
  }

  ModelVolume { files, free: rng.below(3), flaw, headers }
}

fn ModelVolume.used(self) -> Size { @files.sum(file => file.size.ceil_div(4096)) }

fn ModelVolume.blocks(self) -> Size { 4 + @used() + @free }

// The blocks are handed out in any order. The free ones and the spare slot hold leftovers.
fn ModelVolume.bytes(self, edit rng: random.Rng, phase: Phase = :settled) -> List<u8> {
  var bytes = List.filled(@blocks() * 4096, u8('?'))
  var unused = List.filled_by(@blocks() - 4, i => u32(4 + i))
  rng.shuffle(edit unused)
  var files = List<File>(), paths: List<(Text, Kind)> = [("a", :folder), ("a/d", :folder)]
  for id, file in @files {
    var stored = List.filled_by(file.size, at => u8(1 + (id + at) % 251))
    checksum = crc.crc32c(0, stored)
    stored.grow_to(file.size.round_up(4096), 0)
    if file.wrong_byte is some(at) { stored[at] ^= 1 }
    if file.stray_byte is some(at) { stored[at] ^= 1 }

    blocks = unused.split_off(unused.size - stored.size / 4096)
    for i, block in blocks {
      bytes[block * 4096..][..4096].copy_from(stored[i * 4096..][..4096])
    }

    files.push(File { size: file.size, checksum, blocks })
    for (path, _) in file.names { paths.push((path, :file(u32(id)))) }
  }

  var made = tables.encode(catalog.of_paths(files, paths), @blocks(), 1, rng.below(2))
  if @flaw == :wrong_map { made.bytes[0] ^= 1 }
  if @flaw == :extra_byte { made.bytes.push(0) }
  tables_checksum = crc.crc32c(0, made.bytes)
  head = Header { ..made.header, tables_bytes: made.bytes.size, tables_checksum, phase }
  if @flaw == :flipped_bit { made.bytes[rng.below(head.tables_bytes)] ^= 1 }

  made.bytes.grow_to(4096, 0)
  bytes[(2 + head.slot) * 4096..][..4096].copy_from(made.bytes)
  bytes[..8192].copy_from(head.encode() + head.encode())
  match @headers {
    :same => {}
    :flipped(block) => bytes[block * 4096 + rng.below(48)] ^= 1
    :impossible(block) => {
      bytes[block * 4096..][..4096].copy_from(Header { ..head, slot_blocks: 1000 }.encode())
    }
    :second_is_old => {
      earlier = Header { ..head, blocks: 1000, slot: head.spare_slot(), phase: :wiping }
      bytes[4096..8192].copy_from(earlier.encode())
    }
  }

  bytes
}

fn lines_for(label: Str, files: [ModelFile]) -> List<Text> {
  files.flat_map(file => file.names).map(name => "  {label}: {name.1}").sorted()
}

fn ModelVolume.lines(self, number: Int, start: Size) -> List<Text> {
  var details = List<Text>()
  if @headers is :flipped(block) | :impossible(block) {
    details.push("  header: block {start + block}, which `volsplit resume` mends")
  }

  if @flaw is some(flaw) {
    return ["volume {number} is damaged: {flaw.reason}"] + details
  }

  details += lines_for("contents", @files.filter(file => file.wrong_byte is not none))
    + lines_for("padding", @files.filter(file => file.stray_byte is not none))
  verdict = if details.is_empty() { "sound" } else { "damaged" }
  sizes = "{@files.size.with_noun("file", "files")} in {@used().with_noun("block", "blocks")}"
  summary = "blocks {start}-{start + @blocks() - 1}, {sizes}, {@free} free"
  ["volume {number} is {verdict}: {summary}"] + details
}

// What follows the image's whole volumes.
type Ending = nothing | no_header | cut_short | exchanging | wiping

// Writes an image of a few volumes, and returns what `check` should say of it.
fn draw_image(ending: Ending, edit rng: random.Rng) -> CommandResult {
  var image = List<u8>(), lines = List<Text>()
  count = rng.between(if ending is :nothing { 1 } else { 0 }, 3)
  for number in 1..=count {
    model = draw_volume(edit rng)
    lines.append(model.lines(number, image.size / 4096))
    image.append(model.bytes(edit rng))
  }

  last = draw_volume(edit rng)
  unreached = draw_volume(edit rng).bytes(edit rng)
  expected = match ending {
    :nothing => {
      if lines.any(line => line.contains(" is damaged: ")) {
        damaged(as_output(lines))
      } else {
        printed(as_output(lines))
      }
    }
    :no_header => {
      var bytes = ModelVolume { ..last, headers: :same }.bytes(edit rng)
      for block in 0..2 { bytes[block * 4096 + rng.below(48)] ^= 1 }
      image.extend((bytes + unreached).first_items([1, 4096, 1 << 20][rng.below(3)]))
      damaged(as_output(lines + ["volume {count + 1} is damaged: it has no valid header"]))
    }
    :cut_short => {
      bytes = last.bytes(edit rng)
      image.extend(bytes[..rng.between(8192, bytes.size - 1)])
      damaged(as_output(lines + ["volume {count + 1} is damaged: the image ends before it does"]))
    }
    :exchanging | :wiping => {
      progress = Progress { rounds_done: 0, plan_checksum: 0 }
      phase: Phase = if ending is :wiping { :wiping } else { :exchanging(progress) }
      image.append(last.bytes(edit rng, phase) + unreached)
      refused("a split was interrupted: finish it with `volsplit resume`", as_output(lines))
    }
  }

  write_file("image", image)
  expected
}

test "check reports just the damage that was done, and changes nothing" (seed: u64) with scenarios {
  var rng = random.new(seed)
  with_machine(() => {
    for ending in Ending.all {
      expected = draw_image(ending, edit rng)
      before = (read_image(), changes_tried())
      expect run_command("check image") == expected
      expect (read_image(), changes_tried()) == before
    }
  })
}

test "resume mends each header that check says it will, whatever else is damaged" (seed: u64)
    with scenarios {
  var rng = random.new(seed)
  with_machine(() => {
    for ending in [Ending.nothing, :no_header, :cut_short] {
      before = draw_image(ending, edit rng).stdout
      _ = run_command("resume image")
      after = run_command("check image").stdout
      expect after.lines().filter(line => line.starts_with("  ")) == before.lines()
        .filter(line => line.starts_with("  ") and not line.starts_with("  header:"))
    }
  })
}

test "a volume that isn't being split has nothing that's marked as held back" with scenarios {
  var contents = catalog.of_paths([], [("a", :folder)])
  contents.set_marks([:unmarked, :held_back])
  made = tables.encode(contents, 4, 1, 0)
  var image = concat([made.header.encode(), made.header.encode(), made.bytes])
  image.grow_to(4 * 4096, 0)
  with_machine(() => {
    write_file("image", image)
    expect run_command("check image")
      == damaged("volume 1 is damaged: an entry is neither a file nor a folder\n")
  })
}
