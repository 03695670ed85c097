// Splits generated volumes with the real command, and compares all of the outcome with a model that
// is written from SPEC.md and FORMAT.md. Each block's contents say whose it is, so the model finds
// blocks in an image without reading its tables.
import crc
import random
import server/scenarios {
  CommandResult, main_host, power_loss, read_file_bytes, run_command, write_file,
}
import ./catalog { File, Kind }
import ./main as program

const folders: List<Text> = ["/a", "/a/b", "/a/b/c", "/ab", "/d"]

data ModelFile { paths: List<Text>, contents: Text }
data Model { files: List<ModelFile>, chosen: List<Text> }

fn labeled_blocks(id: Int, count: Size) -> Text {
  List.filled_by(count, block => "<data {id}.{block}>".pad_end(4096, '~')).join("")
}

fn generate(edit rng: random.Rng) -> Model {
  var files = List<ModelFile>(), chosen = List<Text>()
  for id in 0..rng.below(9) {
    var contents = labeled_blocks(id, rng.below(5)), paths = List<Text>()
    if contents != "" and rng.chance(0.5) { contents.truncate(contents.size - rng.below(4000)) }
    for link in 0..if rng.chance(0.3) { rng.between(2, 3) } else { 1 } {
      folder = if rng.chance(0.2) { "" } else { folders[rng.below(folders.size)][..] }
      paths.push("{folder}/name-{id}-{link}")
    }

    files.push(ModelFile { paths, contents })
  }

  for _ in 0..rng.between(1, 2) { chosen.push(folders[rng.below(folders.size)]) }
  Model { files, chosen }
}

fn Model.is_client(self, path: Str) -> Bool {
  @chosen.any(folder => path == folder or path.starts_with("{folder}/"))
}

fn Model.is_on(self, file: ModelFile, client: Bool) -> Bool {
  file.paths.any(path => @is_client(path) == client)
}

fn Model.blocks_on(self, client: Bool) -> Int {
  @files.filter(file => @is_on(file, client)).sum(file => file.contents.size.ceil_div(4096))
}

// Makes an image from a picture of its data blocks. A digit is the next block of that file, and a
// dot is a free block, in which something like a deleted file is left.
fn Model.make_image(self, picture: [u8]) -> List<u8> {
  var image = List.filled(4 * 4096, u8(0))
  var files = @files.map(file => {
    File { size: file.contents.size, checksum: crc.crc32c(0, file.contents), blocks: [] }
  })

  for letter in picture {
    block = image.size / 4096
    if letter.to_digit(10) is some(id) {
      image.extend(@files[id].contents.bytes[files[id].blocks.size * 4096..].first_items(4096))
      files[id].blocks.push(u32(block))
    } else {
      image.extend("<deleted>")
    }

    image.grow_to((block + 1) * 4096, 0)
  }

  var paths = folders.map(folder => (copy folder[1..], Kind.folder))
  for id, file in @files {
    for path in file.paths { paths.push((path[1..], :file(u32(id)))) }
  }

  made = tables.encode(catalog.of_paths(files, paths), 4 + picture.size, 1, 0)
  image[..8192].copy_from(made.header.encode() + made.header.encode())
  image[8192..][..made.bytes.size].copy_from(made.bytes)
  write_file("image", image)
  image
}

fn Model.draw_picture(self, free: Size, edit rng: random.Rng) -> List<u8> {
  var picture = List<u8>()
  for id, file in @files {
    picture.grow_by(file.contents.size.ceil_div(4096), u8('0' + id))
  }

  rng.shuffle(edit picture)

  // Free blocks that all lie where the client's tables will go leave no holes to swap through.
  is_gap = rng.chance(0.3)
  for _ in 0..free {
    at = if is_gap { min(@blocks_on(false), picture.size) } else { rng.between(0, picture.size) }
    picture.insert(at, '.')
  }

  picture
}

fn read_image() -> List<u8> { read_file_bytes("image") else panic("there's no image") }

// Returns the fewest misplaced blocks, and the lowest boundary that has them. These volumes are so
// small that headers and slots take four blocks in each half.
fn Model.best_boundary(self, image: [u8]) -> (Int, Int)? {
  size = image.size / 4096
  var candidates = List<(Int, Int)>()
  for at in 4 + @blocks_on(false)..=size - 4 - @blocks_on(true) {
    var misplaced = 0
    for block in 0..size {
      for id, file in @files {
        is_here = image[block * 4096..].starts_with("<data {id}.")
        if is_here and not @is_on(file, block >= at) { misplaced += 1 }
      }
    }

    candidates.push((misplaced, at))
  }

  candidates.min()
}

// Checks one half, cut out as an image of its own.
fn Model.check_half(self, half: [u8], client: Bool) {
  write_file("half", half)
  expect run_command("check half").stdout.contains(" in {@blocks_on(client)} block")
  expect not half.contains("<deleted>")

  var listing = List<Text>()
  for folder in folders {
    leads_to_client = @chosen.any(chosen => chosen.starts_with("{folder}/"))
    if @is_client(folder) == client or leads_to_client and client { listing.push("{folder}/") }
  }

  for id, file in @files {
    if not @is_on(file, client) { expect not half.contains("<data {id}.") }
    for path in file.paths {
      if @is_client(path) == client {
        listing.push("{path}\t{file.contents.size}")
        expect run_command("cat half {path}").stdout == file.contents
      } else {
        expect not half.contains(path.cut_last('/').1 else "")
      }
    }
  }

  expect run_command("list half").stdout == listing.sorted().map(line => "{line}\n").join("")
}

fn Model.check_split(self, at: Int) {
  image = read_image()
  @check_half(image[..at * 4096], false)
  @check_half(image[at * 4096..], true)
}

test "a split agrees with the model" (seed: u64) with scenarios {
  var rng = random.new(seed)
  model = generate(edit rng)
  shared = model.files.filter(file => model.is_on(file, false) and model.is_on(file, true))
  copied = shared.sum(file => file.contents.size.ceil_div(4096))
  spare = [-1, 0, 0, 0, 1, 2, 5, 20][rng.below(8)]
  picture = model.draw_picture(4 + copied + spare, edit rng)
  scenarios.run(program.main, autostart: false, () => {
    before = model.make_image(picture)
    result = run_command("split image {model.chosen.join(" ")}")
    (misplaced, at) = model.best_boundary(before) else {
      expect result.stderr.contains("need 1 more block") and read_image() == before
      return
    }

    after = read_image()
    expect result.exit_code == 0 and after.size == before.size
    model.check_split(at)

    arrivals = List.filled_by(after.size / 4096, block => block).count(block => {
      label = after[block * 4096..].first_items(10)
      label.starts_with("<data") and not before[block * 4096..].starts_with(label)
    })

    lines = result.stdout.lines()
    expect lines[0] == "Boundary: block {at}" and lines[3] == "Blocks moved: {arrivals}"
    expect lines[4].ends_with(": {misplaced}") and lines[6].ends_with(": {copied}")
    expect lines[5].ends_with(": {arrivals - misplaced - copied}")
    expect lines[7].ends_with(": {shared.size}")
    for file in model.files {
      for path in file.paths {
        line = "    {if model.is_client(path) { "client" } else { "kept" }}: {path}"
        expect lines.has(line) == shared.has(file)
      }
    }
  })
}

// File 0 is the client's, 1 is kept, and 2, if the picture has it, has names on both sides.
fn model_of(picture: Str) -> Model {
  paths: List<List<Text>> = [["/a/name-0-0"], ["/d/name-1-0"], ["/a/name-2-0", "/d/name-2-1"]]
  files = List.filled_by(3, id => {
    ModelFile { paths: paths[id], contents: labeled_blocks(id, picture.count("{id}")) }
  })

  Model { files, chosen: ["/a"] }
}

const gridlock = "000....111"    // Every block has to cross, and only the buffer can start them.
const crowded = "0.1002.1..1.0"  // Blocks have to be copied, and cleared away for the tables.

test "those two volumes split correctly" with scenarios {
  picture = each(gridlock, crowded)
  model = model_of(picture)
  scenarios.run(program.main, autostart: false, () => {
    (_, at) = model.best_boundary(model.make_image(picture)) else panic("it fits")
    expect run_command("split image /a").exit_code == 0
    model.check_split(at)
  })
}

// The outcome has to be the same, to the byte, as that of a split that nothing disturbed.
fn check_recovery(picture: Str, disturb: fn()) {
  model = model_of(picture)
  scenarios.run(program.main, autostart: false, () => {
    before = model.make_image(picture)
    expect run_command("split image /a").exit_code == 0
    expected = read_image()

    write_file("image", before)
    main_host().edit_disk((edit disk) => { disk.garbles_torn_writes = true })
    disturb()
    expect run_command("resume image").exit_code == 0
    if run_command("list image").stdout.contains("/a/") {
      expect run_command("split image /a").exit_code == 0  // It hadn't begun.
    }

    power_loss()
    expect read_image() == expected
  })
}

test "a split survives a kill, a power cut or a failing disk at any point" with scenarios {
  check_recovery(each(gridlock, crowded), () => simulate(() => {
    _ = run_command("split image /a")
  }))
}

fn split_until_failure(changes: Int) -> CommandResult {
  main_host().edit_disk((edit disk) => { disk.failing_changes = [changes] })
  result = run_command("split image /a")
  main_host().edit_disk((edit disk) => { disk.failing_changes = [] })
  result
}

// The writes and syncs of that split, so that the next test fails each of them.
const change_count = 72

test "so does the resume that follows" with scenarios {
  set_time_limit(120s)
  changes = each(0..change_count)
  check_recovery(gridlock, () => {
    expect split_until_failure(changes).stderr.contains("run `volsplit resume`")
    simulate(() => { _ = run_command("resume image") })
  })
}

test "a volume that's half split is refused until it's resumed" with scenarios {
  scenarios.run(program.main, autostart: false, () => {
    _ = model_of(gridlock).make_image(gridlock)
    planned = run_command("plan image /a").stdout
    expect split_until_failure(20).exit_code == 1
    halfway = read_image()
    for command in [
      "list image",
      "cat image /d/name-1-0",
      "check image",
      "split image /d",
      "plan image /a",
    ] {
      expect run_command(command).stderr
        == "volsplit: a split was interrupted: finish it with `volsplit resume`\n"
    }

    expect read_image() == halfway
    expect run_command("resume image").stdout == planned + "Finished the split of volume 1.\n"
    expect run_command("resume image") == CommandResult {}
  })
}

test "a split that was planned differently isn't resumed" with scenarios {
  scenarios.run(program.main, autostart: false, () => {
    _ = model_of(gridlock).make_image(gridlock)
    _ = split_until_failure(20)
    var image = read_image()
    head = header.decode(image[..4096]) else panic("it has a header")
    forged = Header { ..head, phase: :exchanging(Progress { rounds_done: 1, plan_checksum: 0 }) }
    image[..8192].copy_from(forged.encode() + forged.encode())
    write_file("image", image)
    expect run_command("resume image").stderr.contains("doesn't match the plan")
    expect read_image() == image
  })
}

test "change_count is right" with scenarios {
  scenarios.run(program.main, autostart: false, () => {
    _ = model_of(gridlock).make_image(gridlock)
    before = main_host().edit_disk((edit disk) => disk.changes_tried)
    _ = run_command("split image /a")
    expect main_host().edit_disk((edit disk) => disk.changes_tried) - before == change_count
  })
}
