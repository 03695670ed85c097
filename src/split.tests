// Splits generated volumes with the real command, and compares all of the outcome with a model that
// is written from SPEC.md, README.md and FORMAT.md. Each block's contents say whose it is, so the
// model finds blocks in an image without reading its tables.
import codec
import crc
import random
import server/scenarios {
  CommandResult, check_concurrent, main_host, power_loss, run_command, write_file,
}
import sha256
import system { Disk, FakeDisk, OpenFile }
import tasks
import ./catalog { File, Kind }
import ./main as program
import ./testing/commands {
  as_output, changes_tried, no_files, printed, read_image, refused, run_with_output_closed,
  with_machine,
}

const folders: List<Text> = ["/a", "/a/b", "/a/b/c", "/ab", "/d"]

data ModelFile { paths: List<Text>, contents: Text }

// How the volume is laid out. With neighbors, it's the second of its image's three.
data Shape { extra_slot_blocks: Size = 0, slot: header.Slot = 0, has_neighbors: Bool = false }

// The options that hold things back. Each pattern has at most one star.
data Holds { keeps: List<Text> = [], patterns: List<Text> = [], keeps_shared: Bool = false }

data Model {
  files: List<ModelFile>,
  chosen: List<Text>,
  shape: Shape,
  holds: Holds = Holds {},
  client_free: Size = 0,
}

const label_size = "name-0-0".size  // A long name repeats its label.

fn labeled_blocks(id: Int, count: Size) -> Text {
  List.filled_by(count, block => "<data {id}.{block}>".pad_end(4096, '~')).join("")
}

fn generate(edit rng: random.Rng) -> Model {
  var files = List<ModelFile>(), chosen = List<Text>()
  has_long_names = rng.chance(0.4)
  for id in 0..rng.below(9) {
    var contents = labeled_blocks(id, rng.below(5)), paths = List<Text>()
    if contents != "" and rng.chance(0.5) { contents.truncate(contents.size - rng.below(4000)) }
    for link in 0..if rng.chance(0.3) { rng.between(2, 3) } else { 1 } {
      folder = if rng.chance(0.2) { "" } else { folders[rng.below(folders.size)][..] }
      name = "name-{id}-{link}".repeat(if has_long_names { rng.between(1, 400) } else { 1 })
      paths.push("{folder}/{name}")
    }

    files.push(ModelFile { paths, contents })
  }

  for _ in 0..rng.between(1, 2) { chosen.push(folders[rng.below(folders.size)]) }
  shape = Shape {
    extra_slot_blocks: rng.below(3),
    slot: rng.below(2),
    has_neighbors: rng.chance(0.5),
  }

  Model { files, chosen, shape }
}

fn Model.paths(self) -> List<Text> { folders + @files.flat_map(file => file.paths) }

const patterns: List<Text> = ["name-1*", "name-2-0", "*-1", "*-0", "a*", "b", "*c", "*", "Name*"]

// No path is both handed over and held back.
fn Model.hold_things_back(edit self, edit rng: random.Rng) {
  if rng.chance(0.5) {
    @chosen.push(if rng.chance(0.3) { "/" } else { "/a" })
  }

  for path in @paths() + ["/"] {
    if rng.chance(0.15) and not @chosen.has(path) { @holds.keeps.push(path) }
  }

  for _ in 0..rng.below(3) { @holds.patterns.push(patterns[rng.below(patterns.size)]) }
  @holds.keeps_shared = rng.chance(0.5)
}

fn is_match(pattern: Str, name: Str) -> Bool {
  (start, some(end)) = pattern.cut('*') else return name == pattern
  name.strip_prefix(start) is some(rest) and rest.ends_with(end)
}

fn folder_of(path: Str) -> Str {
  folder = path.cut_last('/').0
  if folder == "" { "/" } else { folder }
}

type Instruction = hand_over | hold_back | nothing

fn Model.nearest_instruction(self, path: Str) -> Instruction {
  if @chosen.has(path) { return :hand_over }
  if @holds.keeps.has(path) { return :hold_back }
  if path == "/" { return :nothing }
  if @holds.patterns.any(pattern => is_match(pattern, name_in(path))) { return :hold_back }
  @nearest_instruction(folder_of(path))
}

fn Model.is_client(self, path: Str) -> Bool {
  if @holds.keeps_shared and @files.first_where(file => file.paths.has(path)) is some(file) {
    return file.paths.all(name => @nearest_instruction(name) is :hand_over)
  }

  @nearest_instruction(path) is :hand_over
}

// Returns the first held-back name of a file that the client would get, and the client's first.
fn Model.first_leak(self) -> (Text, Text)? {
  var leaks = List<(Text, Text)>()
  for file in @files {
    for path in file.paths.filter(path => @nearest_instruction(path) is :hold_back) {
      for other in file.paths.filter(other => @is_client(other)) { leaks.push((path, other)) }
    }
  }

  leaks.sorted().first()
}

fn Model.held_back_section(self) -> List<Text> {
  paths = @paths().filter(path => not @is_client(path) and @is_client(folder_of(path)))
  if paths.is_empty() { return [] }
  lines = paths.map(path => if folders.has(path) { "  {path}/" } else { "  {path}" })
  ["Held back: {paths.size}"] + lines.sorted()
}

fn Model.is_on(self, file: ModelFile, client: Bool) -> Bool {
  file.paths.any(path => @is_client(path) == client)
}

fn Model.gives_a_file(self) -> Bool { @files.any(file => @is_on(file, true)) }

// Most requests give the client a file, since the rest are refused before there's much to check.
fn draw_request(holds_back: Bool, edit rng: random.Rng) -> Model {
  loop {
    var model = generate(edit rng)
    if holds_back { model.hold_things_back(edit rng) }
    if model.gives_a_file() or rng.chance(0.2) { return model }
  }
}

fn Model.blocks_on(self, client: Bool) -> Int {
  @files.filter(file => @is_on(file, client)).sum(file => file.contents.size.ceil_div(4096))
}

fn Model.folders_on(self, client: Bool) -> List<Text> {
  own = @paths().filter(path => @is_client(path) == client)
  folders.filter(folder => own.any(path => path == folder or path.starts_with("{folder}/")))
}

fn name_in(path: Str) -> Str { path.cut_last('/').1 else "" }

// Returns the blocks of a slot that just holds these files and paths, in a volume of this size.
fn smallest_slot(files: [ModelFile], paths: [Text], volume_blocks: Int) -> Int {
  file_bytes = files.sum(file => 12 + 4 * file.contents.size.ceil_div(4096))
  entry_bytes = 11 + paths.sum(path => 11 + name_in(path).size)
  (volume_blocks.ceil_div(8) + 8 + file_bytes + entry_bytes).ceil_div(4096)
}

// No volume here has more blocks than this.
const most_blocks = 200

fn Model.slot_blocks(self) -> Int {
  smallest_slot(@files, @paths(), most_blocks) + @shape.extra_slot_blocks
}

// Returns the blocks that a half of this size needs for its headers and slots.
fn Model.overhead(self, client: Bool, size: Int) -> Int {
  if not client { return 2 + 2 * @slot_blocks() }
  files = @files.filter(file => @is_on(file, true))
  paths = files.flat_map(file => file.paths).filter(path => @is_client(path))
  2 + 2 * smallest_slot(files, @folders_on(true) + paths, size)
}

fn Model.free_on(self, client: Bool, size: Int) -> Int {
  size - @overhead(client, size) - @blocks_on(client)
}

fn Model.both_fit(self, at: Int, size: Int) -> Bool {
  @free_on(false, at) >= 0 and @free_on(true, size - at) >= @client_free
}

// Returns how many more blocks a volume of this size would need for some boundary to fit.
fn Model.missing_blocks(self, size: Int) -> Int {
  for more in 0..most_blocks {
    for at in 0..=size + more {
      if @both_fit(at, size + more) { return more }
    }
  }

  panic("no volume here is that large")
}

// Something like a deleted file is left wherever a volume has room for it.
fn leftovers(blocks: Size) -> List<u8> { copy "<deleted>".pad_end(64).repeat(blocks * 64).bytes }

// Returns a volume with these tables, whose other blocks have leftovers.
fn lay_out(made: tables.Tables) -> List<u8> {
  var bytes = leftovers(made.header.blocks)
  bytes[..8192].copy_from(made.header.encode() + made.header.encode())
  edit slot = bytes[(2 + made.header.slot * made.header.slot_blocks) * 4096..]
  slot[..made.header.slot_blocks * 4096].fill(0)
  slot[..made.bytes.size].copy_from(made.bytes)
  bytes
}

fn Model.neighbor(self) -> List<u8> {
  if not @shape.has_neighbors { return [] }
  lay_out(tables.encode(catalog.of_paths([], []), 5, 1, 0))
}

fn Model.volume_option(self) -> Str {
  if @shape.has_neighbors { "--volume 2" } else { "" }
}

fn Model.arguments(self) -> Text {
  var words = @chosen + @holds.keeps.map(path => "--keep {path}")
  for pattern in @holds.patterns { words.push("--keep-name {pattern}") }
  if @holds.keeps_shared { words.push("--shared keep") }
  if @client_free > 0 { words.push("--client-free {@client_free}") }
  "image {words.join(" ")} {@volume_option()}"
}

fn Model.split_command(self) -> Text { "split {@arguments()}" }

// Makes an image from a picture of the volume's data blocks, and returns that volume. A digit is
// the next block of that file, and a dot is a free block.
fn Model.make_image(self, picture: [u8]) -> List<u8> {
  data_start = 2 + 2 * @slot_blocks()
  var files = @files.map(file => {
    File { size: file.contents.size, checksum: crc.crc32c(0, file.contents), blocks: [] }
  })

  for i, letter in picture {
    if letter.to_digit(10) is some(id) { files[id].blocks.push(u32(data_start + i)) }
  }

  var paths = folders.map(folder => (copy folder[1..], Kind.folder))
  for id, file in @files {
    for path in file.paths { paths.push((path[1..], :file(u32(id)))) }
  }

  contents = catalog.of_paths(files, paths)
  size = data_start + picture.size
  var bytes = lay_out(tables.encode(contents, size, @slot_blocks(), @shape.slot))
  for id, file in files {
    for i, block in file.blocks {
      piece = @files[id].contents.bytes[i * 4096..].first_items(4096)
      bytes[block * 4096..][..4096].fill(0)
      bytes[block * 4096..][..piece.size].copy_from(piece)
    }
  }

  write_file("image", concat([@neighbor(), bytes, @neighbor()]))
  bytes
}

fn Model.draw_picture(self, free: Size, edit rng: random.Rng) -> List<u8> {
  var picture = List<u8>()
  for id, file in @files {
    picture.grow_by(file.contents.size.ceil_div(4096), u8('0' + id))
  }

  rng.shuffle(edit picture)

  // Free blocks that all lie where the client's tables will go leave no holes to swap through.
  is_gap = rng.chance(0.3)
  for _ in 0..free {
    at = if is_gap { min(@blocks_on(false), picture.size) } else { rng.between(0, picture.size) }
    picture.insert(at, '.')
  }

  picture
}

// Returns what lies between the neighbors, which mustn't have changed.
fn Model.read_volume(self) -> List<u8> {
  image = read_image()
  neighbor = @neighbor()
  expect image.starts_with(neighbor) and image.ends_with(neighbor)
  copy image[neighbor.size..image.size - neighbor.size]
}

// Returns the fewest misplaced blocks, and the lowest boundary that has them.
fn Model.best_boundary(self, image: [u8]) -> (Int, Int)? {
  size = image.size / 4096
  var candidates = List<(Int, Int)>()
  for at in 0..=size {
    if not @both_fit(at, size) { continue }
    var misplaced = 0
    for block in 0..size {
      for id, file in @files {
        is_here = image[block * 4096..].starts_with("<data {id}.")
        if is_here and not @is_on(file, block >= at) { misplaced += 1 }
      }
    }

    candidates.push((misplaced, at))
  }

  candidates.min()
}

// Reads the free map as FORMAT.md says, and compares it with what the blocks hold.
fn check_free_map(half: [u8], data_start: Int) {
  slot_blocks = Int(half.load_le32(12))
  expect half.load_le32(8) == half.size / 4096 and 2 + 2 * slot_blocks == data_start
  map = half[(2 + half.load_le32(16) * slot_blocks) * 4096..]
  for block in 0..half.size / 4096 {
    bytes = half[block * 4096..][..4096]
    is_used = block < data_start or bytes.starts_with("<data")
    expect (map[block / 8] >> (block % 8)) & 1 == Int(is_used)
    expect is_used or bytes == [u8(0); 4096]
  }
}

// Checks one half, cut out as an image of its own.
fn Model.check_half(self, half: [u8], client: Bool) {
  write_file("half", half)
  checked = run_command("check half")
  expect checked.exit_code == 0 and checked.stdout.contains(" in {@blocks_on(client)} block")
  free = @free_on(client, half.size / 4096)
  expect checked.stdout.ends_with(", {free} free\n") and (not client or free >= @client_free)
  expect not half.contains("<deleted>")
  check_free_map(half, @overhead(client, half.size / 4096))

  var listing = @folders_on(client).map(folder => "{folder}/")
  for id, file in @files {
    if not @is_on(file, client) { expect not half.contains("<data {id}.") }
    for path in file.paths {
      if @is_client(path) == client {
        listing.push("{path}\t{file.contents.size}")
        expect run_command("cat half {path}").stdout == file.contents
      } else {
        expect not half.contains(name_in(path)[..label_size])
      }
    }
  }

  expect run_command("list half").stdout == as_output(listing.sorted())
}

fn Model.check_split(self, at: Int) {
  image = @read_volume()
  @check_half(image[..at * 4096], false)
  @check_half(image[at * 4096..], true)
}

test "a split agrees with the model" (seed: u64) with scenarios {
  var rng = random.new(seed)
  var model = draw_request(each(false, true), edit rng)
  shared = model.files.filter(file => model.is_on(file, false) and model.is_on(file, true))
  copied = shared.sum(file => file.contents.size.ceil_div(4096))
  var spare = [-1, 0, 0, 0, 1, 2, 5, 20][rng.below(8)]
  if each(false, true) {
    model.client_free = rng.between(1, 12)
    if rng.chance(0.8) { spare += model.client_free }
  }

  picture = model.draw_picture(model.overhead(true, most_blocks) + copied + spare, edit rng)
  with_machine(() => {
    before = model.make_image(picture)
    result = run_command(model.split_command())
    if model.first_leak() is some((path, other)) {
      message = "{path} is held back, but the client would get it as {other}"
      expect result == refused(message) and model.read_volume() == before
      return
    }

    if not model.gives_a_file() {
      expect result == refused(no_files) and model.read_volume() == before
      return
    }

    (misplaced, at) = model.best_boundary(before) else {
      missing = model.missing_blocks(before.size / 4096).with_noun("more block", "more blocks")
      message = "the halves don't both fit: they need {missing}"
      expect result == refused(message) and model.read_volume() == before
      return
    }

    after = model.read_volume()
    expect result.exit_code == 0 and after.size == before.size
    model.check_split(at)

    arrivals = List.filled_by(after.size / 4096, block => block).count(block => {
      label = after[block * 4096..].first_items(10)
      label.starts_with("<data") and not before[block * 4096..].starts_with(label)
    })

    lines = result.stdout.lines()
    expect lines[0] == "Boundary: block {model.neighbor().size / 4096 + at}"
    expect lines[2].ends_with(", {model.free_on(true, after.size / 4096 - at)} free")
    expect lines[3] == "Blocks moved: {arrivals}"
    expect lines[4].ends_with(": {misplaced}") and lines[6].ends_with(": {copied}")
    expect lines[5].ends_with(": {arrivals - misplaced - copied}")
    expect lines[7].ends_with(": {shared.size}")
    section = lines[8 + shared.sum(file => 1 + file.paths.size)..]
    expect section.map(line => copy line) == model.held_back_section()
    for file in model.files {
      for path in file.paths {
        line = "    {if model.is_client(path) { "client" } else { "kept" }}: {path}"
        expect lines.has(line) == shared.has(file)
      }
    }
  })
}

// Reads "block 4" or "blocks 5-7", and returns the first and the last.
fn range_named(words: Str) -> (Int, Int) {
  (first, last) = (words.trim().cut(' ').1 else "").cut('-')
  from = first.to_int() else panic("it's a number")
  to = (last else first).to_int() else panic("it's a number")
  (from, to)
}

fn blocks_named(image: [u8], words: Str) -> [u8] {
  (from, to) = range_named(words)
  image[from * 4096..(to + 1) * 4096]
}

test "plan prints what split then does, and each move that it lists is made" (seed: u64)
    with scenarios {
  var rng = random.new(seed)
  var model = draw_request(each(false, true), edit rng)
  if model.first_leak() is not none { model.holds.keeps_shared = true }
  model.client_free = each(0, 7)
  free = model.overhead(true, most_blocks) + model.blocks_on(true) + model.client_free
  picture = model.draw_picture(free, edit rng)
  with_machine(() => {
    _ = model.make_image(picture)
    before = read_image()
    planned = run_command("plan {model.arguments()} --moves")
    expect run_command("{model.split_command()} --moves") == planned
    if not model.gives_a_file() {
      expect planned == refused(no_files)
      return
    }

    expect planned.exit_code == 0
    after = read_image()
    lines = planned.stdout.lines()
    var moved = 0
    for line in lines.filter(line => line.starts_with("  block")) {
      (from, some(to)) = line.cut_text(" to ") else panic("a move has two ends")
      expect blocks_named(after, to) == blocks_named(before, from)
      moved += blocks_named(after, to).size / 4096
    }

    expect lines[3] == "Blocks moved: {moved}"
  })
}

// There are free blocks at both ends, so the kept half may have enough for another split.
test "once a split has succeeded, running it again changes nothing" (seed: u64) with scenarios {
  var rng = random.new(seed)
  model = draw_request(each(false, true), edit rng)
  picture = List.filled(40, u8('.')) + model.draw_picture(0, edit rng) + List.filled(40, u8('.'))
  with_machine(() => {
    _ = model.make_image(picture)
    if run_command(model.split_command()).exit_code != 0 { return }
    after = read_image()
    again = run_command(model.split_command())
    expect again.exit_code == 1 and read_image() == after
    expect again == refused(no_files) or again.stderr.starts_with("volsplit: the volume has no f")
  })
}

// File 0 is the client's, 1 is kept, and 2, if the picture has it, has names on both sides.
fn model_of(picture: Str, shape: Shape = Shape {}) -> Model {
  paths: List<List<Text>> = [["/a/name-0-0"], ["/d/name-1-0"], ["/a/name-2-0", "/d/name-2-1"]]
  files = List.filled_by(3, id => {
    ModelFile { paths: paths[id], contents: labeled_blocks(id, picture.count("{id}")) }
  })

  Model { files, chosen: ["/a"], shape }
}

const gridlock = "000....111"    // Every block has to cross, and only the buffer can start them.
const crowded = "0.1002.1..1.0"  // Blocks have to be copied, and cleared away for the tables.

const awkward = Shape { extra_slot_blocks: 1, slot: 1, has_neighbors: true }

test "those two volumes split correctly" with scenarios {
  picture = each(gridlock, crowded)
  model = model_of(picture, each(Shape {}, awkward))
  with_machine(() => {
    (_, at) = model.best_boundary(model.make_image(picture)) else panic("it fits")
    expect run_command(model.split_command()).exit_code == 0
    model.check_split(at)
  })
}

fn nothing_to_finish(volumes: Str) -> Text {
  """
    There's no split to finish, and the image has {volumes}.
    If a split was interrupted before it began, run it again.

    """
}

// Goes only by what `resume` says, as a user would. The outcome has to be the same, to the byte, as
// that of a split that nothing disturbed.
fn Model.check_recovery(self, picture: Str, disturb: fn()) {
  with_machine(() => {
    _ = @make_image(picture)
    before = read_image()
    expect run_command(@split_command()).exit_code == 0
    expected = read_image()

    write_file("image", before)
    main_host().edit_disk((edit disk) => { disk.garbles_torn_writes = true })
    disturb()
    resumed = run_command("resume image")
    expect resumed.exit_code == 0
    (unsplit, done, number) = if @shape.has_neighbors {
      ("3 volumes", "4 volumes", 2)
    } else {
      ("1 volume", "2 volumes", 1)
    }

    if resumed.stdout == nothing_to_finish(unsplit) {
      expect run_command(@split_command()).exit_code == 0
    } else {
      expect resumed.stdout == nothing_to_finish(done)
        or resumed.stdout.ends_with("Finished the split of volume {number}.\n")
    }

    power_loss()
    expect read_image() == expected
  })
}

test "a split survives a kill, a power cut or a failing disk at any point" with scenarios {
  picture = each(gridlock, crowded)
  model = model_of(picture, each(Shape {}, awkward))
  model.check_recovery(picture, () => simulate(() => { _ = run_command(model.split_command()) }))
}

// The tables take several blocks in each half, so a power cut can leave them half written.
test "so does one whose tables take several blocks" with scenarios {
  picture = "0.1002.1...1..0.."
  var model = model_of(picture, Shape { slot: each(0, 1) })
  for edit file in model.files { file.paths[0].add("_".repeat(4096)) }
  expect model.slot_blocks() == 4 and model.overhead(true, most_blocks) == 8
  model.check_recovery(picture, () => simulate(() => { _ = run_command("split image /a") }))
}

fn split_until_failure(changes: Int, command: Str = "split image /a") -> CommandResult {
  main_host().edit_disk((edit disk) => { disk.failing_changes = [changes] })
  result = run_command(command)
  main_host().edit_disk((edit disk) => { disk.failing_changes = [] })
  result
}

test "resume says so when the split that sent you to it hadn't begun" with scenarios {
  with_machine(() => {
    before = model_of(gridlock).make_image(gridlock)
    expect split_until_failure(0).stderr.contains("run `volsplit resume`")
    expect run_command("resume image") == printed(nothing_to_finish("1 volume"))
    expect read_image() == before
  })
}

// The writes and syncs of that split, so that the next test fails each of them.
const change_count = 72

test "so does the resume that follows" with scenarios {
  set_time_limit(120s)
  changes = each(0..change_count)
  model_of(gridlock).check_recovery(gridlock, () => {
    expect split_until_failure(changes).stderr.contains("run `volsplit resume`")
    simulate(() => { _ = run_command("resume image") })
  })
}

// These failures are spread over the steps of the split.
test "and the resume of a volume that has neighbors and larger slots" with scenarios {
  set_time_limit(120s)
  changes = each(8, 15, 22, 29, 36, 43, 50, 57)
  model = model_of(gridlock, awkward)
  model.check_recovery(gridlock, () => {
    expect split_until_failure(changes, model.split_command()).exit_code == 1
    simulate(() => { _ = run_command("resume image") })
  })
}

// Each option holds something back, and a FOLDER lies inside a held-back folder.
fn holding_back() -> Model {
  var model = model_of(crowded)
  model.files[0].paths = ["/a/b/c/name-0-0"]
  model.files[1].paths = ["/a/b/name-1-0", "/a/b/c/name-1-1"]
  model.files.push(ModelFile { paths: ["/a/name-3-0"], contents: "" })
  model.chosen.push("/a/b/c")
  model.holds = Holds { keeps: ["/a/b"], patterns: ["name-3*"], keeps_shared: true }
  model
}

test "a split that holds things back survives a kill, a power cut or a failing disk"
    with scenarios {
  model = holding_back()
  model.check_recovery(crowded, () => simulate(() => { _ = run_command(model.split_command()) }))
}

test "resume holds back what the split would have, and reports it" with scenarios {
  model = holding_back()
  with_machine(() => {
    (_, at) = model.best_boundary(model.make_image(crowded)) else panic("it fits")
    planned = run_command("plan {model.arguments()}").stdout
    expect planned.ends_with("""
      Held back: 4
        /a/b/
        /a/b/c/name-1-1
        /a/name-2-0
        /a/name-3-0

      """)
    expect split_until_failure(each(12, 20, 28), model.split_command()).exit_code == 1
    expect run_command("resume image").stdout == planned + "Finished the split of volume 1.\n"
    model.check_split(at)
  })
}

// Without the room, the best boundary here would leave the client just one free block.
const roomy = "000111........"

test "a split that leaves room survives a kill, a power cut or a failing disk" with scenarios {
  model = Model { ..model_of(roomy, each(Shape {}, awkward)), client_free: 3 }
  model.check_recovery(roomy, () => simulate(() => { _ = run_command(model.split_command()) }))
}

test "resume leaves the room that the split would have, even at the second try" with scenarios {
  model = Model { ..model_of(roomy), client_free: 3 }
  with_machine(() => {
    (_, at) = model.best_boundary(model.make_image(roomy)) else panic("it fits")
    expect run_command("plan image /a").stdout.lines()[2].ends_with(", 1 free")
    planned = run_command("plan {model.arguments()}").stdout
    expect planned.lines()[2].ends_with(", 3 free")
    expect split_until_failure(each(12, 20, 28), model.split_command()).exit_code == 1
    expect split_until_failure(each(0..12), "resume image").exit_code == 1
    expect run_command("resume image").stdout == planned + "Finished the split of volume 1.\n"
    model.check_split(at)
  })
}

test "a lost report isn't mistaken for a failed resume" with scenarios {
  with_machine(() => {
    _ = model_of(gridlock).make_image(gridlock)
    _ = split_until_failure(20)
    expect run_with_output_closed("resume image").starts_with("volsplit: the split is done, but")
    expect run_command("check image").stdout.count(" is sound: ") == 2
  })
}

test "a command that can't print says whether it finished a split" with scenarios {
  with_machine(() => {
    _ = model_of(gridlock).make_image(gridlock)
    _ = split_until_failure(each(0..change_count))
    before = run_command("check image")
    message = run_with_output_closed(each("resume image", "split image /a", "plan image /a"))
    after = run_command("check image")
    expect after == before or after.stdout.count(" is sound: ") == 2
    expect message.contains("the split is done") == (after != before)
  })
}

test "the splits of two volumes in one image are both resumed" with scenarios {
  model = model_of(gridlock, Shape { slot: 1 })
  with_machine(() => {
    before = model.make_image(gridlock)
    _ = run_command("split image /a")
    after = read_image()

    write_file("image", before + before)
    expect split_until_failure(20, "split image /a --volume 2").exit_code == 1
    expect split_until_failure(20).exit_code == 1
    expect run_command("resume image").stdout.lines().filter(line => line.starts_with("Finished"))
      == ["Finished the split of volume 1.", "Finished the split of volume 3."]
    expect read_image() == after + after
  })
}

test "a command that runs beside a resume comes before it or after it" with scenarios {
  picture = "000........111"
  with_machine(() => {
    _ = model_of(picture).make_image(picture)
    expect split_until_failure(20).exit_code == 1
    check_concurrent("resume image", each("resume image", "split image /d", "check image"))
  })
}

test "resume mends either copy of a header" with scenarios {
  with_machine(() => {
    before = model_of(gridlock).make_image(gridlock)
    var image = copy before
    image[each(0, 4096)] ^= 1
    write_file("image", image)
    expect run_command("resume image") == printed(nothing_to_finish("1 volume"))
    expect read_image() == before
  })
}

test "a split is resumed even if an earlier volume's tables are damaged" with scenarios {
  model = model_of(gridlock, awkward)
  with_machine(() => {
    (_, at) = model.best_boundary(model.make_image(gridlock)) else panic("it fits")
    var image = read_image()
    image[2 * 4096] ^= 1
    write_file("image", image)
    expect split_until_failure(20, model.split_command()).stderr.contains("run `volsplit resume`")
    expect run_command("resume image").exit_code == 0

    image = read_image()
    image[2 * 4096] ^= 1
    write_file("image", image)
    model.check_split(at)
  })
}

test "a volume that's half split is refused until it's resumed" with scenarios {
  with_machine(() => {
    _ = model_of(gridlock).make_image(gridlock)
    planned = run_command("plan image /a").stdout
    expect split_until_failure(20).exit_code == 1
    halfway = read_image()
    for command in [
      "list image",
      "cat image /d/name-1-0",
      "check image",
      "split image /d",
      "plan image /a",
    ] {
      expect run_command(command).stderr
        == "volsplit: a split was interrupted: finish it with `volsplit resume`\n"
    }

    expect read_image() == halfway
    expect run_command("resume image").stdout == planned + "Finished the split of volume 1.\n"
    expect run_command("resume image") == printed(nothing_to_finish("2 volumes"))
  })
}

// A CRC would be blind to the headers, since each ends with its own.
fn image_hash() -> Text { codec.hex(sha256.sha256(read_image())[..8]) }

// The hashes are of the images that volsplit left, halfway and at the end, before it had `--keep`.
test "a split that an earlier release began is finished as it would have been" with scenarios {
  with_machine(() => {
    _ = model_of(crowded).make_image(crowded)
    expect split_until_failure(20).exit_code == 1
    expect image_hash() == "4664f77e81f3d87b"
    expect run_command("resume image").stdout.ends_with("Finished the split of volume 1.\n")
    expect image_hash() == "446dfb2beeb472d3"
  })
}

// The hashes are of the images that volsplit left, after the first step and at the end, when it
// still began such splits.
test "a split that gives the client no files is finished, if it has begun" with scenarios {
  with_machine(() => {
    _ = model_of(gridlock).make_image(gridlock)
    main_host().run_function(() => {
      image = io.open_to_write("image")
      var target = volume.open(image, 0)
      var whole = target.read_catalog()
      whole.set_marks(whole.entries.map(entry => if entry.name == "ab" {
        :leaving
      } else {
        :unmarked
      }))

      marked = tables.encode(whole, target.header.blocks, 1, 1)
      plan_checksum = checksum_of(plan.make(marked.header, whole, 0))
      target.write_slot(1, marked.bytes)
      target.commit(Header {
        ..marked.header,
        phase: :exchanging(Progress { rounds_done: 0, plan_checksum }),
      })
    })

    expect image_hash() == "107493c5120b961a"
    expect run_command("resume image").stdout
      .contains("(client): blocks 10-13, 0 files in 0 blocks")
    expect image_hash() == "4d6fc1834aad7828"
  })
}

test "a split that was planned differently isn't resumed" with scenarios {
  with_machine(() => {
    _ = model_of(gridlock).make_image(gridlock)
    _ = split_until_failure(20)
    var image = read_image()
    head = header.decode(image[..4096]) else panic("it has a header")
    forged = Header { ..head, phase: :exchanging(Progress { rounds_done: 1, plan_checksum: 0 }) }
    image[..8192].copy_from(forged.encode() + forged.encode())
    write_file("image", image)
    expect run_command("resume image").stderr.contains("doesn't match the plan")
    expect read_image() == image
  })
}

test "change_count is right" with scenarios {
  with_machine(() => {
    _ = model_of(gridlock).make_image(gridlock)
    before = changes_tried()
    _ = run_command("split image /a")
    expect changes_tried() - before == change_count
  })
}

// Each side has 16 MiB of data, and all of it has to cross. With many free blocks that takes only
// a few rounds, so holding a round, a file or the free blocks in memory would go over the limit.
test "a whole split holds only a small buffer of data"
    with Fs, Disk, FileInfo, FileControl = FakeDisk.new() {
  set_time_limit(120s)
  count = 4096
  files = List.filled_by(2, id => {
    blocks = List.filled_by(count, i => u32(22 + 2 * id * count + i))
    File { size: count * 4096, checksum: 0, blocks }
  })

  contents = catalog.of_paths(files, [("a", :folder), ("a/x", :file(0)), ("y", :file(1))])
  Fs.files["image"] = lay_out(tables.encode(contents, 22 + 3 * count, 10, 0))
  moved = tasks.isolated(limits: tasks.Limits { memory: 3 << 20 }, () => {
    image = io.open_to_write("image")
    var target = volume.open(image, 0)
    split(edit target, Request { folders: ["/a"] }, 0).moves.size
  })

  expect moved == 2 * count
}

// ## Blocks that can't be read

// Fails each read that touches one of these blocks, once it has seen so many writes.
type WornDisk { bad_blocks: List<Int>, writes_left: Int }

fn WornDisk.is_unreadable(self, at: Int, size: Size) -> Bool {
  @writes_left <= 0
    and @bad_blocks.any(block => at < (block + 1) * 4096 and block * 4096 < at + size)
}

WornDisk is Disk {
  forward open,
    open_like,
    open_to_change,
    open_above,
    save_target,
    draft,
    draft_in_turn,
    draft_like,
    create_to_replace,
    publish,
    copy_range,
    sync,
    sync_yielding,
    resize,
    reserve,
    truncate_and_reopen,
    size,
    stat_file,
    lock,
    is_locked,
    sync_parent,
    unlink,
    keep_open,
    free_space,
    close,
    real_path

  fn read_at(self, f: OpenFile, at: Int, edit into: [u8]) -> Disk.read_at {
    if @is_unreadable(at, into.size) { :failed(:other) } else { Disk.read_at(f, at, edit into) }
  }

  fn read_at_yielding(self, f: OpenFile, at: Int, edit into: [u8]) -> Disk.read_at_yielding {
    if @is_unreadable(at, into.size) { return :failed(:other) }
    Disk.read_at_yielding(f, at, edit into)
  }

  fn write_at(edit self, f: OpenFile, at: Int, data: [u8]) -> Disk.write_at {
    @writes_left -= 1
    Disk.write_at(f, at, data)
  }
}

// Has each later command find these blocks of the image unreadable.
fn wear_out(blocks: [Int], after_writes: Int = 0) {
  write_file("wear", ([after_writes] + blocks).map(number => "{number}").join(" "))
}

fn main_on_worn_disk() -> u8 {
  wear = io.read_text("wear") catch e { panic("wear_out comes first: {e}") }
  numbers = wear.words().map(word => word.to_int() else panic("wear_out wrote it"))
  with Disk = WornDisk { bad_blocks: numbers[1..], writes_left: numbers[0] } { program.main() }
}

const disk_error = "the system reported an error"

fn refused_to_move(block: Int, path: Str) -> CommandResult {
  refused("block {block}, of {path}, has to move but can't be read: image: {disk_error}")
}

// The client's file is in blocks 4-6 of the image, and the one that's kept in 11-13.
test "one unreadable block doesn't lock up every file" with scenarios {
  model = model_of(gridlock)
  scenarios.run(main_on_worn_disk, autostart: false, () => {
    before = model.make_image(gridlock)
    wear_out([5])
    expect run_command("split image /a") == refused_to_move(5, "/a/name-0-0")
    expect read_image() == before
    expect run_command("cat image /d/name-1-0").stdout == model.files[1].contents
  })
}

// Returns the blocks that a report with --moves says will move, in order.
fn moving_blocks(report: Str) -> List<Int> {
  report.lines().filter(line => line.starts_with("  block")).flat_map(line => {
    (from, to) = range_named(line.cut_text(" to ").0)
    List.filled_by(to + 1 - from, i => from + i)
  })
}

fn Model.file_at(self, image: [u8], block: Int) -> ModelFile? {
  for id, file in @files {
    if image[block * 4096..].starts_with("<data {id}.") { return file }
  }

  none
}

// Any data blocks may be unreadable, whether they move, stay or are free. A file's last block is
// read for its padding, which mustn't hide a stray byte in another, or a lack of room.
test "a split begins only if it can read what it moves, and other refusals come first" (seed: u64)
    with scenarios {
  var rng = random.new(seed)
  model = draw_request(each(false, true), edit rng)
  free = model.overhead(true, most_blocks)
    + if rng.chance(0.8) { model.blocks_on(true) } else { -1 }
  picture = model.draw_picture(free, edit rng)
  scenarios.run(main_on_worn_disk, autostart: false, () => {
    _ = model.make_image(picture)
    var image = read_image(), bad = List<Int>(), has_bad_tail = false
    odds = [0.05, 0.2, 0.6][rng.below(3)]
    for i, letter in picture {
      block = model.neighbor().size / 4096 + 2 + 2 * model.slot_blocks() + i
      last_byte = block * 4096 + 4095
      is_tail = letter != '.' and image[last_byte] == 0
      if rng.chance(odds) {
        bad.push(block)
        has_bad_tail = has_bad_tail or is_tail
      } else if is_tail and rng.chance(0.1) {
        image[last_byte] = '?'
      }
    }

    write_file("image", image)
    wear_out([])
    healthy = run_command("{model.split_command()} --moves")
    after = read_image()

    write_file("image", image)
    wear_out(bad)
    result = run_command("{model.split_command()} --moves")
    if moving_blocks(healthy.stdout).first_where(block => bad.has(block)) is some(block) {
      file = model.file_at(image, block) else panic("only files' blocks move")
      expect file.paths.any(path => result == refused_to_move(block, path))
      expect read_image() == image
    } else if healthy.exit_code == 0 and has_bad_tail {
      expect result == refused("image: {disk_error}") and read_image() == image
    } else {
      expect result == healthy and read_image() == after
    }
  })
}

test "a block that fails once the split has begun is named, by resume too" with scenarios {
  picture = each(gridlock, crowded)
  model = model_of(picture, each(Shape {}, awkward))
  scenarios.run(main_on_worn_disk, autostart: false, () => {
    (_, at) = model.best_boundary(model.make_image(picture)) else panic("it fits")
    wear_out([])
    before = read_image()
    for block in moving_blocks(run_command("plan {model.arguments()} --moves").stdout) {
      write_file("image", before)
      message = "image (reading block {block}): {disk_error}"
      wear_out([block], after_writes: 1)
      expect run_command(model.split_command())
        == refused("{message}. Once that's mended, run `volsplit resume`")
      expect run_command("resume image") == refused(message)

      wear_out([])
      expect run_command("resume image").exit_code == 0
      model.check_split(at)
    }
  })
}

// The tables were in block 2, so that's the buffer.
test "so is a block of the buffer" with scenarios {
  scenarios.run(main_on_worn_disk, autostart: false, () => {
    _ = model_of(gridlock).make_image(gridlock)
    wear_out([2], after_writes: 1)
    expect run_command("split image /a").stderr.contains("(reading block 2)")
  })
}

test "check and cat stop at an unreadable block" with scenarios {
  scenarios.run(main_on_worn_disk, autostart: false, () => {
    _ = model_of(gridlock).make_image(gridlock)
    wear_out([5])
    expect run_command(each("check image", "cat image /a/name-0-0"))
      == refused("image: {disk_error}")
  })
}
