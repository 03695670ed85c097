// Splits volumes with the real command, and compares all of the outcome with the model.
import codec
import random
import server/scenarios {
  CommandResult, check_concurrent, main_host, power_loss, run_command, write_file,
}
import sha256
import system { Disk, FakeDisk, OpenFile }
import tasks
import ./catalog { File }
import ./main as program
import ./testing/commands {
  as_output, changes_tried, no_files, printed, read_image, refused, run_with_output_closed,
  with_machine,
}
import ./testing/images { lay_out, make_image, neighbor, read_volume }
import ./testing/model { Holds, Model, ModelFile, Shape, most_blocks }
import ./testing/outcome { check_split }
import ./testing/samples { awkward, crowded, draw_picture, draw_request, gridlock, model_of }

test "a split agrees with the model" (seed: u64) with scenarios {
  var rng = random.new(seed)
  var model = draw_request(each(false, true), edit rng)
  shared = model.files.filter(file => model.is_on(file, false) and model.is_on(file, true))
  copied = shared.sum(file => file.contents.size.ceil_div(4096))
  var spare = [-1, 0, 0, 0, 1, 2, 5, 20][rng.below(8)]
  if each(false, true) {
    model.client_free = rng.between(1, 12)
    if rng.chance(0.8) { spare += model.client_free }
  }

  picture = draw_picture(model, model.overhead(true, most_blocks) + copied + spare, edit rng)
  with_machine(() => {
    before = make_image(model, picture)
    result = run_command(model.split_command())
    if model.first_leak() is some((path, other)) {
      message = "{path} is held back, but the client would get it as {other}"
      expect result == refused(message) and read_volume(model) == before
      return
    }

    if not model.gives_a_file() {
      expect result == refused(no_files) and read_volume(model) == before
      return
    }

    (misplaced, at) = model.best_boundary(before) else {
      missing = model.missing_blocks(before.size / 4096).with_noun("more block", "more blocks")
      message = "the halves don't both fit: they need {missing}"
      expect result == refused(message) and read_volume(model) == before
      return
    }

    after = read_volume(model)
    expect result.exit_code == 0 and after.size == before.size
    check_split(model, at)

    arrivals = List.filled_by(after.size / 4096, block => block).count(block => {
      label = after[block * 4096..].first_items(10)
      label.starts_with("<data") and not before[block * 4096..].starts_with(label)
    })

    lines = result.stdout.lines()
    expect lines[0] == "Boundary: block {neighbor(model).size / 4096 + at}"
    expect lines[2].ends_with(", {model.free_on(true, after.size / 4096 - at)} free")
    expect lines[3] == "Blocks moved: {arrivals}"
    expect lines[4].ends_with(": {misplaced}") and lines[6].ends_with(": {copied}")
    expect lines[5].ends_with(": {arrivals - misplaced - copied}")
    expect lines[7].ends_with(": {shared.size}")
    section = lines[8 + shared.sum(file => 1 + file.paths.size)..]
    expect section.map(line => copy line) == model.held_back_section()
    for file in model.files {
      for path in file.paths {
        line = "    {if model.is_client(path) { "client" } else { "kept" }}: {path}"
        expect lines.has(line) == shared.has(file)
      }
    }
  })
}

// Reads "block 4" or "blocks 5-7", and returns the first and the last.
fn range_named(words: Str) -> (Int, Int) {
  (first, last) = (words.trim().cut(' ').1 else "").cut('-')
  from = first.to_int() else panic("it's a number")
  to = (last else first).to_int() else panic("it's a number")
  (from, to)
}

fn blocks_named(image: [u8], words: Str) -> [u8] {
  (from, to) = range_named(words)
  image[from * 4096..(to + 1) * 4096]
}

test "plan prints what split then does, and each move that it lists is made" (seed: u64)
    with scenarios {
  var rng = random.new(seed)
  var model = draw_request(each(false, true), edit rng)
  if model.first_leak() is not none { model.holds.keeps_shared = true }
  model.client_free = each(0, 7)
  free = model.overhead(true, most_blocks) + model.blocks_on(true) + model.client_free
  picture = draw_picture(model, free, edit rng)
  with_machine(() => {
    _ = make_image(model, picture)
    before = read_image()
    planned = run_command("plan {model.arguments()} --moves")
    expect run_command("{model.split_command()} --moves") == planned
    if not model.gives_a_file() {
      expect planned == refused(no_files)
      return
    }

    expect planned.exit_code == 0
    after = read_image()
    lines = planned.stdout.lines()
    var moved = 0
    for line in lines.filter(line => line.starts_with("  block")) {
      (from, some(to)) = line.cut_text(" to ") else panic("a move has two ends")
      expect blocks_named(after, to) == blocks_named(before, from)
      moved += blocks_named(after, to).size / 4096
    }

    expect lines[3] == "Blocks moved: {moved}"
  })
}

// There are free blocks at both ends, so the kept half may have enough for another split.
test "once a split has succeeded, running it again changes nothing" (seed: u64) with scenarios {
  var rng = random.new(seed)
  model = draw_request(each(false, true), edit rng)
  picture = List.filled(40, u8('.')) + draw_picture(model, 0, edit rng) + List.filled(40, u8('.'))
  with_machine(() => {
    _ = make_image(model, picture)
    if run_command(model.split_command()).exit_code != 0 { return }
    after = read_image()
    again = run_command(model.split_command())
    expect again.exit_code == 1 and read_image() == after
    expect again == refused(no_files) or again.stderr.starts_with("volsplit: the volume has no f")
  })
}

test "those two volumes split correctly" with scenarios {
  picture = each(gridlock, crowded)
  model = model_of(picture, each(Shape {}, awkward))
  with_machine(() => {
    (_, at) = model.best_boundary(make_image(model, picture)) else panic("it fits")
    expect run_command(model.split_command()).exit_code == 0
    check_split(model, at)
  })
}

fn nothing_to_finish(volumes: Str) -> Text {
  """
    There's no split to finish, and the image has {volumes}.
    If a split was interrupted before it began, run it again.

    """
}

// Goes only by what `resume` says, as a user would. The outcome has to be the same, to the byte, as
// that of a split that nothing disturbed.
fn check_recovery(model: Model, picture: Str, disturb: fn()) {
  with_machine(() => {
    _ = make_image(model, picture)
    before = read_image()
    expect run_command(model.split_command()).exit_code == 0
    expected = read_image()

    write_file("image", before)
    main_host().edit_disk((edit disk) => { disk.garbles_torn_writes = true })
    disturb()
    resumed = run_command("resume image")
    expect resumed.exit_code == 0
    (unsplit, done, number) = if model.shape.has_neighbors {
      ("3 volumes", "4 volumes", 2)
    } else {
      ("1 volume", "2 volumes", 1)
    }

    if resumed.stdout == nothing_to_finish(unsplit) {
      expect run_command(model.split_command()).exit_code == 0
    } else {
      expect resumed.stdout == nothing_to_finish(done)
        or resumed.stdout.ends_with("Finished the split of volume {number}.\n")
    }

    power_loss()
    expect read_image() == expected
  })
}

test "a split survives a kill, a power cut or a failing disk at any point" with scenarios {
  picture = each(gridlock, crowded)
  model = model_of(picture, each(Shape {}, awkward))
  check_recovery(model, picture, () => simulate(() => { _ = run_command(model.split_command()) }))
}

// The tables take several blocks in each half, so a power cut can leave them half written.
test "so does one whose tables take several blocks" with scenarios {
  picture = "0.1002.1...1..0.."
  var model = model_of(picture, Shape { slot: each(0, 1) })
  for edit file in model.files { file.paths[0].add("_".repeat(4096)) }
  expect model.slot_blocks() == 4 and model.overhead(true, most_blocks) == 8
  check_recovery(model, picture, () => simulate(() => { _ = run_command("split image /a") }))
}

fn split_until_failure(changes: Int, command: Str = "split image /a") -> CommandResult {
  main_host().edit_disk((edit disk) => { disk.failing_changes = [changes] })
  result = run_command(command)
  main_host().edit_disk((edit disk) => { disk.failing_changes = [] })
  result
}

test "resume says so when the split that sent you to it hadn't begun" with scenarios {
  with_machine(() => {
    before = make_image(model_of(gridlock), gridlock)
    expect split_until_failure(0).stderr.contains("run `volsplit resume`")
    expect run_command("resume image") == printed(nothing_to_finish("1 volume"))
    expect read_image() == before
  })
}

// The writes and syncs of that split, so that the next test fails each of them.
const change_count = 72

test "so does the resume that follows" with scenarios {
  set_time_limit(120s)
  changes = each(0..change_count)
  check_recovery(model_of(gridlock), gridlock, () => {
    expect split_until_failure(changes).stderr.contains("run `volsplit resume`")
    simulate(() => { _ = run_command("resume image") })
  })
}

// These failures are spread over the steps of the split.
test "and the resume of a volume that has neighbors and larger slots" with scenarios {
  set_time_limit(120s)
  changes = each(8, 15, 22, 29, 36, 43, 50, 57)
  model = model_of(gridlock, awkward)
  check_recovery(model, gridlock, () => {
    expect split_until_failure(changes, model.split_command()).exit_code == 1
    simulate(() => { _ = run_command("resume image") })
  })
}

// Each option holds something back, and a FOLDER lies inside a held-back folder.
fn holding_back() -> Model {
  var model = model_of(crowded)
  model.files[0].paths = ["/a/b/c/name-0-0"]
  model.files[1].paths = ["/a/b/name-1-0", "/a/b/c/name-1-1"]
  model.files.push(ModelFile { paths: ["/a/name-3-0"], contents: "" })
  model.chosen.push("/a/b/c")
  model.holds = Holds { keeps: ["/a/b"], patterns: ["name-3*"], keeps_shared: true }
  model
}

test "a split that holds things back survives a kill, a power cut or a failing disk"
    with scenarios {
  model = holding_back()
  check_recovery(model, crowded, () => simulate(() => { _ = run_command(model.split_command()) }))
}

test "resume holds back what the split would have, and reports it" with scenarios {
  model = holding_back()
  with_machine(() => {
    (_, at) = model.best_boundary(make_image(model, crowded)) else panic("it fits")
    planned = run_command("plan {model.arguments()}").stdout
    expect planned.ends_with("""
      Held back: 4
        /a/b/
        /a/b/c/name-1-1
        /a/name-2-0
        /a/name-3-0

      """)
    expect split_until_failure(each(12, 20, 28), model.split_command()).exit_code == 1
    expect run_command("resume image").stdout == planned + "Finished the split of volume 1.\n"
    check_split(model, at)
  })
}

// Without the room, the best boundary here would leave the client just one free block.
const roomy = "000111........"

test "a split that leaves room survives a kill, a power cut or a failing disk" with scenarios {
  model = Model { ..model_of(roomy, each(Shape {}, awkward)), client_free: 3 }
  check_recovery(model, roomy, () => simulate(() => { _ = run_command(model.split_command()) }))
}

test "resume leaves the room that the split would have, even at the second try" with scenarios {
  model = Model { ..model_of(roomy), client_free: 3 }
  with_machine(() => {
    (_, at) = model.best_boundary(make_image(model, roomy)) else panic("it fits")
    expect run_command("plan image /a").stdout.lines()[2].ends_with(", 1 free")
    planned = run_command("plan {model.arguments()}").stdout
    expect planned.lines()[2].ends_with(", 3 free")
    expect split_until_failure(each(12, 20, 28), model.split_command()).exit_code == 1
    expect split_until_failure(each(0..12), "resume image").exit_code == 1
    expect run_command("resume image").stdout == planned + "Finished the split of volume 1.\n"
    check_split(model, at)
  })
}

test "a lost report isn't mistaken for a failed resume" with scenarios {
  with_machine(() => {
    _ = make_image(model_of(gridlock), gridlock)
    _ = split_until_failure(20)
    expect run_with_output_closed("resume image").starts_with("volsplit: the split is done, but")
    expect run_command("check image").stdout.count(" is sound: ") == 2
  })
}

test "a command that can't print says whether it finished a split" with scenarios {
  with_machine(() => {
    _ = make_image(model_of(gridlock), gridlock)
    _ = split_until_failure(each(0..change_count))
    before = run_command("check image")
    message = run_with_output_closed(each("resume image", "split image /a", "plan image /a"))
    after = run_command("check image")
    expect after == before or after.stdout.count(" is sound: ") == 2
    expect message.contains("the split is done") == (after != before)
  })
}

test "the splits of two volumes in one image are both resumed" with scenarios {
  model = model_of(gridlock, Shape { slot: 1 })
  with_machine(() => {
    before = make_image(model, gridlock)
    _ = run_command("split image /a")
    after = read_image()

    write_file("image", before + before)
    expect split_until_failure(20, "split image /a --volume 2").exit_code == 1
    expect split_until_failure(20).exit_code == 1
    expect run_command("resume image").stdout.lines().filter(line => line.starts_with("Finished"))
      == ["Finished the split of volume 1.", "Finished the split of volume 3."]
    expect read_image() == after + after
  })
}

test "a command that runs beside a resume comes before it or after it" with scenarios {
  picture = "000........111"
  with_machine(() => {
    _ = make_image(model_of(picture), picture)
    expect split_until_failure(20).exit_code == 1
    check_concurrent("resume image", each("resume image", "split image /d", "check image"))
  })
}

test "resume mends either copy of a header" with scenarios {
  with_machine(() => {
    before = make_image(model_of(gridlock), gridlock)
    var image = copy before
    image[each(0, 4096)] ^= 1
    write_file("image", image)
    expect run_command("resume image") == printed(nothing_to_finish("1 volume"))
    expect read_image() == before
  })
}

test "a split is resumed even if an earlier volume's tables are damaged" with scenarios {
  model = model_of(gridlock, awkward)
  with_machine(() => {
    (_, at) = model.best_boundary(make_image(model, gridlock)) else panic("it fits")
    var image = read_image()
    image[2 * 4096] ^= 1
    write_file("image", image)
    expect split_until_failure(20, model.split_command()).stderr.contains("run `volsplit resume`")
    expect run_command("resume image").exit_code == 0

    image = read_image()
    image[2 * 4096] ^= 1
    write_file("image", image)
    check_split(model, at)
  })
}

test "a volume that's half split is refused until it's resumed" with scenarios {
  with_machine(() => {
    _ = make_image(model_of(gridlock), gridlock)
    planned = run_command("plan image /a").stdout
    expect split_until_failure(20).exit_code == 1
    halfway = read_image()
    for command in [
      "list image",
      "cat image /d/name-1-0",
      "check image",
      "split image /d",
      "plan image /a",
    ] {
      expect run_command(command).stderr
        == "volsplit: a split was interrupted: finish it with `volsplit resume`\n"
    }

    expect read_image() == halfway
    expect run_command("resume image").stdout == planned + "Finished the split of volume 1.\n"
    expect run_command("resume image") == printed(nothing_to_finish("2 volumes"))
  })
}

// A CRC would be blind to the headers, since each ends with its own.
fn image_hash() -> Text { codec.hex(sha256.sha256(read_image())[..8]) }

// The hashes are of the images that volsplit left, halfway and at the end, before it had `--keep`.
test "a split that an earlier release began is finished as it would have been" with scenarios {
  with_machine(() => {
    _ = make_image(model_of(crowded), crowded)
    expect split_until_failure(20).exit_code == 1
    expect image_hash() == "4664f77e81f3d87b"
    expect run_command("resume image").stdout.ends_with("Finished the split of volume 1.\n")
    expect image_hash() == "446dfb2beeb472d3"
  })
}

// The hashes are of the images that volsplit left, after the first step and at the end, when it
// still began such splits.
test "a split that gives the client no files is finished, if it has begun" with scenarios {
  with_machine(() => {
    _ = make_image(model_of(gridlock), gridlock)
    main_host().run_function(() => {
      image = io.open_to_write("image")
      var target = volume.open(image, 0)
      var whole = target.read_catalog()
      whole.set_marks(whole.entries.map(entry => if entry.name == "ab" {
        :leaving
      } else {
        :unmarked
      }))

      marked = tables.encode(whole, target.header.blocks, 1, 1)
      plan_checksum = checksum_of(plan.make(marked.header, whole, 0))
      target.write_slot(1, marked.bytes)
      target.commit(Header {
        ..marked.header,
        phase: :exchanging(Progress { rounds_done: 0, plan_checksum }),
      })
    })

    expect image_hash() == "107493c5120b961a"
    expect run_command("resume image").stdout
      .contains("(client): blocks 10-13, 0 files in 0 blocks")
    expect image_hash() == "4d6fc1834aad7828"
  })
}

test "a split that was planned differently isn't resumed" with scenarios {
  with_machine(() => {
    _ = make_image(model_of(gridlock), gridlock)
    _ = split_until_failure(20)
    var image = read_image()
    head = header.decode(image[..4096]) else panic("it has a header")
    forged = Header { ..head, phase: :exchanging(Progress { rounds_done: 1, plan_checksum: 0 }) }
    image[..8192].copy_from(forged.encode() + forged.encode())
    write_file("image", image)
    expect run_command("resume image").stderr.contains("doesn't match the plan")
    expect read_image() == image
  })
}

test "change_count is right" with scenarios {
  with_machine(() => {
    _ = make_image(model_of(gridlock), gridlock)
    before = changes_tried()
    _ = run_command("split image /a")
    expect changes_tried() - before == change_count
  })
}

// Each side has 16 MiB of data, and all of it has to cross. With many free blocks that takes only
// a few rounds, so holding a round, a file or the free blocks in memory would go over the limit.
test "a whole split holds only a small buffer of data"
    with Fs, Disk, FileInfo, FileControl = FakeDisk.new() {
  set_time_limit(120s)
  count = 4096
  files = List.filled_by(2, id => {
    blocks = List.filled_by(count, i => u32(22 + 2 * id * count + i))
    File { size: count * 4096, checksum: 0, blocks }
  })

  contents = catalog.of_paths(files, [("a", :folder), ("a/x", :file(0)), ("y", :file(1))])
  Fs.files["image"] = lay_out(tables.encode(contents, 22 + 3 * count, 10, 0))
  moved = tasks.isolated(limits: tasks.Limits { memory: 3 << 20 }, () => {
    image = io.open_to_write("image")
    var target = volume.open(image, 0)
    split(edit target, Request { folders: ["/a"] }, 0).moves.size
  })

  expect moved == 2 * count
}

// ## Blocks that can't be read

// Fails each read that touches one of these blocks, once it has seen so many writes.
type WornDisk { bad_blocks: List<Int>, writes_left: Int }

fn WornDisk.is_unreadable(self, at: Int, size: Size) -> Bool {
  @writes_left <= 0
    and @bad_blocks.any(block => at < (block + 1) * 4096 and block * 4096 < at + size)
}

WornDisk is Disk {
  forward open,
    open_like,
    open_to_change,
    open_above,
    save_target,
    draft,
    draft_in_turn,
    draft_like,
    create_to_replace,
    publish,
    copy_range,
    sync,
    sync_yielding,
    resize,
    reserve,
    truncate_and_reopen,
    size,
    stat_file,
    lock,
    is_locked,
    sync_parent,
    unlink,
    keep_open,
    free_space,
    close,
    real_path

  fn read_at(self, f: OpenFile, at: Int, edit into: [u8]) -> Disk.read_at {
    if @is_unreadable(at, into.size) { :failed(:other) } else { Disk.read_at(f, at, edit into) }
  }

  fn read_at_yielding(self, f: OpenFile, at: Int, edit into: [u8]) -> Disk.read_at_yielding {
    if @is_unreadable(at, into.size) { return :failed(:other) }
    Disk.read_at_yielding(f, at, edit into)
  }

  fn write_at(edit self, f: OpenFile, at: Int, data: [u8]) -> Disk.write_at {
    @writes_left -= 1
    Disk.write_at(f, at, data)
  }
}

// Has each later command find these blocks of the image unreadable.
fn wear_out(blocks: [Int], after_writes: Int = 0) {
  write_file("wear", ([after_writes] + blocks).map(number => "{number}").join(" "))
}

fn main_on_worn_disk() -> u8 {
  wear = io.read_text("wear") catch e { panic("wear_out comes first: {e}") }
  numbers = wear.words().map(word => word.to_int() else panic("wear_out wrote it"))
  with Disk = WornDisk { bad_blocks: numbers[1..], writes_left: numbers[0] } { program.main() }
}

const disk_error = "the system reported an error"

fn refused_to_move(block: Int, path: Str) -> CommandResult {
  refused("block {block}, of {path}, has to move but can't be read: image: {disk_error}")
}

// The client's file is in blocks 4-6 of the image, and the one that's kept in 11-13.
test "one unreadable block doesn't lock up every file" with scenarios {
  model = model_of(gridlock)
  scenarios.run(main_on_worn_disk, autostart: false, () => {
    before = make_image(model, gridlock)
    wear_out([5])
    expect run_command("split image /a") == refused_to_move(5, "/a/name-0-0")
    expect read_image() == before
    expect run_command("cat image /d/name-1-0").stdout == model.files[1].contents
  })
}

// Returns the blocks that a report with --moves says will move, in order.
fn moving_blocks(report: Str) -> List<Int> {
  report.lines().filter(line => line.starts_with("  block")).flat_map(line => {
    (from, to) = range_named(line.cut_text(" to ").0)
    List.filled_by(to + 1 - from, i => from + i)
  })
}

fn file_at(model: Model, image: [u8], block: Int) -> ModelFile? {
  for id, file in model.files {
    if image[block * 4096..].starts_with("<data {id}.") { return file }
  }

  none
}

// Any data blocks may be unreadable, whether they move, stay or are free. A file's last block is
// read for its padding, which mustn't hide a stray byte in another, or a lack of room.
test "a split begins only if it can read what it moves, and other refusals come first" (seed: u64)
    with scenarios {
  var rng = random.new(seed)
  model = draw_request(each(false, true), edit rng)
  free = model.overhead(true, most_blocks)
    + if rng.chance(0.8) { model.blocks_on(true) } else { -1 }
  picture = draw_picture(model, free, edit rng)
  scenarios.run(main_on_worn_disk, autostart: false, () => {
    _ = make_image(model, picture)
    var image = read_image(), bad = List<Int>(), has_bad_tail = false
    odds = [0.05, 0.2, 0.6][rng.below(3)]
    for i, letter in picture {
      block = neighbor(model).size / 4096 + 2 + 2 * model.slot_blocks() + i
      last_byte = block * 4096 + 4095
      is_tail = letter != '.' and image[last_byte] == 0
      if rng.chance(odds) {
        bad.push(block)
        has_bad_tail = has_bad_tail or is_tail
      } else if is_tail and rng.chance(0.1) {
        image[last_byte] = '?'
      }
    }

    write_file("image", image)
    wear_out([])
    healthy = run_command("{model.split_command()} --moves")
    after = read_image()

    write_file("image", image)
    wear_out(bad)
    result = run_command("{model.split_command()} --moves")
    if moving_blocks(healthy.stdout).first_where(block => bad.has(block)) is some(block) {
      file = file_at(model, image, block) else panic("only files' blocks move")
      expect file.paths.any(path => result == refused_to_move(block, path))
      expect read_image() == image
    } else if healthy.exit_code == 0 and has_bad_tail {
      expect result == refused("image: {disk_error}") and read_image() == image
    } else {
      expect result == healthy and read_image() == after
    }
  })
}

test "a block that fails once the split has begun is named, by resume too" with scenarios {
  picture = each(gridlock, crowded)
  model = model_of(picture, each(Shape {}, awkward))
  scenarios.run(main_on_worn_disk, autostart: false, () => {
    (_, at) = model.best_boundary(make_image(model, picture)) else panic("it fits")
    wear_out([])
    before = read_image()
    for block in moving_blocks(run_command("plan {model.arguments()} --moves").stdout) {
      write_file("image", before)
      message = "image (reading block {block}): {disk_error}"
      wear_out([block], after_writes: 1)
      expect run_command(model.split_command())
        == refused("{message}. Once that's mended, run `volsplit resume`")
      expect run_command("resume image") == refused(message)

      wear_out([])
      expect run_command("resume image").exit_code == 0
      check_split(model, at)
    }
  })
}

// The tables were in block 2, so that's the buffer.
test "so is a block of the buffer" with scenarios {
  scenarios.run(main_on_worn_disk, autostart: false, () => {
    _ = make_image(model_of(gridlock), gridlock)
    wear_out([2], after_writes: 1)
    expect run_command("split image /a").stderr.contains("(reading block 2)")
  })
}

test "check and cat stop at an unreadable block" with scenarios {
  scenarios.run(main_on_worn_disk, autostart: false, () => {
    _ = make_image(model_of(gridlock), gridlock)
    wear_out([5])
    expect run_command(each("check image", "cat image /a/name-0-0"))
      == refused("image: {disk_error}")
  })
}
