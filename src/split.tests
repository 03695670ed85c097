// Splits volumes with the real command, and compares all of the outcome with the model.
import codec
import random
import server/scenarios {
  CommandResult, check_concurrent, main_host, power_loss, run_command, write_file,
}
import sha256
import ./testing/commands {
  as_output, changes_tried, no_files, printed, read_image, refused, run_with_output_closed,
  with_machine,
}
import ./testing/images { make_image, neighbor, read_volume }
import ./testing/model { Holds, Model, ModelFile, Shape, most_blocks }
import ./testing/moves { blocks_named }
import ./testing/outcome { check_split }
import ./testing/samples { awkward, crowded, draw_picture, draw_request, gridlock, model_of }

test "a split agrees with the model" (seed: u64) with scenarios {
  var rng = random.new(seed)
  var model = draw_request(each(false, true), edit rng)
  shared = model.files.filter(file => model.is_on(file, false) and model.is_on(file, true))
  copied = shared.sum(file => file.contents.size.ceil_div(4096))
  var spare = [-1, 0, 0, 0, 1, 2, 5, 20][rng.below(8)]
  if each(false, true) {
    model.client_free = rng.between(1, 12)
    if rng.chance(0.8) { spare += model.client_free }
  }

  picture = draw_picture(model, model.overhead(true, most_blocks) + copied + spare, edit rng)
  with_machine(() => {
    before = make_image(model, picture)
    result = run_command(model.split_command())
    if model.first_leak() is some((path, other)) {
      message = "{path} is held back, but the client would get it as {other}"
      expect result == refused(message) and read_volume(model) == before
      return
    }

    if not model.gives_a_file() {
      expect result == refused(no_files) and read_volume(model) == before
      return
    }

    (misplaced, at) = model.best_boundary(before) else {
      missing = model.missing_blocks(before.size / 4096).with_noun("more block", "more blocks")
      message = "the halves don't both fit: they need {missing}"
      expect result == refused(message) and read_volume(model) == before
      return
    }

    after = read_volume(model)
    expect result.exit_code == 0 and after.size == before.size
    check_split(model, at)

    arrivals = List.filled_by(after.size / 4096, block => block).count(block => {
      label = after[block * 4096..].first_items(10)
      label.starts_with("<data") and not before[block * 4096..].starts_with(label)
    })

    lines = result.stdout.lines()
    expect lines[0] == "Boundary: block {neighbor(model).size / 4096 + at}"
    expect lines[2].ends_with(", {model.free_on(true, after.size / 4096 - at)} free")
    expect lines[3] == "Blocks moved: {arrivals}"
    expect lines[4].ends_with(": {misplaced}") and lines[6].ends_with(": {copied}")
    expect lines[5].ends_with(": {arrivals - misplaced - copied}")
    expect lines[7].ends_with(": {shared.size}")
    section = lines[8 + shared.sum(file => 1 + file.paths.size)..]
    expect section.map(line => copy line) == model.held_back_section()
    for file in model.files {
      for path in file.paths {
        line = "    {if model.is_client(path) { "client" } else { "kept" }}: {path}"
        expect lines.has(line) == shared.has(file)
      }
    }
  })
}

test "plan prints what split then does, and each move that it lists is made" (seed: u64)
    with scenarios {
  var rng = random.new(seed)
  var model = draw_request(each(false, true), edit rng)
  if model.first_leak() is not none { model.holds.keeps_shared = true }
  model.client_free = each(0, 7)
  free = model.overhead(true, most_blocks) + model.blocks_on(true) + model.client_free
  picture = draw_picture(model, free, edit rng)
  with_machine(() => {
    _ = make_image(model, picture)
    before = read_image()
    planned = run_command("plan {model.arguments()} --moves")
    expect run_command("{model.split_command()} --moves") == planned
    if not model.gives_a_file() {
      expect planned == refused(no_files)
      return
    }

    expect planned.exit_code == 0
    after = read_image()
    lines = planned.stdout.lines()
    var moved = 0
    for line in lines.filter(line => line.starts_with("  block")) {
      (from, some(to)) = line.cut_text(" to ") else panic("a move has two ends")
      expect blocks_named(after, to) == blocks_named(before, from)
      moved += blocks_named(after, to).size / 4096
    }

    expect lines[3] == "Blocks moved: {moved}"
  })
}

// There are free blocks at both ends, so the kept half may have enough for another split.
test "once a split has succeeded, running it again changes nothing" (seed: u64) with scenarios {
  var rng = random.new(seed)
  model = draw_request(each(false, true), edit rng)
  picture = List.filled(40, u8('.')) + draw_picture(model, 0, edit rng) + List.filled(40, u8('.'))
  with_machine(() => {
    _ = make_image(model, picture)
    if run_command(model.split_command()).exit_code != 0 { return }
    after = read_image()
    again = run_command(model.split_command())
    expect again.exit_code == 1 and read_image() == after
    expect again == refused(no_files) or again.stderr.starts_with("volsplit: the volume has no f")
  })
}

test "those two volumes split correctly" with scenarios {
  picture = each(gridlock, crowded)
  model = model_of(picture, each(Shape {}, awkward))
  with_machine(() => {
    (_, at) = model.best_boundary(make_image(model, picture)) else panic("it fits")
    expect run_command(model.split_command()).exit_code == 0
    check_split(model, at)
  })
}

fn nothing_to_finish(volumes: Str) -> Text {
  """
    There's no split to finish, and the image has {volumes}.
    If a split was interrupted before it began, run it again.

    """
}

// Goes only by what `resume` says, as a user would. The outcome has to be the same, to the byte, as
// that of a split that nothing disturbed.
fn check_recovery(model: Model, picture: Str, disturb: fn()) {
  with_machine(() => {
    _ = make_image(model, picture)
    before = read_image()
    expect run_command(model.split_command()).exit_code == 0
    expected = read_image()

    write_file("image", before)
    main_host().edit_disk((edit disk) => { disk.garbles_torn_writes = true })
    disturb()
    resumed = run_command("resume image")
    expect resumed.exit_code == 0
    (unsplit, done, number) = if model.shape.has_neighbors {
      ("3 volumes", "4 volumes", 2)
    } else {
      ("1 volume", "2 volumes", 1)
    }

    if resumed.stdout == nothing_to_finish(unsplit) {
      expect run_command(model.split_command()).exit_code == 0
    } else {
      expect resumed.stdout == nothing_to_finish(done)
        or resumed.stdout.ends_with("Finished the split of volume {number}.\n")
    }

    power_loss()
    expect read_image() == expected
  })
}

test "a split survives a kill, a power cut or a failing disk at any point" with scenarios {
  picture = each(gridlock, crowded)
  model = model_of(picture, each(Shape {}, awkward))
  check_recovery(model, picture, () => simulate(() => { _ = run_command(model.split_command()) }))
}

// The tables take several blocks in each half, so a power cut can leave them half written.
test "so does one whose tables take several blocks" with scenarios {
  picture = "0.1002.1...1..0.."
  var model = model_of(picture, Shape { slot: each(0, 1) })
  for edit file in model.files { file.paths[0].add("_".repeat(4096)) }
  expect model.slot_blocks() == 4 and model.overhead(true, most_blocks) == 8
  check_recovery(model, picture, () => simulate(() => { _ = run_command("split image /a") }))
}

fn split_until_failure(changes: Int, command: Str = "split image /a") -> CommandResult {
  main_host().edit_disk((edit disk) => { disk.failing_changes = [changes] })
  result = run_command(command)
  main_host().edit_disk((edit disk) => { disk.failing_changes = [] })
  result
}

test "resume says so when the split that sent you to it hadn't begun" with scenarios {
  with_machine(() => {
    before = make_image(model_of(gridlock), gridlock)
    expect split_until_failure(0).stderr.contains("run `volsplit resume`")
    expect run_command("resume image") == printed(nothing_to_finish("1 volume"))
    expect read_image() == before
  })
}

// The writes and syncs of that split, so that the next test fails each of them.
const change_count = 72

test "so does the resume that follows" with scenarios {
  set_time_limit(120s)
  changes = each(0..change_count)
  check_recovery(model_of(gridlock), gridlock, () => {
    expect split_until_failure(changes).stderr.contains("run `volsplit resume`")
    simulate(() => { _ = run_command("resume image") })
  })
}

// These failures are spread over the steps of the split.
test "and the resume of a volume that has neighbors and larger slots" with scenarios {
  set_time_limit(120s)
  changes = each(8, 15, 22, 29, 36, 43, 50, 57)
  model = model_of(gridlock, awkward)
  check_recovery(model, gridlock, () => {
    expect split_until_failure(changes, model.split_command()).exit_code == 1
    simulate(() => { _ = run_command("resume image") })
  })
}

// Each option holds something back, and a FOLDER lies inside a held-back folder.
fn holding_back() -> Model {
  var model = model_of(crowded)
  model.files[0].paths = ["/a/b/c/name-0-0"]
  model.files[1].paths = ["/a/b/name-1-0", "/a/b/c/name-1-1"]
  model.files.push(ModelFile { paths: ["/a/name-3-0"], contents: "" })
  model.chosen.push("/a/b/c")
  model.holds = Holds { keeps: ["/a/b"], patterns: ["name-3*"], keeps_shared: true }
  model
}

test "a split that holds things back survives a kill, a power cut or a failing disk"
    with scenarios {
  model = holding_back()
  check_recovery(model, crowded, () => simulate(() => { _ = run_command(model.split_command()) }))
}

test "resume holds back what the split would have, and reports it" with scenarios {
  model = holding_back()
  with_machine(() => {
    (_, at) = model.best_boundary(make_image(model, crowded)) else panic("it fits")
    planned = run_command("plan {model.arguments()}").stdout
    expect planned.ends_with("""
      Held back: 4
        /a/b/
        /a/b/c/name-1-1
        /a/name-2-0
        /a/name-3-0

      """)
    expect split_until_failure(each(12, 20, 28), model.split_command()).exit_code == 1
    expect run_command("resume image").stdout == planned + "Finished the split of volume 1.\n"
    check_split(model, at)
  })
}

// Without the room, the best boundary here would leave the client just one free block.
const roomy = "000111........"

test "a split that leaves room survives a kill, a power cut or a failing disk" with scenarios {
  model = Model { ..model_of(roomy, each(Shape {}, awkward)), client_free: 3 }
  check_recovery(model, roomy, () => simulate(() => { _ = run_command(model.split_command()) }))
}

test "resume leaves the room that the split would have, even at the second try" with scenarios {
  model = Model { ..model_of(roomy), client_free: 3 }
  with_machine(() => {
    (_, at) = model.best_boundary(make_image(model, roomy)) else panic("it fits")
    expect run_command("plan image /a").stdout.lines()[2].ends_with(", 1 free")
    planned = run_command("plan {model.arguments()}").stdout
    expect planned.lines()[2].ends_with(", 3 free")
    expect split_until_failure(each(12, 20, 28), model.split_command()).exit_code == 1
    expect split_until_failure(each(0..12), "resume image").exit_code == 1
    expect run_command("resume image").stdout == planned + "Finished the split of volume 1.\n"
    check_split(model, at)
  })
}

test "a lost report isn't mistaken for a failed resume" with scenarios {
  with_machine(() => {
    _ = make_image(model_of(gridlock), gridlock)
    _ = split_until_failure(20)
    expect run_with_output_closed("resume image").starts_with("volsplit: the split is done, but")
    expect run_command("check image").stdout.count(" is sound: ") == 2
  })
}

test "a command that can't print says whether it finished a split" with scenarios {
  with_machine(() => {
    _ = make_image(model_of(gridlock), gridlock)
    _ = split_until_failure(each(0..change_count))
    before = run_command("check image")
    message = run_with_output_closed(each("resume image", "split image /a", "plan image /a"))
    after = run_command("check image")
    expect after == before or after.stdout.count(" is sound: ") == 2
    expect message.contains("the split is done") == (after != before)
  })
}

test "the splits of two volumes in one image are both resumed" with scenarios {
  model = model_of(gridlock, Shape { slot: 1 })
  with_machine(() => {
    before = make_image(model, gridlock)
    _ = run_command("split image /a")
    after = read_image()

    write_file("image", before + before)
    expect split_until_failure(20, "split image /a --volume 2").exit_code == 1
    expect split_until_failure(20).exit_code == 1
    expect run_command("resume image").stdout.lines().filter(line => line.starts_with("Finished"))
      == ["Finished the split of volume 1.", "Finished the split of volume 3."]
    expect read_image() == after + after
  })
}

test "a command that runs beside a resume comes before it or after it" with scenarios {
  picture = "000........111"
  with_machine(() => {
    _ = make_image(model_of(picture), picture)
    expect split_until_failure(20).exit_code == 1
    check_concurrent("resume image", each("resume image", "split image /d", "check image"))
  })
}

test "resume mends either copy of a header" with scenarios {
  with_machine(() => {
    before = make_image(model_of(gridlock), gridlock)
    var image = copy before
    image[each(0, 4096)] ^= 1
    write_file("image", image)
    expect run_command("resume image") == printed(nothing_to_finish("1 volume"))
    expect read_image() == before
  })
}

test "a split is resumed even if an earlier volume's tables are damaged" with scenarios {
  model = model_of(gridlock, awkward)
  with_machine(() => {
    (_, at) = model.best_boundary(make_image(model, gridlock)) else panic("it fits")
    var image = read_image()
    image[2 * 4096] ^= 1
    write_file("image", image)
    expect split_until_failure(20, model.split_command()).stderr.contains("run `volsplit resume`")
    expect run_command("resume image").exit_code == 0

    image = read_image()
    image[2 * 4096] ^= 1
    write_file("image", image)
    check_split(model, at)
  })
}

test "a volume that's half split is refused until it's resumed" with scenarios {
  with_machine(() => {
    _ = make_image(model_of(gridlock), gridlock)
    planned = run_command("plan image /a").stdout
    expect split_until_failure(20).exit_code == 1
    halfway = read_image()
    for command in [
      "list image",
      "cat image /d/name-1-0",
      "check image",
      "split image /d",
      "plan image /a",
    ] {
      expect run_command(command).stderr
        == "volsplit: a split was interrupted: finish it with `volsplit resume`\n"
    }

    expect read_image() == halfway
    expect run_command("resume image").stdout == planned + "Finished the split of volume 1.\n"
    expect run_command("resume image") == printed(nothing_to_finish("2 volumes"))
  })
}

// A CRC would be blind to the headers, since each ends with its own.
fn image_hash() -> Text { codec.hex(sha256.sha256(read_image())[..8]) }

// The hashes are of the images that volsplit left, halfway and at the end, before it had `--keep`.
test "a split that an earlier release began is finished as it would have been" with scenarios {
  with_machine(() => {
    _ = make_image(model_of(crowded), crowded)
    expect split_until_failure(20).exit_code == 1
    expect image_hash() == "4664f77e81f3d87b"
    expect run_command("resume image").stdout.ends_with("Finished the split of volume 1.\n")
    expect image_hash() == "446dfb2beeb472d3"
  })
}

// The hashes are of the images that volsplit left, after the first step and at the end, when it
// still began such splits.
test "a split that gives the client no files is finished, if it has begun" with scenarios {
  with_machine(() => {
    _ = make_image(model_of(gridlock), gridlock)
    main_host().run_function(() => {
      image = io.open_to_write("image")
      var target = volume.open(image, 0)
      var whole = target.read_catalog()
      whole.set_marks(whole.entries.map(entry => if entry.name == "ab" {
        :leaving
      } else {
        :unmarked
      }))

      marked = tables.encode(whole, target.header.blocks, 1, 1)
      plan_checksum = checksum_of(plan.make(marked.header, whole, 0))
      target.write_slot(1, marked.bytes)
      target.commit(Header {
        ..marked.header,
        phase: :exchanging(Progress { rounds_done: 0, plan_checksum }),
      })
    })

    expect image_hash() == "107493c5120b961a"
    expect run_command("resume image").stdout
      .contains("(client): blocks 10-13, 0 files in 0 blocks")
    expect image_hash() == "4d6fc1834aad7828"
  })
}

test "a split that was planned differently isn't resumed" with scenarios {
  with_machine(() => {
    _ = make_image(model_of(gridlock), gridlock)
    _ = split_until_failure(20)
    var image = read_image()
    head = header.decode(image[..4096]) else panic("it has a header")
    forged = Header { ..head, phase: :exchanging(Progress { rounds_done: 1, plan_checksum: 0 }) }
    image[..8192].copy_from(forged.encode() + forged.encode())
    write_file("image", image)
    expect run_command("resume image").stderr.contains("doesn't match the plan")
    expect read_image() == image
  })
}

test "change_count is right" with scenarios {
  with_machine(() => {
    _ = make_image(model_of(gridlock), gridlock)
    before = changes_tried()
    _ = run_command("split image /a")
    expect changes_tried() - before == change_count
  })
}
