// Splits volumes with the real command, and compares all of the outcome with the model.
import random
import server/scenarios { run_command }
import ./testing/commands { no_files, read_image, refused, with_machine }
import ./testing/images { make_image, neighbor, read_volume }
import ./testing/model { Shape, most_blocks }
import ./testing/moves { blocks_named }
import ./testing/outcome { check_split }
import ./testing/samples { awkward, crowded, draw_picture, draw_request, gridlock, model_of }

test "a split agrees with the model" (seed: u64) with scenarios {
  var rng = random.new(seed)
  var model = draw_request(each(false, true), edit rng)
  shared = model.files.filter(file => model.is_on(file, false) and model.is_on(file, true))
  copied = shared.sum(file => file.contents.size.ceil_div(4096))
  var spare = [-1, 0, 0, 0, 1, 2, 5, 20][rng.below(8)]
  if each(false, true) {
    model.client_free = rng.between(1, 12)
    if rng.chance(0.8) { spare += model.client_free }
  }

  picture = draw_picture(model, model.overhead(true, most_blocks) + copied + spare, edit rng)
  with_machine(() => {
    before = make_image(model, picture)
    result = run_command(model.split_command())
    if model.first_leak() is some((path, other)) {
      message = "{path} is held back, but the client would get it as {other}"
      expect result == refused(message) and read_volume(model) == before
      return
    }

    if not model.gives_a_file() {
      expect result == refused(no_files) and read_volume(model) == before
      return
    }

    (misplaced, at) = model.best_boundary(before) else {
      missing = model.missing_blocks(before.size / 4096).with_noun("more block", "more blocks")
      message = "the halves don't both fit: they need {missing}"
      expect result == refused(message) and read_volume(model) == before
      return
    }

    after = read_volume(model)
    expect result.exit_code == 0 and after.size == before.size
    check_split(model, at)

    arrivals = List.filled_by(after.size / 4096, block => block).count(block => {
      label = after[block * 4096..].first_items(10)
      label.starts_with("<data") and not before[block * 4096..].starts_with(label)
    })

    lines = result.stdout.lines()
    expect lines[0] == "Boundary: block {neighbor(model).size / 4096 + at}"
    expect lines[2].ends_with(", {model.free_on(true, after.size / 4096 - at)} free")
    expect lines[3] == "Blocks moved: {arrivals}"
    expect lines[4].ends_with(": {misplaced}") and lines[6].ends_with(": {copied}")
    expect lines[5].ends_with(": {arrivals - misplaced - copied}")
    expect lines[7].ends_with(": {shared.size}")
    section = lines[8 + shared.sum(file => 1 + file.paths.size)..]
    expect section.map(line => copy line) == model.held_back_section()
    for file in model.files {
      for path in file.paths {
        line = "    {if model.is_client(path) { "client" } else { "kept" }}: {path}"
        expect lines.has(line) == shared.has(file)
      }
    }
  })
}

test "plan prints what split then does, and each move that it lists is made" (seed: u64)
    with scenarios {
  var rng = random.new(seed)
  var model = draw_request(each(false, true), edit rng)
  if model.first_leak() is not none { model.holds.keeps_shared = true }
  model.client_free = each(0, 7)
  free = model.overhead(true, most_blocks) + model.blocks_on(true) + model.client_free
  picture = draw_picture(model, free, edit rng)
  with_machine(() => {
    _ = make_image(model, picture)
    before = read_image()
    planned = run_command("plan {model.arguments()} --moves")
    expect run_command("{model.split_command()} --moves") == planned
    if not model.gives_a_file() {
      expect planned == refused(no_files)
      return
    }

    expect planned.exit_code == 0
    after = read_image()
    lines = planned.stdout.lines()
    var moved = 0
    for line in lines.filter(line => line.starts_with("  block")) {
      (from, some(to)) = line.cut_text(" to ") else panic("a move has two ends")
      expect blocks_named(after, to) == blocks_named(before, from)
      moved += blocks_named(after, to).size / 4096
    }

    expect lines[3] == "Blocks moved: {moved}"
  })
}

// There are free blocks at both ends, so the kept half may have enough for another split.
test "once a split has succeeded, running it again changes nothing" (seed: u64) with scenarios {
  var rng = random.new(seed)
  model = draw_request(each(false, true), edit rng)
  picture = List.filled(40, u8('.')) + draw_picture(model, 0, edit rng) + List.filled(40, u8('.'))
  with_machine(() => {
    _ = make_image(model, picture)
    if run_command(model.split_command()).exit_code != 0 { return }
    after = read_image()
    again = run_command(model.split_command())
    expect again.exit_code == 1 and read_image() == after
    expect again == refused(no_files) or again.stderr.starts_with("volsplit: the volume has no f")
  })
}

test "a volume with no holes, and one whose blocks have to be copied, split correctly"
    with scenarios {
  picture = each(gridlock, crowded)
  model = model_of(picture, each(Shape {}, awkward))
  with_machine(() => {
    (_, at) = model.best_boundary(make_image(model, picture)) else panic("it fits")
    expect run_command(model.split_command()).exit_code == 0
    check_split(model, at)
  })
}
