// Interrupts the real `split`, and has `resume` finish it.
import server/scenarios { check_concurrent, main_host, power_loss, run_command, write_file }
import ./testing/commands { printed, read_image, run_with_output_closed, with_machine }
import ./testing/images { make_image }
import ./testing/interruptions {
  across_the_exchange, across_the_steps, before_any_write, change_count, mid_exchange, run_until,
}
import ./testing/model { Holds, Model, ModelFile, Shape, most_blocks }
import ./testing/outcome { check_split }
import ./testing/samples { awkward, crowded, gridlock, model_of }

fn nothing_to_finish(volumes: Str) -> Text {
  """
    There's no split to finish, and the image has {volumes}.
    If a split was interrupted before it began, run it again.

    """
}

// Goes only by what `resume` says, as a user would. The outcome has to be the same, to the byte, as
// that of a split that nothing disturbed.
fn check_recovery(model: Model, picture: Str, disturb: fn()) {
  with_machine(() => {
    _ = make_image(model, picture)
    before = read_image()
    expect run_command(model.split_command()).exit_code == 0
    expected = read_image()

    write_file("image", before)
    main_host().edit_disk((edit disk) => { disk.garbles_torn_writes = true })
    disturb()
    resumed = run_command("resume image")
    expect resumed.exit_code == 0
    (unsplit, done, number) = if model.shape.has_neighbors {
      ("3 volumes", "4 volumes", 2)
    } else {
      ("1 volume", "2 volumes", 1)
    }

    if resumed.stdout == nothing_to_finish(unsplit) {
      expect run_command(model.split_command()).exit_code == 0
    } else {
      expect resumed.stdout == nothing_to_finish(done)
        or resumed.stdout.ends_with("Finished the split of volume {number}.\n")
    }

    power_loss()
    expect read_image() == expected
  })
}

test "a split survives a kill, a power cut or a failing disk at any point" with scenarios {
  picture = each(gridlock, crowded)
  model = model_of(picture, each(Shape {}, awkward))
  check_recovery(model, picture, () => simulate(() => { _ = run_command(model.split_command()) }))
}

// The tables take several blocks in each half, so a power cut can leave them half written.
test "a split whose tables take several blocks survives a kill, a power cut or a failing disk"
    with scenarios {
  picture = "0.1002.1...1..0.."
  var model = model_of(picture, Shape { slot: each(0, 1) })
  for edit file in model.files { file.paths[0].add("_".repeat(4096)) }
  expect model.slot_blocks() == 4 and model.overhead(true, most_blocks) == 8
  check_recovery(model, picture, () => simulate(() => { _ = run_command("split image /a") }))
}

test "resume says so when the split that sent you to it hadn't begun" with scenarios {
  with_machine(() => {
    before = make_image(model_of(gridlock), gridlock)
    expect run_until(before_any_write, "split image /a").stderr.contains("run `volsplit resume`")
    expect run_command("resume image") == printed(nothing_to_finish("1 volume"))
    expect read_image() == before
  })
}

test "a resume survives a kill, a power cut or a failing disk, wherever the split stopped"
    with scenarios {
  set_time_limit(120s)
  change = each(0..change_count)
  check_recovery(model_of(gridlock), gridlock, () => {
    expect run_until(change, "split image /a").stderr.contains("run `volsplit resume`")
    simulate(() => { _ = run_command("resume image") })
  })
}

test "a resume beside neighbors, with larger slots, survives a kill, a power cut or a failing disk"
    with scenarios {
  set_time_limit(120s)
  change = each(across_the_steps)
  model = model_of(gridlock, awkward)
  check_recovery(model, gridlock, () => {
    expect run_until(change, model.split_command()).exit_code == 1
    simulate(() => { _ = run_command("resume image") })
  })
}

// Each option holds something back, and a FOLDER lies inside a held-back folder.
fn holding_back() -> Model {
  var model = model_of(crowded)
  model.files[0].paths = ["/a/b/c/name-0-0"]
  model.files[1].paths = ["/a/b/name-1-0", "/a/b/c/name-1-1"]
  model.files.push(ModelFile { paths: ["/a/name-3-0"], contents: "" })
  model.chosen.push("/a/b/c")
  model.holds = Holds { keeps: ["/a/b"], patterns: ["name-3*"], keeps_shared: true }
  model
}

test "a split that holds things back survives a kill, a power cut or a failing disk"
    with scenarios {
  model = holding_back()
  check_recovery(model, crowded, () => simulate(() => { _ = run_command(model.split_command()) }))
}

test "resume holds back what the split would have, and reports it" with scenarios {
  model = holding_back()
  with_machine(() => {
    (_, at) = model.best_boundary(make_image(model, crowded)) else panic("it fits")
    planned = run_command("plan {model.arguments()}").stdout
    expect planned.ends_with("""
      Held back: 4
        /a/b/
        /a/b/c/name-1-1
        /a/name-2-0
        /a/name-3-0

      """)
    expect run_until(each(across_the_exchange), model.split_command()).exit_code == 1
    expect run_command("resume image").stdout == planned + "Finished the split of volume 1.\n"
    check_split(model, at)
  })
}

// Without --client-free, the best boundary here would leave the client just one free block.
const free_at_the_end = "000111........"

test "a split with --client-free survives a kill, a power cut or a failing disk" with scenarios {
  model = Model { ..model_of(free_at_the_end, each(Shape {}, awkward)), client_free: 3 }
  check_recovery(model, free_at_the_end, () => simulate(() => {
    _ = run_command(model.split_command())
  }))
}

test "resume leaves the free blocks that the split would have, even at the second try"
    with scenarios {
  model = Model { ..model_of(free_at_the_end), client_free: 3 }
  with_machine(() => {
    (_, at) = model.best_boundary(make_image(model, free_at_the_end)) else panic("it fits")
    expect run_command("plan image /a").stdout.lines()[2].ends_with(", 1 free")
    planned = run_command("plan {model.arguments()}").stdout
    expect planned.lines()[2].ends_with(", 3 free")
    expect run_until(each(across_the_exchange), model.split_command()).exit_code == 1
    expect run_until(each(0..12), "resume image").exit_code == 1
    expect run_command("resume image").stdout == planned + "Finished the split of volume 1.\n"
    check_split(model, at)
  })
}

test "a lost report isn't mistaken for a failed resume" with scenarios {
  with_machine(() => {
    _ = make_image(model_of(gridlock), gridlock)
    _ = run_until(mid_exchange, "split image /a")
    expect run_with_output_closed("resume image").starts_with("volsplit: the split is done, but")
    expect run_command("check image").stdout.count(" is sound: ") == 2
  })
}

test "a command that can't print says whether it finished a split" with scenarios {
  with_machine(() => {
    _ = make_image(model_of(gridlock), gridlock)
    _ = run_until(each(0..change_count), "split image /a")
    before = run_command("check image")
    message = run_with_output_closed(each("resume image", "split image /a", "plan image /a"))
    after = run_command("check image")
    expect after == before or after.stdout.count(" is sound: ") == 2
    expect message.contains("the split is done") == (after != before)
  })
}

test "the splits of two volumes in one image are both resumed" with scenarios {
  model = model_of(gridlock, Shape { slot: 1 })
  with_machine(() => {
    before = make_image(model, gridlock)
    _ = run_command("split image /a")
    after = read_image()

    write_file("image", before + before)
    expect run_until(mid_exchange, "split image /a --volume 2").exit_code == 1
    expect run_until(mid_exchange, "split image /a").exit_code == 1
    expect run_command("resume image").stdout.lines().filter(line => line.starts_with("Finished"))
      == ["Finished the split of volume 1.", "Finished the split of volume 3."]
    expect read_image() == after + after
  })
}

test "a command that runs beside a resume comes before it or after it" with scenarios {
  picture = "000........111"
  with_machine(() => {
    _ = make_image(model_of(picture), picture)
    expect run_until(mid_exchange, "split image /a").exit_code == 1
    check_concurrent("resume image", each("resume image", "split image /d", "check image"))
  })
}

test "resume mends either copy of a header" with scenarios {
  with_machine(() => {
    before = make_image(model_of(gridlock), gridlock)
    var image = copy before
    image[each(0, 4096)] ^= 1
    write_file("image", image)
    expect run_command("resume image") == printed(nothing_to_finish("1 volume"))
    expect read_image() == before
  })
}

test "a split is resumed even if an earlier volume's tables are damaged" with scenarios {
  model = model_of(gridlock, awkward)
  with_machine(() => {
    (_, at) = model.best_boundary(make_image(model, gridlock)) else panic("it fits")
    var image = read_image()
    image[2 * 4096] ^= 1
    write_file("image", image)
    expect run_until(mid_exchange, model.split_command()).stderr.contains("run `volsplit resume`")
    expect run_command("resume image").exit_code == 0

    image = read_image()
    image[2 * 4096] ^= 1
    write_file("image", image)
    check_split(model, at)
  })
}

test "a volume that's half split is refused until it's resumed" with scenarios {
  with_machine(() => {
    _ = make_image(model_of(gridlock), gridlock)
    planned = run_command("plan image /a").stdout
    expect run_until(mid_exchange, "split image /a").exit_code == 1
    halfway = read_image()
    for command in [
      "list image",
      "cat image /d/name-1-0",
      "check image",
      "split image /d",
      "plan image /a",
    ] {
      expect run_command(command).stderr
        == "volsplit: a split was interrupted: finish it with `volsplit resume`\n"
    }

    expect read_image() == halfway
    expect run_command("resume image").stdout == planned + "Finished the split of volume 1.\n"
    expect run_command("resume image") == printed(nothing_to_finish("2 volumes"))
  })
}
