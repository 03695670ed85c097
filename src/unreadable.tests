// Runs the real commands on volumes that have blocks which can't be read.
import random
import server/scenarios { CommandResult, run_command, write_file }
import ./testing/commands { expect_stopped, read_image, refused }
import ./testing/images { make_image, neighbor }
import ./testing/model { Model, ModelFile, Shape, most_blocks }
import ./testing/moves { moving_blocks }
import ./testing/outcome { check_split }
import ./testing/samples { awkward, crowded, draw_picture, draw_request, gridlock, model_of }
import ./testing/worn_disk { disk_error, wear_out, with_worn_disk }

fn refused_to_move(block: Int, path: Str) -> CommandResult {
  refused("block {block}, of {path}, has to move but can't be read: image: {disk_error}")
}

// The client's file is in blocks 4-6 of the image, and the one that's kept in 11-13.
test "one unreadable block doesn't lock up every file" with scenarios {
  model = model_of(gridlock)
  with_worn_disk(() => {
    before = make_image(model, gridlock)
    wear_out([5])
    expect run_command("split image /a") == refused_to_move(5, "/a/name-0-0")
    expect read_image() == before
    expect run_command("cat image /d/name-1-0").stdout == model.files[1].contents
  })
}

fn file_at(model: Model, image: [u8], block: Int) -> ModelFile? {
  for id, file in model.files {
    if image[block * 4096..].starts_with("<data {id}.") { return file }
  }

  none
}

// Any data blocks may be unreadable, whether they move, stay or are free. A file's last block is
// read for its padding, which mustn't hide a stray byte in another, or a lack of room.
test "a split begins only if it can read what it moves, and other refusals come first" (seed: u64)
    with scenarios {
  var rng = random.new(seed)
  model = draw_request(each(false, true), edit rng)
  free = model.overhead(true, most_blocks)
    + if rng.chance(0.8) { model.blocks_on(true) } else { -1 }
  picture = draw_picture(model, free, edit rng)
  with_worn_disk(() => {
    _ = make_image(model, picture)
    var image = read_image(), bad = List<Int>(), has_bad_tail = false
    odds = [0.05, 0.2, 0.6][rng.below(3)]
    for i, letter in picture {
      block = neighbor(model).size / 4096 + 2 + 2 * model.slot_blocks() + i
      last_byte = block * 4096 + 4095
      is_tail = letter != '.' and image[last_byte] == 0
      if rng.chance(odds) {
        bad.push(block)
        has_bad_tail = has_bad_tail or is_tail
      } else if is_tail and rng.chance(0.1) {
        image[last_byte] = '?'
      }
    }

    write_file("image", image)
    wear_out([])
    healthy = run_command("{model.split_command()} --moves")
    after = read_image()

    write_file("image", image)
    wear_out(bad)
    result = run_command("{model.split_command()} --moves")
    if moving_blocks(healthy.stdout).first_where(block => bad.has(block)) is some(block) {
      file = file_at(model, image, block) else panic("only files' blocks move")
      expect file.paths.any(path => result == refused_to_move(block, path))
      expect read_image() == image
    } else if healthy.exit_code == 0 and has_bad_tail {
      expect result == refused("image: {disk_error}") and read_image() == image
    } else {
      expect result == healthy and read_image() == after
    }
  })
}

test "a block that fails once the split has begun is named, by resume too" with scenarios {
  picture = each(gridlock, crowded)
  model = model_of(picture, each(Shape {}, awkward))
  with_worn_disk(() => {
    (_, at) = model.best_boundary(make_image(model, picture)) else panic("it fits")
    wear_out([])
    before = read_image()
    for block in moving_blocks(run_command("plan {model.arguments()} --moves").stdout) {
      write_file("image", before)
      message = "image (reading block {block}): {disk_error}"
      wear_out([block], after_writes: 1)
      expect run_command(model.split_command())
        == refused("{message}. Once that's mended, run `volsplit resume`")
      expect run_command("resume image") == refused(message)

      wear_out([])
      expect run_command("resume image").exit_code == 0
      check_split(model, at)
    }
  })
}

// The tables were in block 2, so that's the buffer.
test "a block of the buffer that fails during a split is named" with scenarios {
  with_worn_disk(() => {
    _ = make_image(model_of(gridlock), gridlock)
    wear_out([2], after_writes: 1)
    expect run_command("split image /a").stderr.contains("(reading block 2)")
  })
}

test "check and cat stop at an unreadable block" with scenarios {
  with_worn_disk(() => {
    _ = make_image(model_of(gridlock), gridlock)
    wear_out([5])
    expect run_command(each("check image", "cat image /a/name-0-0"))
      == refused("image: {disk_error}")
  })
}

// The client's file ends in block 6, and the one that's kept in 13. Stray bytes come first for
// both.
test "an unreadable last block stops plan before a lack of room does, and split after it"
    with scenarios {
  var model = Model { ..model_of(gridlock), client_free: 1 }
  for edit file in model.files[..2] { file.contents.truncate(3 * 4096 - 1) }
  with_worn_disk(() => {
    _ = make_image(model, gridlock)
    wear_out([6])
    expect run_command("plan {model.arguments()}") == refused("image: {disk_error}")
    expect run_command(model.split_command())
      == refused("the halves don't both fit: they need 1 more block")

    var image = read_image()
    image[14 * 4096 - 1] = '?'
    write_file("image", image)
    expect_stopped(
      "/a",
      refused("the volume is damaged: the last block of /d/name-1-0 isn't padded with zeros"),
    )
  })
}
