// Volumes and requests to try. A picture shows a volume's data blocks: a digit is the next block of
// that file, and a dot is a free block.
import random
import ./model { Model, ModelFile, Shape, folders }

pub const label_size = "name-0-0".size  // A long name repeats its label.

fn labeled_blocks(id: Int, count: Size) -> Text {
  List.filled_by(count, block => "<data {id}.{block}>".pad_end(4096, '~')).join("")
}

// ## Worked by hand

// File 0 is the client's, 1 is kept, and 2, if the picture has it, has names on both sides.
pub fn model_of(picture: Str, shape: Shape = Shape {}) -> Model {
  paths: List<List<Text>> = [["/a/name-0-0"], ["/d/name-1-0"], ["/a/name-2-0", "/d/name-2-1"]]
  files = List.filled_by(3, id => {
    ModelFile { paths: paths[id], contents: labeled_blocks(id, picture.count("{id}")) }
  })

  Model { files, chosen: ["/a"], shape }
}

pub const gridlock = "000....111"  // Every block has to cross, and only the buffer can start them.
pub const crowded = "0.1002.1..1.0"  // Blocks have to be copied, and cleared away for the tables.

pub const awkward = Shape { extra_slot_blocks: 1, slot: 1, has_neighbors: true }

// ## Generated

fn generate(edit rng: random.Rng) -> Model {
  var files = List<ModelFile>(), chosen = List<Text>()
  has_long_names = rng.chance(0.4)
  for id in 0..rng.below(9) {
    var contents = labeled_blocks(id, rng.below(5)), paths = List<Text>()
    if contents != "" and rng.chance(0.5) { contents.truncate(contents.size - rng.below(4000)) }
    for link in 0..if rng.chance(0.3) { rng.between(2, 3) } else { 1 } {
      folder = if rng.chance(0.2) { "" } else { folders[rng.below(folders.size)][..] }
      name = "name-{id}-{link}".repeat(if has_long_names { rng.between(1, 400) } else { 1 })
      paths.push("{folder}/{name}")
    }

    files.push(ModelFile { paths, contents })
  }

  for _ in 0..rng.between(1, 2) { chosen.push(folders[rng.below(folders.size)]) }
  shape = Shape {
    extra_slot_blocks: rng.below(3),
    slot: rng.below(2),
    has_neighbors: rng.chance(0.5),
  }

  Model { files, chosen, shape }
}

const patterns: List<Text> = ["name-1*", "name-2-0", "*-1", "*-0", "a*", "b", "*c", "*", "Name*"]

// No path is both handed over and held back.
fn hold_things_back(edit model: Model, edit rng: random.Rng) {
  if rng.chance(0.5) {
    model.chosen.push(if rng.chance(0.3) { "/" } else { "/a" })
  }

  for path in model.paths() + ["/"] {
    if rng.chance(0.15) and not model.chosen.has(path) { model.holds.keeps.push(path) }
  }

  for _ in 0..rng.below(3) {
    model.holds.patterns.push(patterns[rng.below(patterns.size)])
  }

  model.holds.keeps_shared = rng.chance(0.5)
}

// Most requests give the client a file, since the rest are refused before there's much to check.
pub fn draw_request(holds_back: Bool, edit rng: random.Rng) -> Model {
  loop {
    var model = generate(edit rng)
    if holds_back { hold_things_back(edit model, edit rng) }
    if model.gives_a_file() or rng.chance(0.2) { return model }
  }
}

pub fn draw_picture(model: Model, free: Size, edit rng: random.Rng) -> List<u8> {
  var picture = List<u8>()
  for id, file in model.files {
    picture.grow_by(file.contents.size.ceil_div(4096), u8('0' + id))
  }

  rng.shuffle(edit picture)

  // Free blocks that all lie where the client's tables will go leave no holes to swap through.
  is_gap = rng.chance(0.3)
  for _ in 0..free {
    at = if is_gap {
      min(model.blocks_on(false), picture.size)
    } else {
      rng.between(0, picture.size)
    }

    picture.insert(at, '.')
  }

  picture
}
