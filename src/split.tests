// Splits generated volumes with the real command, and compares all of the outcome with a model that
// is written from SPEC.md and FORMAT.md. Each block's contents say whose it is, so the model finds
// blocks in an image without reading its tables.
import file_details
import io
import random
import system
import server/scenarios { main_host, read_file_bytes, run_command, write_file }
import ./main as program

const folders: List<Text> = ["/a", "/a/b", "/a/b/c", "/ab", "/d"]

data ModelFile { paths: List<Text>, contents: Text }
data Model { files: List<ModelFile>, chosen: List<Text> }

fn generate(edit rng: random.Rng) -> Model {
  var files = List<ModelFile>(), chosen = List<Text>()
  for id in 0..rng.below(9) {
    var contents = "", paths = List<Text>()
    for block in 0..rng.below(5) { contents.add("<data {id}.{block}>".pad_end(4096, '~')) }
    if contents != "" and rng.chance(0.5) { contents.truncate(contents.size - rng.below(4000)) }
    for link in 0..if rng.chance(0.3) { rng.between(2, 3) } else { 1 } {
      folder = if rng.chance(0.2) { "" } else { folders[rng.below(folders.size)][..] }
      paths.push("{folder}/name-{id}-{link}")
    }

    files.push(ModelFile { paths, contents })
  }

  for _ in 0..rng.between(1, 2) { chosen.push(folders[rng.below(folders.size)]) }
  Model { files, chosen }
}

fn Model.is_client(self, path: Str) -> Bool {
  @chosen.any(folder => path == folder or path.starts_with("{folder}/"))
}

fn Model.is_on(self, file: ModelFile, client: Bool) -> Bool {
  file.paths.any(path => @is_client(path) == client)
}

fn Model.blocks_on(self, client: Bool) -> Int {
  @files.filter(file => @is_on(file, client)).sum(file => file.contents.size.ceil_div(4096))
}

// Makes the image, and leaves something like a deleted file in each of its free blocks.
fn Model.make_image(self, free: Int, seed: u64) -> List<u8> {
  main_host().run_function(() => {
    for folder in folders { io.make_folders(system.any_path("tree{folder}")) }
    for file in @files {
      first = system.any_path("tree{file.paths[0]}")
      io.save(first, file.contents)
      for path in file.paths[1..] {
        file_details.make_hard_link(first, system.any_path("tree{path}"))
      }
    }
  })

  expect run_command("create image tree --free {free} --scatter {seed}").exit_code == 0
  var image = read_image()
  for at in 4 * 4096..image.size by 4096 {
    if image[at] == 0 { image[at..at + 9].copy_from("<deleted>") }
  }

  write_file("image", image)
  image
}

fn read_image() -> List<u8> { read_file_bytes("image") else panic("there's no image") }

// Returns the fewest misplaced blocks, and the lowest boundary that has them. These volumes are so
// small that headers and slots take four blocks in each half.
fn Model.best_boundary(self, image: [u8]) -> (Int, Int)? {
  size = image.size / 4096
  var candidates = List<(Int, Int)>()
  for at in 4 + @blocks_on(false)..=size - 4 - @blocks_on(true) {
    var misplaced = 0
    for block in 0..size {
      for id, file in @files {
        is_here = image[block * 4096..].starts_with("<data {id}.")
        if is_here and not @is_on(file, block >= at) { misplaced += 1 }
      }
    }

    candidates.push((misplaced, at))
  }

  candidates.min()
}

// Checks one half, cut out as an image of its own.
fn Model.check_half(self, half: [u8], client: Bool) {
  write_file("half", half)
  expect run_command("check half").stdout.contains(" in {@blocks_on(client)} block")
  expect not half.contains("<deleted>")

  var listing = List<Text>()
  for folder in folders {
    leads_to_client = @chosen.any(chosen => chosen.starts_with("{folder}/"))
    if @is_client(folder) == client or leads_to_client and client { listing.push("{folder}/") }
  }

  for id, file in @files {
    if not @is_on(file, client) { expect not half.contains("<data {id}.") }
    for path in file.paths {
      if @is_client(path) == client {
        listing.push("{path}\t{file.contents.size}")
        expect run_command("cat half {path}").stdout == file.contents
      } else {
        expect not half.contains(path.cut_last('/').1 else "")
      }
    }
  }

  expect run_command("list half").stdout == listing.sorted().map(line => "{line}\n").join("")
}

fn Model.check_split(self, at: Int) {
  image = read_image()
  @check_half(image[..at * 4096], false)
  @check_half(image[at * 4096..], true)
}

test "a split agrees with the model" (seed: u64) with scenarios {
  var rng = random.new(seed)
  model = generate(edit rng)
  shared = model.files.filter(file => model.is_on(file, false) and model.is_on(file, true))
  copied = shared.sum(file => file.contents.size.ceil_div(4096))
  spare = [-1, 0, 0, 0, 1, 2, 5, 20][rng.below(8)]
  scenarios.run(program.main, autostart: false, () => {
    before = model.make_image(4 + copied + spare, seed)
    result = run_command("split image {model.chosen.join(" ")}")
    (misplaced, at) = model.best_boundary(before) else {
      expect result.stderr.contains("need 1 more block") and read_image() == before
      return
    }

    after = read_image()
    expect result.exit_code == 0 and after.size == before.size
    model.check_split(at)

    arrivals = List.filled_by(after.size / 4096, block => block).count(block => {
      label = after[block * 4096..].first_items(10)
      label.starts_with("<data") and not before[block * 4096..].starts_with(label)
    })

    lines = result.stdout.lines()
    expect lines[0] == "Boundary: block {at}" and lines[3] == "Blocks moved: {arrivals}"
    expect lines[4].ends_with(": {misplaced}") and lines[6].ends_with(": {copied}")
    expect lines[5].ends_with(": {arrivals - misplaced - copied}")
    expect lines[7].ends_with(": {shared.size}")
    for file in model.files {
      for path in file.paths {
        line = "    {if model.is_client(path) { "client" } else { "kept" }}: {path}"
        expect lines.has(line) == shared.has(file)
      }
    }
  })
}
