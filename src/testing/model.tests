// What a split should do, written from SPEC.md, README.md and FORMAT.md, and not from the code.
// Each block's contents say whose it is, so the model finds blocks without reading any tables.
import ../header { Slot }

pub const folders: List<Text> = ["/a", "/a/b", "/a/b/c", "/ab", "/d"]

pub data ModelFile { paths: List<Text>, contents: Text }

// How the volume is laid out. With neighbors, it's the second of its image's three.
pub data Shape { extra_slot_blocks: Size = 0, slot: Slot = 0, has_neighbors: Bool = false }

// The options that hold things back. Each pattern has at most one star.
pub data Holds { keeps: List<Text> = [], patterns: List<Text> = [], keeps_shared: Bool = false }

pub data Model {
  files: List<ModelFile>,
  chosen: List<Text>,
  shape: Shape,
  holds: Holds = Holds {},
  client_free: Size = 0,
}

pub fn Model.paths(self) -> List<Text> { folders + @files.flat_map(file => file.paths) }

fn Model.volume_option(self) -> Str {
  if @shape.has_neighbors { "--volume 2" } else { "" }
}

pub fn Model.arguments(self) -> Text {
  var words = @chosen + @holds.keeps.map(path => "--keep {path}")
  for pattern in @holds.patterns { words.push("--keep-name {pattern}") }
  if @holds.keeps_shared { words.push("--shared keep") }
  if @client_free > 0 { words.push("--client-free {@client_free}") }
  "image {words.join(" ")} {@volume_option()}"
}

pub fn Model.split_command(self) -> Text { "split {@arguments()}" }

// ## Which side each path belongs on

fn is_match(pattern: Str, name: Str) -> Bool {
  (start, some(end)) = pattern.cut('*') else return name == pattern
  name.strip_prefix(start) is some(rest) and rest.ends_with(end)
}

fn folder_of(path: Str) -> Str {
  folder = path.cut_last('/').0
  if folder == "" { "/" } else { folder }
}

pub fn name_in(path: Str) -> Str { path.cut_last('/').1 else "" }

type Instruction = hand_over | hold_back | nothing

fn Model.nearest_instruction(self, path: Str) -> Instruction {
  if @chosen.has(path) { return :hand_over }
  if @holds.keeps.has(path) { return :hold_back }
  if path == "/" { return :nothing }
  if @holds.patterns.any(pattern => is_match(pattern, name_in(path))) { return :hold_back }
  @nearest_instruction(folder_of(path))
}

pub fn Model.is_client(self, path: Str) -> Bool {
  if @holds.keeps_shared and @files.first_where(file => file.paths.has(path)) is some(file) {
    return file.paths.all(name => @nearest_instruction(name) is :hand_over)
  }

  @nearest_instruction(path) is :hand_over
}

// Returns the first held-back name of a file that the client would get, and the client's first.
pub fn Model.first_leak(self) -> (Text, Text)? {
  var leaks = List<(Text, Text)>()
  for file in @files {
    for path in file.paths.filter(path => @nearest_instruction(path) is :hold_back) {
      for other in file.paths.filter(other => @is_client(other)) { leaks.push((path, other)) }
    }
  }

  leaks.sorted().first()
}

pub fn Model.held_back_section(self) -> List<Text> {
  paths = @paths().filter(path => not @is_client(path) and @is_client(folder_of(path)))
  if paths.is_empty() { return [] }
  lines = paths.map(path => if folders.has(path) { "  {path}/" } else { "  {path}" })
  ["Held back: {paths.size}"] + lines.sorted()
}

pub fn Model.is_on(self, file: ModelFile, client: Bool) -> Bool {
  file.paths.any(path => @is_client(path) == client)
}

pub fn Model.gives_a_file(self) -> Bool { @files.any(file => @is_on(file, true)) }

pub fn Model.blocks_on(self, client: Bool) -> Int {
  @files.filter(file => @is_on(file, client)).sum(file => file.contents.size.ceil_div(4096))
}

pub fn Model.folders_on(self, client: Bool) -> List<Text> {
  own = @paths().filter(path => @is_client(path) == client)
  folders.filter(folder => own.any(path => path == folder or path.starts_with("{folder}/")))
}

// ## Where the boundary can be

// Returns the blocks of a slot that just holds these files and paths, in a volume of this size.
fn smallest_slot(files: [ModelFile], paths: [Text], volume_blocks: Int) -> Int {
  file_bytes = files.sum(file => 12 + 4 * file.contents.size.ceil_div(4096))
  entry_bytes = 11 + paths.sum(path => 11 + name_in(path).size)
  (volume_blocks.ceil_div(8) + 8 + file_bytes + entry_bytes).ceil_div(4096)
}

// No volume here has more blocks than this.
pub const most_blocks = 200

pub fn Model.slot_blocks(self) -> Int {
  smallest_slot(@files, @paths(), most_blocks) + @shape.extra_slot_blocks
}

// Returns the blocks that a half of this size needs for its headers and slots.
pub fn Model.overhead(self, client: Bool, size: Int) -> Int {
  if not client { return 2 + 2 * @slot_blocks() }
  files = @files.filter(file => @is_on(file, true))
  paths = files.flat_map(file => file.paths).filter(path => @is_client(path))
  2 + 2 * smallest_slot(files, @folders_on(true) + paths, size)
}

pub fn Model.free_on(self, client: Bool, size: Int) -> Int {
  size - @overhead(client, size) - @blocks_on(client)
}

fn Model.both_fit(self, at: Int, size: Int) -> Bool {
  @free_on(false, at) >= 0 and @free_on(true, size - at) >= @client_free
}

// Returns how many more blocks a volume of this size would need for some boundary to fit.
pub fn Model.missing_blocks(self, size: Int) -> Int {
  for more in 0..most_blocks {
    for at in 0..=size + more {
      if @both_fit(at, size + more) { return more }
    }
  }

  panic("no volume here is that large")
}

// Returns the fewest misplaced blocks, and the lowest boundary that has them.
pub fn Model.best_boundary(self, image: [u8]) -> (Int, Int)? {
  size = image.size / 4096
  var candidates = List<(Int, Int)>()
  for at in 0..=size {
    if not @both_fit(at, size) { continue }
    var misplaced = 0
    for block in 0..size {
      for id, file in @files {
        is_here = image[block * 4096..].starts_with("<data {id}.")
        if is_here and not @is_on(file, block >= at) { misplaced += 1 }
      }
    }

    candidates.push((misplaced, at))
  }

  candidates.min()
}
