// A volume's files, and the tree of names that lead to them.

pub data File { size: Size, checksum: u32, blocks: List<u32> }

// A file's case holds its index in the catalog's files.
pub type Kind = file(u32) | folder

// What a split in progress does with a path, and with all below it that has no nearer mark.
pub type Mark = unmarked | leaving | held_back

pub data Entry { parent: u32, name: Text, kind: Kind, mark: Mark = :unmarked }

// The entries are in the order that FORMAT.md gives: the root, and then by parent and name.
pub data Catalog { files: List<File>, entries: List<Entry> }

// FORMAT.md's rules for a catalog, apart from where its blocks lie.
pub spec fn is_well_formed(contents: Catalog) -> Bool {
  is_tree(contents.entries)
    and links_match(contents.entries, contents.files.size)
    and contents.files.size < 1 << 32
    and contents.entries.size < 1 << 32
    and every file in contents.files { is_storable_file(file) }
    and every entry in contents.entries { is_storable_entry(entry) }
}

pub spec fn is_tree(entries: [Entry]) -> Bool {
  entries.size > 0
    and entries[0].parent == 0
    and entries[0].name == ""
    and entries[0].kind is :folder
    and every i in 1..entries.size {
      is_legal_name(entries[i].name)
        and entries[i].parent < i
        and entries[entries[i].parent].kind is :folder
        and comes_before(entries[i - 1], entries[i])
    }
}

pub spec fn is_legal_name(name: Str) -> Bool {
  name != "" and name != "." and name != ".." and not name.has('/') and not name.has(0)
}

pub spec fn comes_before(first: Entry, second: Entry) -> Bool {
  first.parent < second.parent or first.parent == second.parent and first.name < second.name
}

// Every name leads to a file that exists, and every file has a name.
pub spec fn links_match(entries: [Entry], file_count: Int) -> Bool {
  every entry in entries {
    if entry.kind is :file(file) { file < file_count }
  }
    and every file in 0..file_count {
      any entry in entries { names_file(entry, file) }
    }
}

pub spec fn names_file(entry: Entry, file: Int) -> Bool {
  entry.kind is :file(index) and index == file
}

pub spec fn is_storable_file(file: File) -> Bool {
  file.blocks.size == (file.size + 4095) / 4096 and file.blocks.size < 1 << 32
}

pub spec fn is_storable_entry(entry: Entry) -> Bool {
  entry.name.size < 1 << 16 and (entry.kind is :folder or entry.mark is not :leaving)
}

// Returns the names that lead from the root to this entry.
pub spec fn names_to(entries: [Entry], index: Int) -> List<[u8]> {
  decreases max(index, 0)

  if not has_parent(entries, index) { return [] }
  names_to(entries, entries[index].parent) + [entries[index].name.bytes]
}

// Whether the entry is top, or is anywhere below it.
pub spec fn is_under(entries: [Entry], index: Int, top: Int) -> Bool {
  decreases max(index, 0)

  index == top or has_parent(entries, index) and is_under(entries, entries[index].parent, top)
}

pub spec fn has_parent(entries: [Entry], index: Int) -> Bool {
  0 < index < entries.size and entries[index].parent < index
}

pub proof fn entries_are_in_order(entries: [Entry], first: Int, second: Int) {
  require is_tree(entries), 0 <= first < second < entries.size
  decreases second
  claim comes_before(entries[first], entries[second])

  if first < second - 1 { entries_are_in_order(entries, first, second - 1) }
}

pub proof fn paths_are_unique(entries: [Entry], first: Int, second: Int) {
  require is_tree(entries), 0 <= first < entries.size, 0 <= second < entries.size
  require names_to(entries, first) == names_to(entries, second)
  decreases first
  claim first == second

  if first > 0 and second > 0 {
    paths_are_unique(entries, entries[first].parent, entries[second].parent)
  }
}

pub spec fn uses_block(files: [File], block: Int) -> Bool {
  any file in files {
    any used in file.blocks { used == block }
  }
}

pub spec fn uses_no_block_twice(files: [File]) -> Bool {
  every f in 0..files.size {
    every g in 0..files.size {
      every i in 0..files[f].blocks.size {
        every j in 0..files[g].blocks.size {
          if files[f].blocks[i] == files[g].blocks[j] { f == g and i == j }
        }
      }
    }
  }
}

// Builds the tree from paths such as "a/b", in any order. Each one's folder has to be among them.
pub fn of_paths(take files: List<File>, paths: [(Text, Kind)]) -> Catalog {
  var directories = Map<Text, List<(Text, Kind)>>()
  for (path, kind) in paths {
    (before, after) = path.cut_last('/')
    (folder, name) = if after is some(last) { ("/{before}", last) } else { ("", before) }
    directories.get_or_insert(folder, []).push((name, kind))
  }

  var entries: List<Entry> = [Entry { parent: 0, name: "", kind: :folder }]
  var folders = Deque<(Text, u32)>()
  folders.push_back(("", 0))
  while folders.pop_front() is some((folder, parent)) {
    var directory = directories.swap_remove(folder) else continue
    directory.sort_by(named => named.0[..])
    for (name, kind) in take directory {
      if kind is :folder { folders.push_back(("{folder}/{name}", u32(entries.size))) }
      entries.push(Entry { parent, name, kind })
    }
  }

  if not directories.is_empty() { panic("a path's folder wasn't listed") }
  Catalog { files, entries }
}

// Returns the index of the entry at this path. Every path starts at the root, with a slash or not.
pub fn Catalog.find(self, path: Str) -> Size? {
  proved require is_tree(@entries)
  claim if result is some(index) {
    index < @entries.size and names_to(@entries, index) == names_in(path.parts('/'))
  }

  var at: Size = 0
  for name in path.split('/') {
    invariant at < @entries.size
      and names_to(@entries, at) + names_in(_rest.remaining()) == names_in(path.parts('/'))

    if name != "" and name != "." { at = try @find_in(at, name) }
  }

  at
}

pub spec fn names_in(parts: [[u8]]) -> List<[u8]> {
  parts.filter(name => name != "".bytes and name != ".".bytes)
}

fn Catalog.find_in(self, folder: Size, name: Str) -> Size? {
  claim if result is some(index) {
    index < @entries.size and @entries[index].parent == folder and @entries[index].name == name
  }

  at = @entries.partition_point(entry => (Int(entry.parent), entry.name[..]) < (Int(folder), name))
  entry = try @entries.get(at)
  if entry.parent == folder and entry.name == name { at } else { none }
}

pub fn Catalog.path(self, index: Size) -> Text {
  var names = List<Str>(), at = index
  while at != 0 {
    names.push(@entries[at].name)
    at = @entries[at].parent
  }

  names.reverse()
  "/" + names.join("/")
}

// Returns the first of the file's paths.
pub fn Catalog.path_of_file(self, file: u32) -> Text {
  index = @entries.find_where(entry => entry.kind == :file(file))
  @path(index else panic("every file has a name"))
}

pub fn Catalog.data_blocks(self) -> Size { @files.sum(file => file.blocks.size) }

pub spec fn Catalog.has_folder_at(self, index: Int) -> Bool {
  0 <= index < @entries.size and @entries[index].kind is :folder
}

pub spec fn Catalog.is_same_but_for_marks(self, other: Catalog) -> Bool {
  @files == other.files
    and @entries.size == other.entries.size
    and every i, entry in @entries { entry == Entry { ..other.entries[i], mark: entry.mark } }
}

// Replaces every entry's mark.
pub fn Catalog.set_marks(edit self, marks: [Mark]) {
  proved require marks.size == @entries.size
  proved require every i, mark in marks { mark is not :leaving or @has_folder_at(i) }
  claim @is_same_but_for_marks(old self)
  claim every i, entry in @entries { entry.mark == marks[i] }
  claim if is_well_formed(old self) { is_well_formed(self) }

  for i, edit entry in @entries { entry.mark = marks[i] }
}

// Returns the entry's own mark, or else that of the closest folder above it that has one.
pub spec fn nearest_mark(entries: [Entry], index: Int) -> Mark {
  decreases max(index, 0)

  if not (0 <= index < entries.size) { return :unmarked }
  if entries[index].mark is :unmarked and has_parent(entries, index) {
    nearest_mark(entries, entries[index].parent)
  } else {
    entries[index].mark
  }
}

pub fn Catalog.nearest_marks(self) -> List<Mark> {
  proved require is_tree(@entries)
  claim result.size == @entries.size
  claim every i, mark in result { mark == nearest_mark(@entries, i) }

  var marks = @entries.map(entry => entry.mark)
  for i, entry in @entries {
    if entry.mark is :unmarked { marks[i] = marks[entry.parent] }
  }

  marks
}
