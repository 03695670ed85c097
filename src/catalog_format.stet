// A catalog's bytes, as FORMAT.md lays them out.
must only panic explicitly

import cursor { Cursor }
import ./catalog { Catalog, Entry, File, Kind }
import ./damage { Damage }
import ./layout

const file_kind = 0
const folder_kind = 1
const leaving_kind = 2

pub fn encode(contents: Catalog) -> List<u8> {
  claim result.size == encoded_size(contents)

  var bytes = List<u8>()
  bytes.put_le32(u32.of(contents.files.size) else panic("a file's index fits in 32 bits"))
  bytes.put_le32(u32.of(contents.entries.size) else panic("an entry's index fits in 32 bits"))
  for file in contents.files {
    bytes.put_le64(u64(file.size))
    bytes.put_le32(file.checksum)
    for block in file.blocks { bytes.put_le32(block) }
  }

  for entry in contents.entries {
    (kind, file): (u8, u32) = match entry.kind {
      :file(index) => (file_kind, index)
      :folder => (if entry.is_leaving { leaving_kind } else { folder_kind }, 0)
    }

    bytes.put_le32(entry.parent)
    bytes.push(kind)
    bytes.put_le32(file)
    bytes.put_le16(u16.of(entry.name.size) else panic("no file system has so long a name"))
    bytes.extend(entry.name)
  }

  bytes
}

// The catalog's size in bytes, by FORMAT.md.
pub spec fn encoded_size(contents: Catalog) -> Int {
  8
    + contents.files.sum(file => 12 + 4 * file.blocks.size)
    + contents.entries.sum(entry => 11 + entry.name.size)
}

pub fn load(contents: Catalog) -> layout.Load {
  claim result.data_blocks == contents.files.sum(file => file.blocks.size)
  claim result.catalog_bytes == encoded_size(contents)

  layout.Load { data_blocks: contents.data_blocks(), catalog_bytes: encode(contents).size }
}

pub fn decode(bytes: [u8]) -> Catalog fails Damage {
  claim if succeeds { catalog.is_well_formed(result) }

  var input = cursor.new(bytes)
  contents = read_catalog(edit input) catch cursor.Error(_) { fail Damage.short_catalog }
  if not input.is_at_end() { fail Damage.long_catalog }
  check_tree(contents.entries)
  check_links(contents)
  contents
}

fn read_catalog(edit input: Cursor) -> Catalog {
  claim if succeeds {
    result.files.size < 1 << 32
      and result.entries.size < 1 << 32
      and every file in result.files { catalog.is_storable_file(file) }
      and every entry in result.entries { catalog.is_storable_entry(entry) }
  }

  file_count = input.le32()
  entry_count = input.le32()
  var files = List<File>(), entries = List<Entry>()
  for _ in 0..file_count { files.push(read_file(edit input)) }
  for _ in 0..entry_count { entries.push(read_entry(edit input)) }
  Catalog { files, entries }
}

fn read_file(edit input: Cursor) -> File {
  claim if succeeds { catalog.is_storable_file(result) }

  size = input.le64()
  checksum = input.le32()
  if size > layout.max_blocks * layout.block_size { fail Damage.short_catalog }
  numbers = input.bytes(4 * layout.blocks_for(Int(size)))
  blocks = List.filled_by(numbers.size / 4, i => numbers.load_le32(4 * i))
  File { size: Int(size), checksum, blocks }
}

fn read_entry(edit input: Cursor) -> Entry {
  claim if succeeds { catalog.is_storable_entry(result) }

  parent = input.le32()
  code = input.u8()
  file = input.le32()
  kind: Kind = match code {
    catalog_format.file_kind => :file(file)
    catalog_format.folder_kind | catalog_format.leaving_kind if file == 0 => :folder
    else => fail Damage.bad_kind
  }

  name_size = input.le16()
  name = input.bytes(name_size).utf8() else fail Damage.bad_name
  Entry { parent, name, kind, is_leaving: code == leaving_kind }
}

fn is_name(name: Str) -> Bool {
  name != "" and name != "." and name != ".." and not name.has('/') and not name.has(0)
}

fn check_tree(entries: [Entry]) {
  claim succeeds == catalog.is_tree(entries)

  root = entries.first() else fail Damage.bad_root
  if root.parent != 0 or root.name != "" or root.kind is :file(_) { fail Damage.bad_root }
  for i in 1..entries.size {
    entry = entries[i]
    previous = entries[i - 1]
    if not is_name(entry.name) { fail Damage.bad_name }
    if entry.parent >= i or entries[entry.parent].kind is :file(_) { fail Damage.bad_parent }
    if (previous.parent, previous.name[..]) >= (entry.parent, entry.name[..]) {
      fail Damage.unsorted
    }
  }
}

fn check_links(contents: Catalog) {
  claim succeeds == catalog.links_match(contents.entries, contents.files.size)

  var is_named = List.filled(contents.files.size, false)
  for at, entry in contents.entries {
    invariant every file in 0..is_named.size {
      is_named[file] == any earlier in contents.entries[..at] { catalog.names_file(earlier, file) }
    }

    :file(index) = entry.kind else continue
    if index >= is_named.size { fail Damage.missing_file }
    is_named[index] = true
  }

  if is_named.has(false) { fail Damage.unnamed_file }
}
