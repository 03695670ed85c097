// A catalog's bytes, as FORMAT.md lays them out.
//
// Each part has a spec function that gives its bytes. Its writer claims to append those, and its
// reader claims that if they come next, it returns the same value and moves past them.
must only panic explicitly

part proofs/catalog_format

import cursor { Cursor }
import ./catalog {
  Catalog, Entry, File, Kind, Mark, is_storable_entry, is_storable_file, is_tree, is_well_formed,
  links_match, names_file,
}
import ./damage { Damage }
import ./layout

const file_kind = 0
const folder_kind = 1
const leaving_folder_kind = 2
const held_back_folder_kind = 3
const held_back_file_kind = 4

// ## The bytes of each part, by FORMAT.md

pub spec fn catalog_bytes(contents: Catalog) -> List<u8> {
  four_bytes(contents.files.size)
    + four_bytes(contents.entries.size)
    + contents.files.flat_map(file_bytes)
    + contents.entries.flat_map(entry_bytes)
}

pub spec fn file_bytes(file: File) -> List<u8> {
  opaque
  eight_bytes(file.size) + four_bytes(file.checksum) + file.blocks.flat_map(block_bytes)
}

pub spec fn block_bytes(block: u32) -> List<u8> { four_bytes(block) }

pub spec fn entry_bytes(entry: Entry) -> List<u8> {
  opaque
  code: u8 = match (entry.kind, entry.mark) {
    (:file(_), :held_back) => 4
    (:file(_), _) => 0
    (:folder, :unmarked) => 1
    (:folder, :leaving) => 2
    (:folder, :held_back) => 3
  }

  file: u32 = if entry.kind is :file(index) { index } else { 0 }
  four_bytes(entry.parent)
    + [code]
    + four_bytes(file)
    + two_bytes(entry.name.size)
    + entry.name.bytes
}

pub spec fn two_bytes(n: Int) -> List<u8> { [u8.wrap(n), u8.wrap(n >> 8)] }

pub spec fn four_bytes(n: Int) -> List<u8> {
  [u8.wrap(n), u8.wrap(n >> 8), u8.wrap(n >> 16), u8.wrap(n >> 24)]
}

pub spec fn eight_bytes(n: Int) -> List<u8> { four_bytes(n) + four_bytes(n >> 32) }

pub spec fn encoded_size(contents: Catalog) -> Int {
  8
    + contents.files.sum(file => 12 + 4 * file.blocks.size)
    + contents.entries.sum(entry => 11 + entry.name.size)
}

// ## Writing

pub fn encode(contents: Catalog) -> List<u8> {
  claim result == catalog_bytes(contents)
  claim result.size == encoded_size(contents)

  var bytes = List<u8>()
  bytes.put_le32(u32.of(contents.files.size) else panic("a file's index fits in 32 bits"))
  bytes.put_le32(u32.of(contents.entries.size) else panic("an entry's index fits in 32 bits"))
  for file in contents.files { put_file(edit bytes, file) }
  for entry in contents.entries { put_entry(edit bytes, entry) }
  bytes
}

fn put_file(edit bytes: List<u8>, file: File) {
  claim bytes == old bytes + file_bytes(file)
  claim bytes.size == old bytes.size + 12 + 4 * file.blocks.size

  bytes.put_le64(u64(file.size))
  bytes.put_le32(file.checksum)
  for block in file.blocks { bytes.put_le32(block) }
}

fn put_entry(edit bytes: List<u8>, entry: Entry) {
  claim bytes == old bytes + entry_bytes(entry)
  claim bytes.size == old bytes.size + 11 + entry.name.size

  (kind, file): (u8, u32) = match (entry.kind, entry.mark) {
    (:file(index), :held_back) => (held_back_file_kind, index)
    (:file(index), _) => (file_kind, index)
    (:folder, :unmarked) => (folder_kind, 0)
    (:folder, :leaving) => (leaving_folder_kind, 0)
    (:folder, :held_back) => (held_back_folder_kind, 0)
  }

  bytes.put_le32(entry.parent)
  bytes.push(kind)
  bytes.put_le32(file)
  bytes.put_le16(u16.of(entry.name.size) else panic("no file system has so long a name"))
  bytes.extend(entry.name)
}

pub fn load(contents: Catalog) -> layout.Load {
  claim result.data_blocks == contents.files.sum(file => file.blocks.size)
  claim result.catalog_bytes == encoded_size(contents)

  layout.Load { data_blocks: contents.data_blocks(), catalog_bytes: encode(contents).size }
}

// ## Reading

pub fn decode(bytes: [u8]) -> Catalog fails Damage {
  claim if succeeds { is_well_formed(result) }
  claim every contents: Catalog {
    if is_well_formed(contents) and bytes == catalog_bytes(contents) {
      succeeds and result == contents
    }
  }

  var input = cursor.new(bytes)
  contents = read_catalog(edit input) catch cursor.Error(_) { fail Damage.short_catalog }
  if not input.is_at_end() { fail Damage.long_catalog }
  check_tree(contents.entries)
  check_links(contents)
  contents
}

fn read_catalog(edit input: Cursor) -> Catalog {
  claim if succeeds {
    result.files.size < 1 << 32
      and result.entries.size < 1 << 32
      and every file in result.files { is_storable_file(file) }
      and every entry in result.entries { is_storable_entry(entry) }
  }

  claim every contents: Catalog {
    if is_well_formed(contents) and old input.rest == catalog_bytes(contents) {
      succeeds and result == contents and input.rest.size == 0
    }
  }

  file_count = input.le32()
  entry_count = input.le32()
  files = read_files(edit input, file_count)
  Catalog { files, entries: read_entries(edit input, entry_count) }
}

fn read_files(edit input: Cursor, count: u32) -> List<File> {
  claim if succeeds {
    result.size == count and every file in result { is_storable_file(file) }
  }

  claim every files: List<File> {
    if files_come_next(files, count, old input.rest) {
      succeeds and result == files and old input.rest == files.flat_map(file_bytes) + input.rest
    }
  }

  var found = List<File>()
  for i in 0..count {
    invariant every files: List<File> {
      if files_come_next(files, count, old input.rest) {
        found == files[..i] and old input.rest == files[..i].flat_map(file_bytes) + input.rest
      }
    }

    spec rest = input.rest
    prove every files: List<File> {
      if files_come_next(files, count, old input.rest) {
        rest.starts_with(file_bytes(files[i]))
          and files[..i + 1].flat_map(file_bytes)
            == files[..i].flat_map(file_bytes) + file_bytes(files[i])
      }
    } by {
      next_file(files, i, old input.rest, rest)
    }

    found.push(read_file(edit input))
  }

  found
}

fn read_entries(edit input: Cursor, count: u32) -> List<Entry> {
  claim if succeeds {
    result.size == count and every entry in result { is_storable_entry(entry) }
  }

  claim every entries: List<Entry> {
    if entries_come_next(entries, count, old input.rest) {
      succeeds
        and result == entries
        and old input.rest == entries.flat_map(entry_bytes) + input.rest
    }
  }

  var found = List<Entry>()
  for i in 0..count {
    invariant every entries: List<Entry> {
      if entries_come_next(entries, count, old input.rest) {
        found == entries[..i] and old input.rest == entries[..i].flat_map(entry_bytes) + input.rest
      }
    }

    spec rest = input.rest
    prove every entries: List<Entry> {
      if entries_come_next(entries, count, old input.rest) {
        rest.starts_with(entry_bytes(entries[i]))
          and entries[..i + 1].flat_map(entry_bytes)
            == entries[..i].flat_map(entry_bytes) + entry_bytes(entries[i])
      }
    }

    found.push(read_entry(edit input))
  }

  found
}

fn read_file(edit input: Cursor) -> File {
  claim if succeeds { is_storable_file(result) }
  claim every file: File {
    if is_storable_file(file) and (old input.rest).starts_with(file_bytes(file)) {
      succeeds and result == file and old input.rest == file_bytes(file) + input.rest
    }
  }

  size = input.le64()
  checksum = input.le32()
  if size > layout.max_blocks * layout.block_size { fail Damage.short_catalog }
  prove every file: File {
    if is_storable_file(file) and (old input.rest).starts_with(file_bytes(file)) {
      size == file.size
        and checksum == file.checksum
        and input.rest.starts_with(file.blocks.flat_map(block_bytes))
    }
  }

  blocks = read_blocks(edit input, layout.blocks_for(Int(size)))
  File { size: Int(size), checksum, blocks }
}

fn read_blocks(edit input: Cursor, count: layout.BlockCount) -> List<u32> {
  claim if succeeds { result.size == count }
  claim every blocks: List<u32> {
    if blocks.size == count and (old input.rest).starts_with(blocks.flat_map(block_bytes)) {
      succeeds and result == blocks and old input.rest == blocks.flat_map(block_bytes) + input.rest
    }
  } by {
    numbers_of(blocks)
  }

  numbers = input.bytes(4 * count)
  List.filled_by(count, i => numbers.load_le32(4 * i))
}

fn read_entry(edit input: Cursor) -> Entry {
  claim if succeeds { is_storable_entry(result) }
  claim every entry: Entry {
    if is_storable_entry(entry) and (old input.rest).starts_with(entry_bytes(entry)) {
      succeeds and result == entry and old input.rest == entry_bytes(entry) + input.rest
    }
  }

  parent = input.le32()
  code = input.u8()
  file = input.le32()
  (kind, mark): (Kind, Mark) = match code {
    catalog_format.file_kind => (:file(file), :unmarked)
    catalog_format.held_back_file_kind => (:file(file), :held_back)
    catalog_format.folder_kind if file == 0 => (:folder, :unmarked)
    catalog_format.leaving_folder_kind if file == 0 => (:folder, :leaving)
    catalog_format.held_back_folder_kind if file == 0 => (:folder, :held_back)
    else => fail Damage.bad_kind
  }

  name_size = input.le16()
  name = input.bytes(name_size).utf8() else fail Damage.bad_name
  Entry { parent, name, kind, mark }
}

fn is_name(name: Str) -> Bool {
  name != "" and name != "." and name != ".." and not name.has('/') and not name.has(0)
}

fn check_tree(entries: [Entry]) {
  claim succeeds == is_tree(entries)

  root = entries.first() else fail Damage.bad_root
  if root.parent != 0 or root.name != "" or root.kind is :file(_) { fail Damage.bad_root }
  for i in 1..entries.size {
    entry = entries[i]
    previous = entries[i - 1]
    if not is_name(entry.name) { fail Damage.bad_name }
    if entry.parent >= i or entries[entry.parent].kind is :file(_) { fail Damage.bad_parent }
    if (previous.parent, previous.name[..]) >= (entry.parent, entry.name[..]) {
      fail Damage.unsorted
    }
  }
}

fn check_links(contents: Catalog) {
  claim succeeds == links_match(contents.entries, contents.files.size)

  var is_named = List.filled(contents.files.size, false)
  for at, entry in contents.entries {
    invariant every file in 0..is_named.size {
      is_named[file] == any earlier in contents.entries[..at] { names_file(earlier, file) }
    }

    :file(index) = entry.kind else continue
    if index >= is_named.size { fail Damage.missing_file }
    is_named[index] = true
  }

  if is_named.has(false) { fail Damage.unnamed_file }
}
