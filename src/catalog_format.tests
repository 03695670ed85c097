fn sample() -> Catalog {
  catalog.of_paths(
    [File { size: 4097, checksum: 9, blocks: [7, 5] }],
    [("a", :folder), ("b", :file(0)), ("a/é", :file(0))],
  )
}

fn decode_with(index: Size, entry: Entry) -> Catalog {
  var contents = sample()
  contents.entries[index] = entry
  decode(encode(contents))
}

test "a catalog's bytes are as worked out by hand from FORMAT.md" {
  bytes = concat([
    [1, 0, 0, 0, 4, 0, 0, 0],
    [1, 16, 0, 0, 0, 0, 0, 0, 9, 0, 0, 0, 7, 0, 0, 0, 5, 0, 0, 0],
    [0, 0, 0, 0, 1, 0, 0, 0, 0, 0, 0],
    [0, 0, 0, 0, 1, 0, 0, 0, 0, 1, 0, 'a'],
    [0, 0, 0, 0, 0, 0, 0, 0, 0, 1, 0, 'b'],
    [1, 0, 0, 0, 0, 0, 0, 0, 0, 2, 0, 0xc3, 0xa9],
  ])
  expect encode(sample()) == bytes and decode(bytes) == sample()
}

test "a catalog of the wrong size is refused" {
  bytes = encode(sample())
  for size in 0..bytes.size { expect decode(bytes[..size]) fails :short_catalog }
  expect decode(bytes + [0]) fails :long_catalog
}

test "a catalog that isn't a tree of names is refused" {
  expect decode(encode(Catalog { files: [], entries: [] })) fails :bad_root
  expect decode_with(0, Entry { parent: 0, name: "", kind: :file(0) }) fails :bad_root
  expect decode_with(3, Entry { parent: 3, name: "c", kind: :folder }) fails :bad_parent
  expect decode_with(3, Entry { parent: 2, name: "c", kind: :folder }) fails :bad_parent
  expect decode_with(3, Entry { parent: 0, name: "b", kind: :folder }) fails :unsorted
  expect decode_with(3, Entry { parent: 1, name: "c", kind: :file(1) }) fails :missing_file
  for name in ["", ".", "..", "x/y", "x\0"] {
    expect decode_with(3, Entry { parent: 1, name, kind: :folder }) fails :bad_name
  }
}

test "a file with no name is refused" {
  expect decode(encode(catalog.of_paths(sample().files, []))) fails :unnamed_file
}

test "a catalog that's accepted has just one encoding" (position: u8, byte: u8) {
  var bytes = encode(sample())
  bytes[Int(position) % bytes.size] = byte
  contents = decode(bytes) catch _ { return }
  expect encode(contents) == bytes
}

test "the marks of what's handed over read back, and take no more bytes" {
  var contents = sample()
  contents.set_marks([:leaving, :leaving, :unmarked, :unmarked])
  expect decode(encode(contents)) == contents and contents != sample()
  expect encode(contents).size == encode(sample()).size
}

test "the marks of what's held back read back, and are numbered as in FORMAT.md" {
  var contents = sample()
  contents.set_marks([:leaving, :held_back, :held_back, :unmarked])
  bytes = encode(contents)
  expect decode(bytes) == contents and bytes.size == encode(sample()).size
  expect [32, 43, 55, 67].map(at => bytes[at]) == [2, 3, 4, 0]
}
