fn with_file_at(blocks: List<u32>) -> Catalog {
  file = catalog.File { size: blocks.size * layout.block_size, checksum: 0, blocks }
  catalog.of_paths([file], [("a", :file(0))])
}

// Decodes tables that have the right checksum, whatever else is wrong with them.
fn decode_forged(map: [u8], contents: Catalog) -> Catalog {
  bytes = concat([map, catalog_format.encode(contents)])
  head = encode(with_file_at([]), 10, 1, 0).header
  decode(Header { ..head, tables_bytes: bytes.size, tables_checksum: crc.crc32c(0, bytes) }, bytes)
}

test "the free map marks the headers, the slots and the files' blocks" {
  tables = encode(with_file_at([9, 5]), 10, 1, 0)
  expect tables.bytes[..2] == [0b0010_1111, 0b10]
  expect tables.free_blocks() == [4, 6, 7, 8]
  expect decode(tables.header, tables.bytes) == with_file_at([9, 5])
}

test "a changed byte in the tables is noticed" {
  tables = encode(with_file_at([9, 5]), 10, 1, 0)
  for at in 0..tables.bytes.size {
    var bytes = copy tables.bytes
    bytes[at] ^= 1
    expect decode(tables.header, bytes) fails :bad_tables
  }
}

test "a file can't point into a slot, past the volume's end, or at a block that's in use" {
  expect decode_forged([0b0001_1111, 0], with_file_at([4])) succeeds
  expect decode_forged([0b0000_1111, 0], with_file_at([3])) fails :stray_block
  expect decode_forged([0b0000_1111, 0b100], with_file_at([10])) fails :stray_block
  expect decode_forged([0b0001_1111, 0], with_file_at([4, 4])) fails :reused_block
}

test "the free map has to be exact" {
  expect decode_forged([0b0000_1111, 0], with_file_at([4])) fails :wrong_free_map
  expect decode_forged([0b0011_1111, 0], with_file_at([4])) fails :wrong_free_map
}
