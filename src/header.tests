const sample = Header {
  blocks: 300,
  slot_blocks: 2,
  slot: 1,
  tables_bytes: 5000,
  tables_checksum: 7,
}

test "the fields are where FORMAT.md says" {
  block = sample.encode()
  expect block.starts_with("VOLSPLT1") and block.size == 4096
  expect [8, 12, 16, 20, 24, 28].map(at => block.load_le32(at)) == [300, 2, 1, 5000, 0, 7]
  expect sample.slot_start(1) == 4 and sample.data_start() == 6
}

test "a header reads back if it's possible" (header: Header) {
  expect decode(header.encode()) == if header.is_possible() { some(header) } else { none }
}

test "a header with any bit flipped is refused" {
  expect decode(sample.encode()) == sample
  for bit in 0..(checksum_at + 4) * 8 {
    var block = sample.encode()
    block[bit / 8] ^= u8(1) << (bit % 8)
    expect decode(block) is none
  }
}

test "slots can't overflow the volume, nor tables their slot" {
  expect decode(Header { ..sample, blocks: 6 }.encode()) is not none
  expect decode(Header { ..sample, blocks: 5 }.encode()) is none
  expect decode(Header { ..sample, tables_bytes: 8192 }.encode()) is not none
  expect decode(Header { ..sample, tables_bytes: 8193 }.encode()) is none
}
