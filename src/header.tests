const sample = Header {
  blocks: 300,
  slot_blocks: 2,
  slot: 1,
  tables_bytes: 5000,
  tables_checksum: 7,
}

test "a header's fields are where FORMAT.md says" {
  block = sample.encode()
  expect block.starts_with("VOLSPLT1") and block.size == 4096
  expect [8, 12, 16, 20, 24, 28].map(at => block.load_le32(at)) == [300, 2, 1, 5000, 0, 7]
  expect sample.slot_start(1) == 4 and sample.data_start() == 6
}

fn exchanging(client_free: BlockCount) -> Header {
  Header {
    ..sample,
    phase: :exchanging(Progress { rounds_done: 8, plan_checksum: 9, client_free }),
  }
}

test "client_free has a phase of its own, unless it's 0" {
  plain = exchanging(0).encode()
  expect [32, 36, 40, 48].map(at => plain.load_le32(at)) == [1, 8, 9, 0]
  expect plain.load_le32(44) == crc.crc32c(0, plain[..44])

  with_free = exchanging(4294967295).encode()
  expect [32, 36, 40, 48].map(at => with_free.load_le32(at)) == [3, 8, 9, 4294967295]
  expect with_free.load_le32(44) == crc.crc32c(0, concat([with_free[..44], with_free[48..52]]))
}

test "a header reads back if it's possible" (header: Header) {
  expect decode(header.encode()) == if header.is_possible() { some(header) } else { none }
}

test "a header with any bit flipped is refused" {
  (head, size) = each((sample, 48), (exchanging(0), 48), (exchanging(5), 52))
  expect decode(head.encode()) == head
  for bit in 0..size * 8 {
    var block = head.encode()
    block[bit / 8] ^= u8(1) << (bit % 8)
    expect decode(block) is none
  }
}

test "slots can't overflow the volume, nor tables their slot" {
  expect decode(Header { ..sample, blocks: 6 }.encode()) is not none
  expect decode(Header { ..sample, blocks: 5 }.encode()) is none
  expect decode(Header { ..sample, tables_bytes: 8192 }.encode()) is not none
  expect decode(Header { ..sample, tables_bytes: 8193 }.encode()) is none
}
