import sim
import tasks

const swap_by_0 = [Move { from: 1, to: 0 }, Move { from: 3, to: 1 }, Move { from: 0, to: 3 }]

fn with_file_at(blocks: List<u32>) -> Catalog {
  catalog.of_paths([File { size: 5000, checksum: 1, blocks }], [("a", :file(0))])
}

fn is_refused(blocks: List<u32>, origins: List<u32>) -> Bool {
  _ = tasks.isolated(() => relocate(with_file_at(blocks), origins, 1, 9)) catch _ { return true }
  false
}

test "a trace follows a block through several moves" {
  expect trace(swap_by_0, 5) == [1, 3, 2, 1, 4]
}

test "a file's blocks are renumbered from its half's start" {
  expect relocate(with_file_at([8, 2]), [2, 6, 2, 8], 1, 9) == with_file_at([3, 2])
}

test "a block that didn't reach its half's data blocks stops the split" {
  sim.allow_panics(2)
  expect not is_refused([8, 2], [5, 2, 8])
  expect is_refused([8, 2], [5, 6, 8]) and is_refused([8, 2], [2, 6, 8])
}

test "a round that overwrites one of its sources can't be repeated" {
  expect is_repeatable([Move { from: 1, to: 0 }, Move { from: 1, to: 2 }])
  expect not is_repeatable(swap_by_0[..2])
}

test "a move may land in the spare slot or a data block, and nowhere else" {
  slot = each(0, 1)
  head = Header { blocks: 9, slot_blocks: 2, slot, tables_bytes: 0, tables_checksum: 0 }
  allowed = List.filled_by(11, i => u32(i)).filter(to => is_safe([Move { from: 8, to }], head))
  expect allowed == if slot == 0 { [4, 5, 6, 7] } else { [2, 3, 6, 7] }
}
