// A volume's tables: its free map, and then its catalog.
must only panic explicitly

import crc
import ./catalog { Catalog, File, uses_block, uses_no_block_twice }
import ./catalog_format
import ./damage { Damage }
import ./header { Header, Slot }
import ./layout { BlockCount }

// Tables that are ready to be written, and the header that describes them.
pub data Tables { header: Header, bytes: List<u8> }

// These are written from FORMAT.md. Each of the files' blocks is one of the volume's own data
// blocks, and none is used twice.
pub spec fn stays_inside(files: [File], data_start: Int, blocks: Int) -> Bool {
  uses_no_block_twice(files) and every file in files {
    every block in file.blocks { data_start <= block < blocks }
  }
}

// The bytes start with a free map that marks the headers, the slots and the files' blocks, and
// nothing else, even in its padding.
pub spec fn has_exact_map(bytes: [u8], files: [File], data_start: Int, blocks: Int) -> Bool {
  map_size = (blocks + 7) / 8
  bytes.size >= map_size and every block in 0..8 * map_size {
    is_marked(bytes, block) == (block < data_start or uses_block(files, block))
  }
}

pub spec fn is_marked(map: [u8], block: Int) -> Bool {
  0 <= block < 8 * map.size and (map[block / 8] >> (block % 8)) & 1 == 1
}

pub spec fn is_self_contained(head: Header, bytes: [u8], contents: Catalog) -> Bool {
  data_start = 2 + 2 * head.slot_blocks
  stays_inside(contents.files, data_start, head.blocks)
    and has_exact_map(bytes, contents.files, data_start, head.blocks)
}

// Fails if the catalog doesn't suit a volume of this shape, so damaged tables are never written.
pub fn encode(
  contents: Catalog,
  blocks: BlockCount,
  slot_blocks: BlockCount,
  slot: Slot,
) -> Tables {
  claim succeeds == stays_inside(contents.files, 2 + 2 * slot_blocks, blocks)
  claim if succeeds { is_self_contained(result.header, result.bytes, contents) }
  claim if succeeds {
    result.header.blocks == blocks
      and result.header.slot_blocks == slot_blocks
      and result.header.slot == slot
      and result.header.tables_bytes == result.bytes.size
      and result.bytes.size <= 4096 * slot_blocks
  }

  var bytes = free_map(contents, layout.data_start(slot_blocks), blocks)
  bytes.append(catalog_format.encode(contents))
  if bytes.size > slot_blocks * layout.block_size { panic("the slots were sized for the tables") }
  tables_checksum = crc.crc32c(0, bytes)
  head = Header { blocks, slot_blocks, slot, tables_bytes: bytes.size, tables_checksum }
  Tables { header: head, bytes }
}

pub fn decode(head: Header, bytes: [u8]) -> Catalog fails Damage {
  claim if succeeds { is_self_contained(head, bytes, result) }
  claim if succeeds { catalog.is_well_formed(result) }

  if crc.crc32c(0, bytes) != head.tables_checksum { fail Damage.bad_tables }
  map_size = layout.free_map_bytes(head.blocks)
  if bytes.size < map_size { fail Damage.short_catalog }
  contents = catalog_format.decode(bytes[map_size..])
  if free_map(contents, head.data_start(), head.blocks) != bytes[..map_size] {
    fail Damage.wrong_free_map
  }

  contents
}

// What's written is accepted when it's read, and is the same catalog.
pub proof fn reads_back(
  contents: Catalog,
  blocks: BlockCount,
  slot_blocks: BlockCount,
  slot: Slot,
) {
  require catalog.is_well_formed(contents)
  claim if encode(contents, blocks, slot_blocks, slot) returns made {
    decode(made.header, made.bytes) == contents
  }
}

fn free_map(contents: Catalog, data_start: Int, blocks: BlockCount) -> List<u8> fails Damage {
  claim succeeds == stays_inside(contents.files, data_start, blocks)
  claim if succeeds {
    result.size == (blocks + 7) / 8 and has_exact_map(result, contents.files, data_start, blocks)
  }

  if data_start > blocks { panic("a volume's slots lie inside it") }
  var map = List.filled(layout.free_map_bytes(blocks), u8(0))
  for block in 0..data_start { mark(edit map, block) }

  for f, file in contents.files {
    // The map is exact for the earlier files, so a block that's marked already is one of theirs.
    invariant has_exact_map(map, contents.files[..f], data_start, blocks)

    for i, block in file.blocks {
      invariant every k in 0..i {
        data_start <= file.blocks[k] < blocks
          and not uses_block(contents.files[..f], file.blocks[k])
          and every l in 0..k { file.blocks[l] != file.blocks[k] }
      }

      invariant every other in 0..8 * map.size {
        is_marked(map, other)
          == (other < data_start
            or uses_block(contents.files[..f], other)
            or any k in 0..i { file.blocks[k] == other })
      }

      if not (data_start <= block < blocks) { fail Damage.stray_block }
      if has_mark(map, block) { fail Damage.reused_block }
      mark(edit map, block)
    }
  }

  map
}

inline fn mark(edit map: [u8], block: Size) {
  require block / 8 < map.size
  claim every other in 0..8 * map.size {
    is_marked(map, other) == (other == block or is_marked(old map, other))
  }

  map[block / 8] |= bit_of(block)
}

inline fn has_mark(map: [u8], block: Size) -> Bool {
  require block / 8 < map.size
  claim result == is_marked(map, block)

  map[block / 8] & bit_of(block) != 0
}

fn bit_of(block: Size) -> u8 { u8(1) << (block % 8) }

// Returns the data blocks that no file uses, in order.
pub fn Tables.free_blocks(self) -> List<u32> {
  claim every block in result { block < @header.blocks and not is_marked(@bytes, block) }
  claim every block in 0..@header.blocks { is_marked(@bytes, block) or result.has(u32(block)) }

  var free = List<u32>()
  for block in 0..@header.blocks {
    if block / 8 >= @bytes.size { panic("the tables begin with a whole free map") }
    if not has_mark(@bytes, block) { free.push(u32(block)) }
  }

  free
}
