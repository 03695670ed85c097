// A volume's tables: its free map, and then its catalog.
must only panic explicitly

import crc
import ./catalog { Catalog }
import ./catalog_format
import ./damage { Damage }
import ./header { Header, Slot }
import ./layout { BlockCount }

// Tables that are ready to be written, and the header that describes them.
pub data Tables { header: Header, bytes: List<u8> }

// Fails if the catalog doesn't suit a volume of this shape, so damaged tables are never written.
pub fn encode(
  contents: Catalog,
  blocks: BlockCount,
  slot_blocks: BlockCount,
  slot: Slot,
) -> Tables {
  var bytes = free_map(contents, layout.data_start(slot_blocks), blocks)
  bytes.append(catalog_format.encode(contents))
  if bytes.size > slot_blocks * layout.block_size { panic("the slots were sized for the tables") }
  tables_checksum = crc.crc32c(0, bytes)
  head = Header { blocks, slot_blocks, slot, tables_bytes: bytes.size, tables_checksum }
  Tables { header: head, bytes }
}

pub fn decode(head: Header, bytes: [u8]) -> Catalog fails Damage {
  if crc.crc32c(0, bytes) != head.tables_checksum { fail Damage.bad_tables }
  map_size = layout.free_map_bytes(head.blocks)
  if bytes.size < map_size { fail Damage.short_catalog }
  contents = catalog_format.decode(bytes[map_size..])
  if free_map(contents, head.data_start(), head.blocks) != bytes[..map_size] {
    fail Damage.wrong_free_map
  }

  contents
}

fn free_map(contents: Catalog, data_start: Int, blocks: BlockCount) -> List<u8> fails Damage {
  if data_start > blocks { panic("a volume's slots lie inside it") }
  var map = List.filled(layout.free_map_bytes(blocks), u8(0))
  for block in 0..data_start { map[block / 8] |= bit_of(block) }
  for file in contents.files {
    for block in file.blocks {
      if not (data_start <= block < blocks) { fail Damage.stray_block }
      if map[block / 8] & bit_of(block) != 0 { fail Damage.reused_block }
      map[block / 8] |= bit_of(block)
    }
  }

  map
}

fn bit_of(block: Size) -> u8 { u8(1) << (block % 8) }

// Returns the data blocks that no file uses, in order.
pub fn Tables.free_blocks(self) -> List<u32> {
  var free = List<u32>()
  for block in 0..@header.blocks {
    byte = @bytes.get(block / 8) else panic("the tables begin with a whole free map")
    if byte & bit_of(block) == 0 { free.push(u32(block)) }
  }

  free
}
