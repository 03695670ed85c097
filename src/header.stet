// A volume's header, as FORMAT.md lays it out.
must only panic explicitly

import crc
import ./layout { BlockCount, block_size }

const magic = "VOLSPLT1"
const checksum_at = 44
const client_free_at = 48

// An earlier release refuses this phase. It would rewrite any other header without the client's
// room, and then no release could finish the split.
const exchanging_with_room = 3

pub type Slot = Int where 0 <= it <= 1

// client_free is the room that the split was asked to leave, which its plan depends on.
pub data Progress { rounds_done: u32, plan_checksum: u32, client_free: BlockCount = 0 }

// How far a split has got. The tables only say where the blocks are once it's past :exchanging.
pub type Phase = settled | exchanging(Progress) | wiping

pub data Header {
  blocks: BlockCount,
  slot_blocks: BlockCount,
  slot: Slot,
  tables_bytes: Size,
  tables_checksum: u32,
  phase: Phase = :settled,
}

pub fn Header.data_start(self) -> Int { layout.data_start(@slot_blocks) }

pub fn Header.spare_slot(self) -> Slot { 1 - @slot }

pub fn Header.slot_start(self, slot: Slot) -> Int { layout.header_blocks + slot * @slot_blocks }

// Whether the slots lie inside the volume, and the tables inside a slot.
fn Header.is_possible(self) -> Bool {
  @data_start() <= @blocks and @tables_bytes <= @slot_blocks * block_size
}

pub fn Header.encode(self) -> List<u8> {
  var block = List.filled(block_size, u8(0))
  block[..magic.size].copy_from(magic)
  block.store_le32(8, u32(@blocks))
  block.store_le32(12, u32(@slot_blocks))
  block.store_le32(16, u32(@slot))
  block.store_le64(20, u64(@tables_bytes))
  block.store_le32(28, @tables_checksum)
  match @phase {
    :settled => {}
    :exchanging(progress) => {
      block.store_le32(32, if progress.client_free == 0 { 1 } else { exchanging_with_room })
      block.store_le32(36, progress.rounds_done)
      block.store_le32(40, progress.plan_checksum)
      block.store_le32(client_free_at, u32(progress.client_free))
    }
    :wiping => block.store_le32(32, 2)
  }

  block.store_le32(checksum_at, checksum_of(block))
  block
}

fn checksum_of(block: [u8]) -> u32 {
  require block.size == block_size

  checksum = crc.crc32c(0, block[..checksum_at])
  if block.load_le32(32) != exchanging_with_room { return checksum }
  crc.crc32c(checksum, block[client_free_at..client_free_at + 4])
}

// Returns none if the block isn't a header, or is a damaged one.
pub fn decode(block: [u8]) -> Header? {
  claim if result is some(header) { header.is_possible() }

  if block.size != block_size or not block.starts_with(magic) { return none }
  if block.load_le32(checksum_at) != checksum_of(block) { return none }
  progress = Progress { rounds_done: block.load_le32(36), plan_checksum: block.load_le32(40) }
  header = Header {
    blocks: block.load_le32(8),
    slot_blocks: block.load_le32(12),
    slot: try Slot.of(block.load_le32(16)),
    tables_bytes: try Size.of(try Int.of(block.load_le64(20))),
    tables_checksum: block.load_le32(28),
    phase: match block.load_le32(32) {
      0 => :settled
      1 => :exchanging(progress)
      2 => :wiping
      header.exchanging_with_room => {
        :exchanging(Progress { ..progress, client_free: block.load_le32(client_free_at) })
      }
      else => return none
    },
  }

  if header.is_possible() { header } else { none }
}
