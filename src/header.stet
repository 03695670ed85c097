// A volume's header, as FORMAT.md lays it out.
must only panic explicitly

import crc
import ./layout { BlockCount, block_size }

const magic = "VOLSPLT1"

const blocks_at = 8
const slot_blocks_at = 12
const slot_at = 16
const tables_bytes_at = 20
const tables_checksum_at = 28
const phase_at = 32
const rounds_done_at = 36
const plan_checksum_at = 40
const checksum_at = 44
const client_free_at = 48

const settled_phase = 0
const exchanging_phase = 1
const wiping_phase = 2

// An earlier release refuses this phase. It would rewrite any other header without client_free, and
// then no release could finish the split.
const exchanging_with_client_free_phase = 3

pub type Slot = Int where 0 <= it <= 1

// client_free is how many free blocks the split was asked to leave, which its plan depends on.
pub data Progress { rounds_done: u32, plan_checksum: u32, client_free: BlockCount = 0 }

// How far a split has got. The tables only say where the blocks are once it's past :exchanging.
pub type Phase = settled | exchanging(Progress) | wiping

pub data Header {
  blocks: BlockCount,
  slot_blocks: BlockCount,
  slot: Slot,
  tables_bytes: Size,
  tables_checksum: u32,
  phase: Phase = :settled,
}

pub fn Header.data_start(self) -> Int { layout.data_start(@slot_blocks) }

pub fn Header.spare_slot(self) -> Slot { 1 - @slot }

pub fn Header.slot_start(self, slot: Slot) -> Int { layout.header_blocks + slot * @slot_blocks }

// Whether the slots lie inside the volume, and the tables inside a slot.
fn Header.is_possible(self) -> Bool {
  @data_start() <= @blocks and @tables_bytes <= @slot_blocks * block_size
}

pub fn Header.encode(self) -> List<u8> {
  var block = List.filled(block_size, u8(0))
  block[..magic.size].copy_from(magic)
  block.store_le32(blocks_at, u32(@blocks))
  block.store_le32(slot_blocks_at, u32(@slot_blocks))
  block.store_le32(slot_at, u32(@slot))
  block.store_le64(tables_bytes_at, u64(@tables_bytes))
  block.store_le32(tables_checksum_at, @tables_checksum)
  block.store_le32(phase_at, number_of(@phase))
  if @phase is :exchanging(progress) {
    block.store_le32(rounds_done_at, progress.rounds_done)
    block.store_le32(plan_checksum_at, progress.plan_checksum)
    block.store_le32(client_free_at, u32(progress.client_free))
  }

  block.store_le32(checksum_at, checksum_of(block))
  block
}

fn number_of(phase: Phase) -> u32 {
  match phase {
    :settled => settled_phase
    :exchanging(progress) if progress.client_free == 0 => exchanging_phase
    :exchanging(_) => exchanging_with_client_free_phase
    :wiping => wiping_phase
  }
}

fn checksum_of(block: [u8]) -> u32 {
  require block.size == block_size

  checksum = crc.crc32c(0, block[..checksum_at])
  if block.load_le32(phase_at) != exchanging_with_client_free_phase { return checksum }
  crc.crc32c(checksum, block[client_free_at..client_free_at + 4])
}

// Returns none if the block isn't a header, or is a damaged one.
pub fn decode(block: [u8]) -> Header? {
  claim if result is some(header) { header.is_possible() }

  if block.size != block_size or not block.starts_with(magic) { return none }
  if block.load_le32(checksum_at) != checksum_of(block) { return none }
  progress = Progress {
    rounds_done: block.load_le32(rounds_done_at),
    plan_checksum: block.load_le32(plan_checksum_at),
  }

  header = Header {
    blocks: block.load_le32(blocks_at),
    slot_blocks: block.load_le32(slot_blocks_at),
    slot: try Slot.of(block.load_le32(slot_at)),
    tables_bytes: try Size.of(try Int.of(block.load_le64(tables_bytes_at))),
    tables_checksum: block.load_le32(tables_checksum_at),
    phase: match block.load_le32(phase_at) {
      header.settled_phase => :settled
      header.exchanging_phase => :exchanging(progress)
      header.wiping_phase => :wiping
      header.exchanging_with_client_free_phase => {
        :exchanging(Progress { ..progress, client_free: block.load_le32(client_free_at) })
      }
      else => return none
    },
  }

  if header.is_possible() { header } else { none }
}
