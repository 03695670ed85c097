// Tries a schedule on block numbers before any data is touched. The new catalogs are built from
// where the blocks ended up here, so a mistake in the schedule is a panic and not a lost file.
import ./catalog { Catalog, File }
import ./exchange { Move }
import ./header { Header }
import ./layout { BlockCount }

// Returns the block whose first contents are at this one, once the moves have been made in order.
pub spec fn origin_of(moves: [Move], block: Int) -> Int {
  last = moves.last() else return block
  origin_of(moves[..moves.size - 1], if last.to == block { Int(last.from) } else { block })
}

// Returns the origin of each of the volume's blocks.
pub fn trace(moves: [Move], blocks: BlockCount) -> List<u32> {
  claim result.size == blocks
  claim every block in 0..blocks { result[block] == origin_of(moves, block) }

  var origins = List.filled_by(blocks, block => u32(block))
  for move in moves { origins[move.to] = origins[move.from] }

  origins
}

// Points a half's files at the places that their blocks have reached. origins is that half's part
// of the trace, so the new numbers count from its start.
pub fn relocate(half: Catalog, origins: [u32], data_start: Size, whole_blocks: Size) -> Catalog {
  claim result.entries == half.entries and result.files.size == half.files.size
  claim every i, file in result.files { is_relocated(half.files[i], file, origins, data_start) }
  claim if catalog.is_well_formed(half) { catalog.is_well_formed(result) }
  claim if catalog.uses_no_block_twice(half.files) { catalog.uses_no_block_twice(result.files) }

  var places = List.filled(whole_blocks, u32(0))
  for place in data_start..origins.size { places[origins[place]] = u32(place) }

  files = half.files.map(file => {
    blocks = file.blocks.map(block => {
      place = places[block]
      if place < data_start or origins[place] != block { panic("every block reaches its half") }
      place
    })

    File { size: file.size, checksum: file.checksum, blocks }
  })

  Catalog { files, entries: half.entries }
}

// Each of the file's blocks is one of the half's data blocks, and holds what the old one held.
spec fn is_relocated(before: File, after: File, origins: [u32], data_start: Int) -> Bool {
  after.size == before.size
    and after.checksum == before.checksum
    and after.blocks.size == before.blocks.size
    and every i, place in after.blocks {
      data_start <= place < origins.size and origins[place] == before.blocks[i]
    }
}

// However much of the round is done, `resume` finds the header, the tables and the round's sources
// as they were.
pub spec fn can_be_interrupted(round: [Move], head: Header) -> Bool {
  every move in round {
    is_spare_or_data(move.to, head) and every other in round { move.to != other.from }
  }
}

// This is written from FORMAT.md, and not with the header's methods, which it checks.
pub spec fn is_spare_or_data(block: Int, head: Header) -> Bool {
  slot_in_use = 2 + head.slot * head.slot_blocks
  2 <= block < head.blocks and not (slot_in_use <= block < slot_in_use + head.slot_blocks)
}

pub fn is_safe(round: [Move], head: Header) -> Bool {
  claim result == can_be_interrupted(round, head)

  spare = head.slot_start(head.spare_slot())
  is_repeatable(round) and round.all(move => {
    move.to < head.blocks
      and (move.to >= head.data_start() or spare <= move.to < spare + head.slot_blocks)
  })
}

// Whether a round leaves alone every block that it reads, so that it can be done again after an
// interruption.
fn is_repeatable(round: [Move]) -> Bool {
  claim result == every move in round {
    every other in round { move.to != other.from }
  }

  sources = Set.of(round.map(move => move.from))
  round.all(move => not sources.has(move.to))
}
