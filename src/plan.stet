// Works out a whole split from the volume's tables and client_free, without touching the image.
import ./boundary { Boundary, Needs, on_wrong_side }
import ./catalog { Catalog }
import ./catalog_format
import ./exchange { Areas, Move, Round }
import ./header { Header, Slot }
import ./layout { BlockCount, Load }
import ./refusal { Refusal }
import ./rehearsal
import ./sides { Division, HeldBack, SharedFile }
import ./tables { Tables }

pub data Half { tables: Tables, contents: Catalog }

pub data Plan {
  boundary: Boundary,
  rounds: List<Round>,
  kept: Half,
  client: Half,
  moves: List<Move>,  // where blocks start and finish, with their stays in the buffer left out
  displaced: Size,    // the client's blocks that lay where its headers and tables go
  copied: Size,       // the blocks of files that have names on both sides
  shared: List<SharedFile>,
  held_back: List<HeldBack>,
}

// These are written from FORMAT.md. The kept half goes on using the old volume's slots, and the
// client's are as small as its tables allow.
pub spec fn halves_fit(head: Header, division: Division, client_free: Int, at: Int) -> Bool {
  client_size = head.blocks - at
  table_bytes = (client_size + 7) / 8 + catalog_format.encoded_size(division.client)
  client_slot_blocks = (table_bytes + 4095) / 4096
  2 + 2 * head.slot_blocks + division.kept.files.sum(file => file.blocks.size) <= at
    and 2 + 2 * client_slot_blocks + division.client.files.sum(file => file.blocks.size)
      <= client_size - client_free
}

pub spec fn is_best(chosen: Boundary, head: Header, division: Division, client_free: Int) -> Bool {
  chosen.at <= head.blocks
    and division.owners.size == head.blocks
    and halves_fit(head, division, client_free, chosen.at)
    and chosen.misplaced == on_wrong_side(division.owners, chosen.at)
    and every at in 0..=head.blocks {
      if halves_fit(head, division, client_free, at) {
        chosen.misplaced <= on_wrong_side(division.owners, at)
      }
    }
}

// The half, which begins at block `start`, has the same names as `before`. Once the moves are made,
// each block of its files holds what that file's block held at first.
pub spec fn has_same_contents(half: Catalog, start: Int, before: Catalog, moves: [Move]) -> Bool {
  half.entries == before.entries
    and half.files.size == before.files.size
    and every f, file in half.files {
      file.size == before.files[f].size
        and file.checksum == before.files[f].checksum
        and file.blocks.size == before.files[f].blocks.size
        and every i, block in file.blocks {
          rehearsal.origin_of(moves, start + block) == before.files[f].blocks[i]
        }
    }
}

pub spec fn all_moves_of(rounds: [Round]) -> List<Move> { rounds.flat_map(round => round) }

// The halves share out the volume's blocks, and the kept one's new tables don't overwrite its old.
pub spec fn Plan.divides(self, head: Header) -> Bool {
  @kept.tables.header.blocks == @boundary.at
    and @client.tables.header.blocks == head.blocks - @boundary.at
    and @kept.tables.header.slot_blocks == head.slot_blocks
    and @kept.tables.header.slot != head.slot
}

// The blocks that aren't a header's, a slot's or a file's.
pub spec fn Half.free_count(self) -> Int {
  head = @tables.header
  head.blocks - 2 - 2 * head.slot_blocks - @contents.files.sum(file => file.blocks.size)
}

// The catalog's marks say what goes. The client's half is left at least client_free free blocks.
pub fn make(head: Header, whole: Catalog, client_free: BlockCount) -> Plan {
  proved require catalog.is_well_formed(whole) and catalog.uses_no_block_twice(whole.files)
  claim if succeeds {
    every round in result.rounds { rehearsal.can_be_interrupted(round, head) }
  }

  claim if succeeds { result.divides(head) }
  claim if succeeds { result.client.free_count() >= client_free }
  claim if succeeds and sides.gives_a_file(whole) { not result.client.contents.files.is_empty() }
  claim if succeeds {
    tables.decode(result.kept.tables.header, result.kept.tables.bytes) == result.kept.contents
      and tables.decode(result.client.tables.header, result.client.tables.bytes)
        == result.client.contents
  }

  // What divide claims of its halves holds of these too, after the moves.
  claim if sides.divide(whole, head.blocks) returns division {
    if succeeds {
      moves = all_moves_of(result.rounds)
      is_best(result.boundary, head, division, client_free)
        and has_same_contents(result.kept.contents, 0, division.kept, moves)
        and has_same_contents(result.client.contents, result.boundary.at, division.client, moves)
    } else {
      every at in 0..=head.blocks { not halves_fit(head, division, client_free, at) }
    }
  }

  division = sides.divide(whole, head.blocks)
  client_load = catalog_format.load(division.client)
  chosen = choose_boundary(head, division, client_load, client_free)
  Division { kept, client, owners, shared, held_back } = take division
  client_blocks = head.blocks - chosen.at
  client_slot_blocks = client_load.slot_blocks(client_blocks)
  client_data_start = layout.data_start(client_slot_blocks)

  // The spare slot is the buffer, as it isn't needed for the kept half's tables until the end.
  areas = Areas {
    buffer: List.filled_by(head.slot_blocks, i => u32(head.slot_start(head.spare_slot()) + i)),
    kept_start: head.data_start(),
    boundary: chosen.at,
    client_start: chosen.at + client_data_start,
  }

  rounds = exchange.schedule(owners, areas)
  if not rounds.all(round => rehearsal.is_safe(round, head)) { panic("rounds can be interrupted") }
  all_moves = rounds.flat_map(round => round)
  origins = rehearsal.trace(all_moves, head.blocks)
  new_kept = rehearsal.relocate(kept, origins[..chosen.at], areas.kept_start, head.blocks)
  new_client = rehearsal.relocate(client, origins[chosen.at..], client_data_start, head.blocks)
  prove has_same_contents(new_kept, 0, kept, all_moves)
  prove has_same_contents(new_client, chosen.at, client, all_moves)

  Plan {
    boundary: chosen,
    rounds,
    kept: Half(new_kept, chosen.at, head.slot_blocks, head.spare_slot()),
    client: Half(new_client, client_blocks, client_slot_blocks, 0),
    moves: all_moves
      .filter(move => move.to >= areas.kept_start)
      .map(move => Move { from: origins[move.to], to: move.to }),
    displaced: owners[chosen.at..areas.client_start].count(owner => owner.is_client),
    copied: owners.count(owner => owner is :both),
    shared,
    held_back,
  }
}

fn choose_boundary(
  head: Header,
  division: Division,
  client: Load,
  client_free: BlockCount,
) -> Boundary {
  proved require division.owners.size == head.blocks
  proved require client.data_blocks == division.client.files.sum(file => file.blocks.size)
  proved require client.catalog_bytes == catalog_format.encoded_size(division.client)
  claim if succeeds {
    is_best(result, head, division, client_free)
  } else {
    every at in 0..=head.blocks { not halves_fit(head, division, client_free, at) }
  }

  needs = Needs {
    kept_blocks: head.data_start() + division.kept.data_blocks(),
    client: client.with_free(client_free),
  }

  boundary.choose(division.owners, needs) else fail Refusal.halves_dont_fit(
    needs.kept_blocks + needs.client.smallest_volume() - head.blocks
  )
}

fn Half.new(
  take contents: Catalog,
  blocks: BlockCount,
  slot_blocks: BlockCount,
  slot: Slot,
) -> Half {
  proved require catalog.is_well_formed(contents)
  proved require tables.stays_inside(contents.files, 2 + 2 * slot_blocks, blocks)
  claim succeeds and result.contents == contents
  claim if succeeds {
    head = result.tables.header
    head.blocks == blocks
      and head.slot_blocks == slot_blocks
      and head.slot == slot
      and tables.decode(head, result.tables.bytes) == contents
  }

  Half { tables: tables.encode(contents, blocks, slot_blocks, slot), contents }
}
