// Works out a whole split from the volume's tables, without touching the image.
import ./boundary { Boundary, Needs }
import ./catalog { Catalog }
import ./catalog_format
import ./exchange { Areas, Move, Round }
import ./header { Header }
import ./layout
import ./refusal { Refusal }
import ./rehearsal
import ./sides { Division, SharedFile }
import ./tables { Tables }

pub data Half { tables: Tables, contents: Catalog }

pub data Plan {
  boundary: Boundary,
  rounds: List<Round>,
  kept: Half,
  client: Half,
  moves: List<Move>,  // where blocks start and finish, with their stays in the buffer left out
  displaced: Size,    // the client's blocks that lay where its headers and tables go
  copied: Size,       // the blocks of files that have names on both sides
  shared: List<SharedFile>,
}

// Returns the index of each folder's entry.
pub fn find_folders(whole: Catalog, paths: [Text]) -> List<Size> {
  claim if succeeds {
    every index in result { whole.has_folder_at(index) }
  }

  paths.map(path => {
    index = whole.find(path) else fail Refusal.no_such_folder(path)
    if whole.entries[index].kind is :file(_) { fail Refusal.no_such_folder(path) }
    index
  })
}

pub fn make(head: Header, whole: Catalog, folders: [Size]) -> Plan {
  proved require catalog.is_well_formed(whole) and catalog.uses_no_block_twice(whole.files)
  claim if succeeds {
    every round in result.rounds { rehearsal.can_be_interrupted(round, head) }
  }

  Division { kept, client, owners, shared } = sides.divide(whole, folders, head.blocks)
  needs = Needs {
    kept_blocks: head.data_start() + kept.data_blocks(),
    client: catalog_format.load(client),
  }

  chosen = boundary.choose(owners, needs)
    else fail Refusal.no_room(needs.kept_blocks + needs.client.smallest_volume() - head.blocks)

  client_blocks = head.blocks - chosen.at
  client_slot_blocks = needs.client.slot_blocks(client_blocks)
  client_data_start = layout.data_start(client_slot_blocks)

  // The spare slot is the buffer, as it isn't needed for the kept half's tables until the end.
  areas = Areas {
    buffer: List.filled_by(head.slot_blocks, i => u32(head.slot_start(head.spare_slot()) + i)),
    kept_start: head.data_start(),
    boundary: chosen.at,
    client_start: chosen.at + client_data_start,
  }

  rounds = exchange.schedule(owners, areas)
  if not rounds.all(round => rehearsal.is_safe(round, head)) { panic("rounds can be interrupted") }
  all_moves = rounds.flat_map(round => round)
  origins = rehearsal.trace(all_moves, head.blocks)
  new_kept = rehearsal.relocate(kept, origins[..chosen.at], areas.kept_start, head.blocks)
  new_client = rehearsal.relocate(client, origins[chosen.at..], client_data_start, head.blocks)

  Plan {
    boundary: chosen,
    rounds,
    kept: Half {
      tables: tables.encode(new_kept, chosen.at, head.slot_blocks, head.spare_slot()),
      contents: new_kept,
    },
    client: Half {
      tables: tables.encode(new_client, client_blocks, client_slot_blocks, 0),
      contents: new_client,
    },
    moves: all_moves
      .filter(move => move.to >= areas.kept_start)
      .map(move => Move { from: origins[move.to], to: move.to }),
    displaced: owners[chosen.at..areas.client_start].count(owner => owner.is_client),
    copied: owners.count(owner => owner is :both),
    shared,
  }
}
