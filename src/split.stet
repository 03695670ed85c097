// Carries out a plan on the image.
import ./exchange { Round }
import ./layout { block_size }
import ./plan { Plan }
import ./volume { Volume }

pub fn split(edit target: Volume, folders: [Text]) -> Plan {
  whole = target.read_catalog()
  planned = plan.make(target.header, whole, plan.find_folders(whole, folders))
  for round in planned.rounds { move_blocks(target, round) }
  build_halves(edit target, planned)
  wipe_old_tables(target)
  planned
}

fn move_blocks(target: Volume, round: Round) {
  destinations = round.map(move => move.to)
  target.read_blocks(round.map(move => move.from), (first, bytes) => {
    target.write_blocks(destinations[first..first + bytes.size / block_size], bytes)
  })
}

// Free blocks are erased on both sides, since they may hold what the other side left there.
fn build_halves(edit target: Volume, planned: Plan) {
  volume.format(target.image, target.start + planned.boundary.at, planned.client.tables)
  kept = planned.kept.tables
  target.erase(kept.free_blocks())
  target.write_slot(kept.header.slot, kept.bytes)
  target.commit(kept.header)
}

// The old tables have the names of the client's files.
fn wipe_old_tables(target: Volume) {
  target.write_slot(target.header.spare_slot(), [])
  target.image.sync()
}
