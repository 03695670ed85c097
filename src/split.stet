// Carries out a plan on the image, in steps that can each be done again. FORMAT.md lists them.
import crc
import io
import ./damage { Damage }
import ./exchange { Round }
import ./handover { Request }
import ./header { Header, Progress }
import ./layout { BlockCount, block_size }
import ./padding
import ./plan { Plan }
import ./preflight { Approved }
import ./refusal { Refusal }
import ./rehearsal { can_be_interrupted }
import ./tables
import ./volume { Unreadable, Volume }

pub fn split(edit target: Volume, request: Request, client_free: BlockCount) -> Plan {
  // Nothing is written until the paths have been found and the plan has been made and rehearsed.
  claim before io.File.write_at(_, _, _) { handover.mark returned _ and plan.make returned _ }
  claim before io.File.write_at(_, _, _) { padding.check returned none }
  claim before io.File.write_at(_, _, _) {
    any plan.make returned made { preflight.refuse_unreadable(_, _, made) returned _ }
  }

  // The plan is for what was asked for, and nothing else.
  claim before plan.make(_, contents, free) {
    free == client_free and handover.mark(_, request) returned contents
  }

  claim if succeeds { not result.client.contents.files.is_empty() }
  claim if succeeds { result.client.free_count() >= client_free }
  claim before io.File.write_at(_, at, bytes) { (old target).covers(at, bytes.size) }
  claim never uses files except [files.read, io.File.write_at, io.File.sync]

  Approved { whole, planned } = preflight.approve(target, request, client_free, :split)
  head = preflight.once_recorded(target.header)
  marked = tables.encode(whole, head.blocks, head.slot_blocks, head.slot)
  progress = Progress { rounds_done: 0, plan_checksum: checksum_of(planned), client_free }

  {
    target.mend_header()
    target.write_slot(marked.header.slot, marked.bytes)
    target.commit(Header { ..marked.header, phase: :exchanging(progress) })
    carry_on(edit target, planned, progress)
  } catch e {
    match e {
      io.Error(cause) => fail Refusal.cut_short(cause.unquoted())
      Unreadable(unreadable) => fail Refusal.cut_short(unreadable.message())
      Damage(damage) => fail damage
    }
  }

  planned
}

// Finishes a split, if one was interrupted. Returns its plan, unless that had been wiped.
pub fn resume(edit target: Volume) -> Plan? {
  claim if succeeds and result is some(planned) {
    (old target).header.phase is :exchanging(progress)
      and planned.client.free_count() >= progress.client_free
  }

  claim before io.File.write_at(_, at, bytes) { (old target).covers(at, bytes.size) }
  claim never uses files except [files.read, io.File.write_at, io.File.sync]

  // These tables aren't read, as damage to them mustn't hold up a later volume's split.
  if target.header.phase is :settled {
    target.mend_header()
    return none
  }

  whole = target.read_catalog()
  target.mend_header()
  :exchanging(progress) = target.header.phase else {
    wipe_old_tables(edit target)
    return none
  }

  planned = plan.make(target.header, whole, progress.client_free) catch Refusal(_) {
    fail Damage.other_plan
  }

  if checksum_of(planned) != progress.plan_checksum or progress.rounds_done > planned.rounds.size {
    fail Damage.other_plan
  }

  carry_on(edit target, planned, progress)
  planned
}

// A later release may plan differently, and mustn't pick up this one's count of rounds.
fn checksum_of(planned: Plan) -> u32 {
  var checksum = crc.crc32c(0, u32(planned.boundary.at).le_bytes())
  for round in planned.rounds {
    var bytes = List<u8>()
    bytes.put_le32(u32(round.size))
    for move in round {
      bytes.put_le32(move.from)
      bytes.put_le32(move.to)
    }

    checksum = crc.crc32c(checksum, bytes)
  }

  checksum
}

fn carry_on(edit target: Volume, planned: Plan, progress: Progress) {
  proved require every round in planned.rounds { can_be_interrupted(round, target.header) }
  proved require planned.divides(target.header)
  claim before io.File.write_at(_, at, bytes) { (old target).covers(at, bytes.size) }

  for index in Int(progress.rounds_done)..planned.rounds.size {
    invariant target.header == Header { ..old target.header, phase: target.header.phase }

    move_blocks(target, planned.rounds[index])
    next = Progress { ..progress, rounds_done: u32(index + 1) }
    target.commit(Header { ..target.header, phase: :exchanging(next) })
  }

  build_halves(edit target, planned)
  wipe_old_tables(edit target)
}

fn move_blocks(target: Volume, round: Round) {
  proved require can_be_interrupted(round, target.header)

  destinations = round.map(move => move.to)
  target.read_blocks(round.map(move => move.from), (first, bytes) => {
    target.write_blocks(destinations[first..first + bytes.size / block_size], bytes)
  })
}

// Free blocks are erased on both sides, since they may hold what the other side left there.
fn build_halves(edit target: Volume, planned: Plan) {
  volume.format(target.image, target.start + planned.boundary.at, planned.client.tables)
  kept = planned.kept.tables
  target.erase(kept.free_blocks())
  target.write_slot(kept.header.slot, kept.bytes)
  target.commit(Header { ..kept.header, phase: :wiping })
}

// The old tables have the names of the client's files.
fn wipe_old_tables(edit target: Volume) {
  target.write_slot(target.header.spare_slot(), [])
  target.commit(Header { ..target.header, phase: :settled })
}
