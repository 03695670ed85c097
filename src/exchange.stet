// Schedules the moves that bring every block into its own half.
//
// A block is only ever copied over one whose contents are no longer needed, which is a hole. When
// a misplaced block crosses the boundary, it leaves a hole for one that's going the other way. If
// the volume has too few holes to start with, a few blocks wait in a buffer until the end. So the
// swaps write each block just once, apart from those few.
//
// The moves come in rounds. No round writes to a block that it reads, so one that was interrupted
// can be done again from its start.
import ./sides { Owner }

pub data Move { from: u32, to: u32 }
pub type Round = List<Move>

// The kept half's data goes from kept_start up to the boundary, and the client's from client_start
// to the end. The buffer's blocks are before kept_start.
pub data Areas { buffer: List<u32>, kept_start: Size, boundary: Size, client_start: Size }

// One half's holes, and the blocks that have to come into it.
type Inbox {
  holes: Deque<u32> = Deque(),
  swaps: Deque<u32> = Deque(),   // Each of these leaves a hole in the other half.
  others: Deque<u32> = Deque(),  // These don't, so they go last.
}

// Both halves have to fit in their areas.
pub fn schedule(owners: [Owner], areas: Areas) -> List<Round> {
  require not areas.buffer.is_empty()

  var kept = Inbox {}, client = Inbox {}
  for block in areas.kept_start..areas.boundary {
    sort_block(u32(block), owners[block].is_kept, owners[block].is_client, edit kept, edit client)
  }

  for block in areas.boundary..areas.client_start {
    if owners[block].is_kept { kept.others.push_back(u32(block)) }
    if owners[block].is_client { client.others.push_back(u32(block)) }
  }

  for block in areas.client_start..owners.size {
    sort_block(u32(block), owners[block].is_client, owners[block].is_kept, edit client, edit kept)
  }

  var rounds: List<Round> = [fill_buffer(areas.buffer, edit kept, edit client)]
  while kept.swaps.size + client.swaps.size > 0 {
    down = fill_holes(edit kept.swaps, edit kept.holes)
    up = fill_holes(edit client.swaps, edit client.holes)
    if down.is_empty() and up.is_empty() { panic("a half that fits has a hole for each block") }
    for move in down { client.holes.push_back(move.from) }
    for move in up { kept.holes.push_back(move.from) }
    rounds.push(down + up)
  }

  down = fill_holes(edit kept.others, edit kept.holes)
  up = fill_holes(edit client.others, edit client.holes)
  if kept.others.size + client.others.size > 0 { panic("both halves fit") }
  rounds.push(down + up)
  rounds.retain(round => not round.is_empty())
  rounds
}

// Files away a block that lies in here's area, by which of the halves need its contents.
fn sort_block(block: u32, stays: Bool, crosses: Bool, edit here: Inbox, edit there: Inbox) {
  match (stays, crosses) {
    (false, false) => here.holes.push_back(block)
    (false, true) => there.swaps.push_back(block)
    (true, true) => there.others.push_back(block)
    (true, false) => {}
  }
}

// Sets aside some of the client's misplaced blocks, until there are as many holes as the buffer has
// blocks. That's how many each round can move.
fn fill_buffer(buffer: [u32], edit kept: Inbox, edit client: Inbox) -> Round {
  var round = List<Move>()
  for to in buffer {
    if kept.holes.size + client.holes.size >= buffer.size or round.size == kept.swaps.size { break }
    from = client.swaps.pop_front() else break
    round.push(Move { from, to })
    kept.holes.push_back(from)
    client.others.push_back(to)
  }

  round
}

// Pairs blocks with holes in order, so that runs of blocks tend to stay together.
fn fill_holes(edit blocks: Deque<u32>, edit holes: Deque<u32>) -> Round {
  var round = List<Move>()
  while not holes.is_empty() and blocks.pop_front() is some(from) {
    round.push(Move { from, to: holes.pop_front() else never })
  }

  round
}
