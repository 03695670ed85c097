import random

const buffer_room = 3

// Makes the moves on a list of labels, and checks the outcome. Returns none if a half doesn't fit.
// The client's headers and tables take two blocks.
fn try_exchange(data: [Owner], kept_size: Size, buffer_size: Size) -> List<Round>? {
  owners = List.filled(buffer_room, Owner.nobody) + copy data
  boundary = buffer_room + kept_size
  client_start = boundary + 2
  if owners.count(owner => owner.is_kept) > kept_size { return none }
  if owners.count(owner => owner.is_client) > owners.size - client_start { return none }
  buffer = List.filled_by(buffer_size, i => u32(i))
  rounds = schedule(owners, Areas { buffer, kept_start: buffer_room, boundary, client_start })

  var disk = List.filled_by(owners.size, i => i)
  for round in rounds {
    for move in round {
      expect not round.any(other => other.from == move.to)
      expect move.to < buffer_size or buffer_room <= move.to < boundary or move.to >= client_start
      disk[move.to] = disk[move.from]
    }
  }

  var needed = 0
  for block, owner in owners {
    if owner.is_kept { expect disk[buffer_room..boundary].has(block) }
    if owner.is_client { expect disk[client_start..].has(block) }
    needed += Int(owner.is_kept and block >= boundary)
      + Int(owner.is_client and block < client_start)
  }

  // Only the blocks that wait in the buffer are moved twice.
  expect needed <= rounds.sum(round => round.size) <= needed + buffer_size
  rounds
}

test "with no holes, blocks are swapped through the buffer" {
  rounds = try_exchange([:client, :client, :nobody, :nobody, :kept, :kept], 2, 1) else []
  expect rounds.map(round => round.map(move => "{move.from}>{move.to}").join(" "))
    == ["3>0", "7>3", "4>7", "8>4", "0>8"]
}

test "every arrangement of seven blocks is exchanged, at every boundary that fits" {
  set_time_limit(120s)
  for code in 0..1 << 14 {
    data = List.filled_by(7, i => Owner.all[(code >> (2 * i)) & 3])
    for kept_size in 0..=5 { _ = try_exchange(data, kept_size, 1) }
  }
}

test "long arrangements are exchanged with as few free blocks as will do" (
  seed: u64,
  size: u8,
  slack: Bool,
) {
  var rng = random.new(seed)
  var data = List.filled_by(size, _ => Owner.all[rng.between(1, 3)])
  data.grow_by(data.count(owner => owner is :both) + 2 + Int(slack), :nobody)
  rng.shuffle(edit data)
  kept_size = data.count(owner => owner.is_kept)
  expect try_exchange(data, kept_size, rng.between(1, buffer_room)) is not none
}

test "each round moves a buffer's worth" {
  data = List.filled(90, Owner.client) + List.filled(2, Owner.nobody) + List.filled(90, Owner.kept)
  expect try_exchange(data, 90, 3)?.size == 180 / 3 + 1
}
