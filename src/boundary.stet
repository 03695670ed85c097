// Chooses the dividing block. The kept half is the blocks before it, and the client's is the rest.
import ./layout { Load }
import ./sides { Owner }

// misplaced counts the data blocks that belong to just one side, and lie on the other.
pub data Boundary { at: Size, misplaced: Int }

// The kept half goes on using the old headers and slots, so it needs a fixed number of blocks.
pub data Needs { kept_blocks: Size, client: Load }

// Returns none if there's no boundary at which both halves fit.
pub fn choose(owners: [Owner], needs: Needs) -> Boundary? {
  claim (result is none)
    == every at in 0..=owners.size { not both_fit(needs, at, owners.size - at) }
  claim if result is some(best) {
    best.at <= owners.size
      and both_fit(needs, best.at, owners.size - best.at)
      and best.misplaced == on_wrong_side(owners, best.at)
  }

  // No boundary that fits is better, and of those that are as good, this is the lowest.
  claim if result is some(best) {
    every at in 0..=owners.size {
      if both_fit(needs, at, owners.size - at) {
        (best.misplaced, Int(best.at)) <= (on_wrong_side(owners, at), at)
      }
    }
  }

  var best: Boundary? = none
  var misplaced: Int = owners.count(owner => owner is :kept)

  // A boundary at the very end is left out, as the client's headers wouldn't fit.
  for at, owner in owners {
    invariant misplaced == on_wrong_side(owners, at)
    invariant if best is some(so_far) { so_far.at < at }
    invariant every earlier in 0..at {
      if both_fit(needs, earlier, owners.size - earlier) {
        best is some(so_far)
          and (so_far.misplaced, Int(so_far.at)) <= (on_wrong_side(owners, earlier), earlier)
      }
    }

    is_better = if best is some(so_far) { misplaced < so_far.misplaced } else { true }
    if is_better and at >= needs.kept_blocks and needs.client.fits_in(owners.size - at) {
      best = Boundary { at, misplaced }
    }

    misplaced += Int(owner is :client) - Int(owner is :kept)
  }

  best
}

pub spec fn on_wrong_side(owners: [Owner], at: Int) -> Int {
  owners[..at].count(owner => owner is :client) + owners[at..].count(owner => owner is :kept)
}

// This is written from FORMAT.md, and not with the layout module, which it checks.
spec fn both_fit(needs: Needs, kept_size: Int, client_size: Int) -> Bool {
  table_bytes = (client_size + 7) / 8 + needs.client.catalog_bytes
  slot_blocks = (table_bytes + 4095) / 4096
  kept_size >= needs.kept_blocks and client_size >= 2 + 2 * slot_blocks + needs.client.data_blocks
}
