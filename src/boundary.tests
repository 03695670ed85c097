// k is a kept block, c is the client's, b is both's, and a dot is nobody's.
fn choose_in(picture: Str) -> Boundary? {
  owners = picture.bytes.map(letter => match letter {
    'k' => Owner.kept
    'c' => :client
    'b' => :both
    else => :nobody
  })

  client = Load { data_blocks: owners.count(owner => owner.is_client), catalog_bytes: 100 }
  choose(owners, Needs { kept_blocks: owners.count(owner => owner.is_kept), client })
}

// The client's half needs four blocks besides its data.
test choose_in {
  "kkk....ccc"     => Boundary { at: 3, misplaced: 0 }
  "kkk......ccc"   => Boundary { at: 3, misplaced: 0 }
  "ccc....kkk"     => Boundary { at: 3, misplaced: 6 }
  "kck.k...kcc..." => Boundary { at: 5, misplaced: 2 }
  "kk...kkk.cc.."  => Boundary { at: 7, misplaced: 1 }
  "kb.....c"       => Boundary { at: 2, misplaced: 0 }
  "kb....c"        => none
  "kkk...ccc"      => none
  ""               => none
}

test "a boundary is passed over where the client's free map would take one block too many" {
  owners = List.filled(20, Owner.nobody)
  client = Load { data_blocks: 12, catalog_bytes: 4094 }
  expect choose(owners, Needs { kept_blocks: 3, client }) == Boundary { at: 4, misplaced: 0 }
}
