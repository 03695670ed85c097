import ./catalog { Mark }
import ./catalog_format
import ./handover

fn one_block(block: u32) -> File { File { size: 1, checksum: block, blocks: [block] } }

// The file in block 1 has three names, and the one in block 3 has two.
fn sample() -> Catalog {
  catalog.of_paths(
    [one_block(0), one_block(1), one_block(2), one_block(3)],
    [
      ("work", :folder),
      ("work/acme", :folder),
      ("work/acme/empty", :folder),
      ("work/acme/a", :file(0)),
      ("work/acme/b", :file(1)),
      ("work/acme/c", :file(1)),
      ("work/acme2", :folder),
      ("work/acme2/b", :file(1)),
      ("work/d", :file(2)),
      ("e", :file(3)),
      ("f", :file(3)),
    ],
  )
}

fn divide_at(paths: [Text]) -> Division {
  divide(handover.mark(sample(), handover.Request { folders: paths }), 5)
}

// Returns each path, with a file's block after it. The catalog has to be a valid one.
fn listing(half: Catalog) -> Text {
  expect catalog_format.decode(catalog_format.encode(half)) == half
  lines = List.filled_by(half.entries.size, i => match half.entries[i].kind {
    :file(file) => "{half.path(i)}={half.files[file].blocks[0]}"
    :folder => half.path(i)
  })

  lines.sorted().join(" ")
}

test "the client gets its folder, and the empty folders that lead to it" {
  division = divide_at(["work/acme"])
  expect listing(division.client)
    == "/ /work /work/acme /work/acme/a=0 /work/acme/b=1 /work/acme/c=1 /work/acme/empty"
  expect listing(division.kept) == "/ /e=3 /f=3 /work /work/acme2 /work/acme2/b=1 /work/d=2"
  expect division.owners == [:client, :both, :kept, :kept, :nobody]
}

test "a file is shared only if it has names on both sides, and links within a side stay links" {
  division = divide_at(["work/acme"])
  expect division.shared == [
    SharedFile { kept_paths: ["/work/acme2/b"], client_paths: ["/work/acme/b", "/work/acme/c"] },
  ]
  expect division.client.files.size == 2 and division.kept.files.size == 3
  expect divide_at(["work/acme", "work/acme2"]).shared == []
}

test "naming a folder twice, or one inside another, changes nothing" {
  expect divide_at(["work/acme/empty", "work", "work"]) == divide_at(["work"])
}

test "handing over the root leaves an empty root" {
  division = divide_at(["/"])
  expect listing(division.kept) == "/" and listing(division.client) == listing(sample())
}

fn divide_holding(leaving: [Text], held_back: [Text]) -> Division {
  var whole = sample()
  marks = List.filled_by(whole.entries.size, i => {
    path = whole.path(i)
    if leaving.has(path) {
      Mark.leaving
    } else if held_back.has(path) {
      :held_back
    } else {
      :unmarked
    }
  })

  whole.set_marks(marks)
  divide(whole, 5)
}

test "what's held back stays, with the folders that lead to it, and an emptied folder still goes" {
  division = divide_holding(["/work"], ["/work/acme/b", "/work/acme/c", "/work/acme2/b"])
  expect listing(division.client)
    == "/ /work /work/acme /work/acme/a=0 /work/acme/empty /work/acme2 /work/d=2"
  expect listing(division.kept)
    == "/ /e=3 /f=3 /work /work/acme /work/acme/b=1 /work/acme/c=1 /work/acme2 /work/acme2/b=1"
  expect division.owners == [:client, :kept, :client, :kept, :nobody]
}

test "the nearest mark decides" {
  division = divide_holding(["/", "/work/acme/empty"], ["/work"])
  expect listing(division.client) == "/ /e=3 /f=3 /work /work/acme /work/acme/empty"
  expect listing(division.kept)
    == "/ /work /work/acme /work/acme/a=0 /work/acme/b=1 "
      + "/work/acme/c=1 /work/acme2 /work/acme2/b=1 /work/d=2"
}
