import ./catalog { File }

// The two files' names are shown alike, so their sizes decide their order.
fn sample() -> Catalog {
  catalog.of_paths(
    [File { size: 9, checksum: 0, blocks: [4] }, File { size: 10, checksum: 0, blocks: [5] }],
    [("a", :folder), ("a.b", :folder), ("a/\u{1}", :file(0)), ("a/\u{2}", :file(1))],
  )
}

test "a listing is ordered by its lines as they're shown" {
  expect of(sample()) == "/a.b/\n/a/\n/a/\u{fffd}\t10\n/a/\u{fffd}\t9\n"
}

test "first_where follows a listing's order, even among names that are shown alike" {
  contents = sample()
  expect first_where(contents, i => contents.entries[i].kind is :file(_))
    == contents.find("a/\u{2}")
  expect first_where(contents, _ => false) is none
}
