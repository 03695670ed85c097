fn sample() -> Catalog {
  of_paths(
    [File { size: 0, checksum: 0, blocks: [] }],
    [("b/z", :file(0)), ("b", :folder), ("a", :folder), ("a/z", :file(0)), ("a/y", :folder)],
  )
}

test "entries are sorted by parent and then by name" {
  catalog = sample()
  expect List.filled_by(6, i => catalog.path(i)) == ["/", "/a", "/b", "/a/y", "/a/z", "/b/z"]
}

test "a path leads to its own entry" {
  catalog = sample()
  for i in 0..catalog.entries.size { expect catalog.find(catalog.path(i)) == i }
  expect catalog.find(each("a/y", "/a/y/", "./a//y")) == 3
}

test "a path that isn't in the catalog leads nowhere" {
  expect sample().find(each("z", "b/y", "a/z/z", "a/..", "A", "a/y/z")) is none
}
