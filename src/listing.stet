// How paths are shown and ordered, by `list` and by everything that follows it.
import printf
import ./catalog { Catalog }

// A folder has a slash after it. Two different paths can be shown alike.
pub fn show(path: Str, is_folder: Bool = false) -> Text {
  shown = printf.replace_control_chars(path)
  if is_folder { "{shown}/" } else { shown }
}

// Returns a line for every path but the root, in order.
pub fn of(contents: Catalog) -> Text {
  var lines = List<Text>()
  for index in 1..contents.entries.size { lines.push(line(contents, index)) }
  lines.sort()
  lines.join("")
}

fn line(contents: Catalog, index: Size) -> Text {
  path = contents.path(index)
  match contents.entries[index].kind {
    :file(file) => "{show(path)}\t{contents.files[file].size}\n"
    :folder => "{show(path, is_folder: true)}\n"
  }
}

// Returns the first entry, in a listing's order, whose index passes the test.
pub fn first_where(contents: Catalog, is_wanted: pure fn(Size) -> Bool) -> Size? {
  claim if result is some(index) {
    index < contents.entries.size and is_wanted(index)
  } else {
    every i in 0..contents.entries.size { not is_wanted(i) }
  }

  var wanted = List<Size>()
  for i in 0..contents.entries.size {
    if is_wanted(i) { wanted.push(i) }
  }

  wanted.min_by(i => line(contents, i))
}
