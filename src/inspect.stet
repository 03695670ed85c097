// The commands that only read a volume.
import io
import printf
import ./volume { Volume }

// Prints every path in order: a folder with a slash after it, and a file with its size.
pub fn list(source: Volume) {
  contents = source.read_catalog()
  var lines = List<Text>()
  for index in 1..contents.entries.size {
    path = printf.replace_control_chars(contents.path(index))
    lines.push(match contents.entries[index].kind {
      :file(file) => "{path}\t{contents.files[file].size}\n"
      :folder => "{path}/\n"
    })
  }

  lines.sort()
  io.with_stdout(add => for line in lines { add(line) })
}
