// The commands that only read a volume.
import crc
import io
import printf
import ./catalog { File }
import ./damage { Damage }
import ./layout { block_size }
import ./padding
import ./refusal { Refusal }
import ./report
import ./volume { Volume }

// Returns every path in order: a folder with a slash after it, and a file with its size.
pub fn listing(source: Volume) -> Text {
  contents = source.read_catalog()
  var lines = List<Text>()
  for index in 1..contents.entries.size {
    path = printf.replace_control_chars(contents.path(index))
    lines.push(match contents.entries[index].kind {
      :file(file) => "{path}\t{contents.files[file].size}\n"
      :folder => "{path}/\n"
    })
  }

  lines.sort()
  lines.join("")
}

pub fn print_file(source: Volume, path: Str) {
  contents = source.read_catalog()
  index = contents.find(path) else fail Refusal.no_such_file(path)
  :file(file) = contents.entries[index].kind else fail Refusal.no_such_file(path)
  if not read_file(source, contents.files[file], piece => io.write_stdout(piece)) {
    fail Refusal.wrong_contents(path)
  }
}

// Checks the tables and every file's contents and padding, and prints a line about the volume.
pub fn check(number: Int, source: Volume) {
  source.refuse_if_unfinished()
  contents = source.read_catalog()
  for index, file in contents.files {
    if read_file(source, file, _ => {}) { continue }
    fail Refusal.wrong_contents(contents.path_of_file(u32(index)))
  }

  padding.check(source, contents)
  Console.print(
    "volume {number} is sound: {report.of_volume(source.start, source.header, contents)}"
  )
}

// Passes on the file's contents in pieces, and returns whether they match its checksum.
fn read_file<E>(source: Volume, file: File, visit: fn([u8]) fails E | io.Error | Damage) -> Bool {
  var checksum = u32(0)
  source.read_blocks(file.blocks, (first, bytes) => {
    piece = bytes.first_items(file.size - first * block_size)
    checksum = crc.crc32c(checksum, piece)
    visit(piece)
  })

  checksum == file.checksum
}
