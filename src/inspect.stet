// The commands that only read a volume.
import crc
import io
import printf
import ./catalog { File }
import ./damage { Damage }
import ./layout { block_size }
import ./padding
import ./refusal { Refusal }
import ./report
import ./volume { Volume }

// Returns every path in order: a folder with a slash after it, and a file with its size.
pub fn listing(source: Volume) -> Text {
  contents = source.read_catalog()
  var lines = List<Text>()
  for index in 1..contents.entries.size {
    path = printf.replace_control_chars(contents.path(index))
    lines.push(match contents.entries[index].kind {
      :file(file) => "{path}\t{contents.files[file].size}\n"
      :folder => "{path}/\n"
    })
  }

  lines.sort()
  lines.join("")
}

pub fn print_file(source: Volume, path: Str) {
  contents = source.read_catalog()
  index = contents.find(path) else fail Refusal.no_such_file(path)
  :file(file) = contents.entries[index].kind else fail Refusal.no_such_file(path)
  if not read_file(source, contents.files[file], piece => io.write_stdout(piece)) {
    fail Refusal.wrong_contents(path)
  }
}

// Prints what it finds of each volume, and then fails if any of them is damaged.
pub fn check(image: io.File) {
  var checked = 0, is_sound = true
  volume.each_in(image, (number, edit found) => {
    if not check_volume(number, found) { is_sound = false }
    checked = number
  }) catch Damage(damage) {
    // This volume's end is unknown, or lies beyond the image's, so no other can be found.
    print_verdict(checked + 1, false, damage.message)
    is_sound = false
  }

  if not is_sound { fail Refusal.damaged_image }
}

// Returns whether the volume is sound. Nothing is printed until all of it has been read.
fn check_volume(number: Int, source: Volume) -> Bool {
  source.refuse_if_unfinished()
  contents = source.read_catalog() catch Damage(damage) {
    if damage is :truncated { fail damage }  // The image has shrunk, so nothing follows.
    print_verdict(number, false, damage.message)
    return false
  }

  wrong = contents.files.map(file => not read_file(source, file, _ => {}))
  var stray = List.filled(contents.files.size, false)
  padding.each_stray(source, contents, file => { stray[file] = true })
  details =
    report.of_files("contents", contents, wrong) + report.of_files("padding", contents, stray)
  print_verdict(number, details.is_empty(), report.of_volume(source.start, source.header, contents))
  for line in details { Console.print("  {line}") }
  details.is_empty()
}

fn print_verdict(number: Int, is_sound: Bool, summary: Str) {
  Console.print("volume {number} is {if is_sound { "sound" } else { "damaged" }}: {summary}")
}

// Passes on the file's contents in pieces, and returns whether they match its checksum.
fn read_file<E>(source: Volume, file: File, visit: fn([u8]) fails E | io.Error | Damage) -> Bool {
  var checksum = u32(0)
  source.read_blocks(file.blocks, (first, bytes) => {
    piece = bytes.first_items(file.size - first * block_size)
    checksum = crc.crc32c(checksum, piece)
    visit(piece)
  })

  checksum == file.checksum
}
