// The commands that only read a volume.
import crc
import io
import ./catalog { File }
import ./damage { Damage }
import ./layout { block_size }
import ./padding
import ./refusal { Refusal }
import ./report
import ./volume { Unreadable, Volume }

pub fn print_file(source: Volume, path: Str) {
  contents = source.read_catalog()
  index = contents.find(path) else fail Refusal.no_such_file(path)
  :file(file) = contents.entries[index].kind else fail Refusal.no_such_file(path)
  if not read_file(source, contents.files[file], piece => io.write_stdout(piece)) {
    fail Refusal.wrong_contents(path)
  }
}

// Prints what it finds of each volume, and then fails if any of them is damaged.
pub fn check(image: io.File) {
  claim never uses files except [files.read]

  var checked = 0, is_sound = true
  volume.each_in(image, (number, edit found) => {
    findings = examine(found)
    findings.print(number)
    is_sound = is_sound and findings.is_sound
    checked = number
  }) catch Damage(damage) {
    // This volume's end is unknown, or lies beyond the image's, so no other can be found.
    Findings { is_sound: false, summary: damage.message, details: [] }.print(checked + 1)
    is_sound = false
  }

  if not is_sound { fail Refusal.damaged_image }
}

// What `check` says of one volume.
type Findings { is_sound: Bool, summary: Text, details: List<Text> }

fn Findings.print(self, number: Int) {
  Console.print("volume {number} is {if @is_sound { "sound" } else { "damaged" }}: {@summary}")
  for line in @details { Console.print("  {line}") }
}

fn examine(source: Volume) -> Findings {
  // Both headers, the tables and every file's contents were read, and were found to be right.
  claim if succeeds and result.is_sound {
    Volume.has_header_at(_, 0) returned true and Volume.has_header_at(_, 1) returned true
  }

  claim if succeeds and result.is_sound {
    any Volume.read_catalog(_) returned listed {
      every file in listed.files { read_file(_, file, _) returned true }
    }
  }

  source.refuse_if_unfinished()
  var details = List<Text>()
  for copy_at in 0..layout.header_blocks {
    if not source.has_header_at(copy_at) {
      details.push("header: block {source.start + copy_at}, which `volsplit resume` mends")
    }
  }

  contents = source.read_catalog() catch Damage(damage) {
    if damage is :truncated { fail damage }  // The image has shrunk, so nothing follows.
    return Findings { is_sound: false, summary: damage.message, details }
  }

  var wrong = List<Bool>()
  for index, file in contents.files {
    invariant wrong.size == index and every i in 0..index {
      earlier = contents.files[i]
      wrong[i] or read_file(_, earlier, _) returned true
    }

    wrong.push(not read_file(source, file, _ => {}))
  }

  details.append(report.of_files("contents", contents, wrong))

  var stray = List.filled(contents.files.size, false)
  disk_error = padding.each_stray(source, contents, file => { stray[file] = true })
  if disk_error is some(cause) { fail cause }
  details.append(report.of_files("padding", contents, stray))

  summary = report.of_volume(source.start, source.header, contents)
  Findings { is_sound: details.is_empty(), summary, details }
}

// Passes on the file's contents in pieces, and returns whether they match its checksum.
fn read_file<E>(source: Volume, file: File, visit: fn([u8]) fails E | io.Error | Damage) -> Bool {
  var checksum = u32(0)
  source.read_blocks(file.blocks, (first, bytes) => {
    piece = bytes.first_items(file.size - first * block_size)
    checksum = crc.crc32c(checksum, piece)
    visit(piece)
  }) catch Unreadable(unreadable) {
    fail unreadable.cause
  }

  checksum == file.checksum
}
