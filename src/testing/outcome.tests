// Compares the two halves that a split has left with what the model says they should hold.
import server/scenarios { run_command, write_file }
import ./commands { as_output }
import ./images { read_volume }
import ./model { Model, name_in }
import ./samples { label_size }

// Reads the free map as FORMAT.md says, and compares it with what the blocks hold.
fn check_free_map(half: [u8], data_start: Int) {
  slot_blocks = Int(half.load_le32(12))
  expect half.load_le32(8) == half.size / 4096 and 2 + 2 * slot_blocks == data_start
  map = half[(2 + half.load_le32(16) * slot_blocks) * 4096..]
  for block in 0..half.size / 4096 {
    bytes = half[block * 4096..][..4096]
    is_used = block < data_start or bytes.starts_with("<data")
    expect (map[block / 8] >> (block % 8)) & 1 == Int(is_used)
    expect is_used or bytes == [u8(0); 4096]
  }
}

// Checks one half, cut out as an image of its own.
fn check_half(model: Model, half: [u8], client: Bool) {
  write_file("half", half)
  checked = run_command("check half")
  expect checked.exit_code == 0 and checked.stdout.contains(" in {model.blocks_on(client)} block")
  free = model.free_on(client, half.size / 4096)
  expect checked.stdout.ends_with(", {free} free\n") and (not client or free >= model.client_free)
  expect not half.contains("<deleted>")
  check_free_map(half, model.overhead(client, half.size / 4096))

  var listing = model.folders_on(client).map(folder => "{folder}/")
  for id, file in model.files {
    if not model.is_on(file, client) { expect not half.contains("<data {id}.") }
    for path in file.paths {
      if model.is_client(path) == client {
        listing.push("{path}\t{file.contents.size}")
        expect run_command("cat half {path}").stdout == file.contents
      } else {
        expect not half.contains(name_in(path)[..label_size])
      }
    }
  }

  expect run_command("list half").stdout == as_output(listing.sorted())
}

pub fn check_split(model: Model, at: Int) {
  image = read_volume(model)
  check_half(model, image[..at * 4096], false)
  check_half(model, image[at * 4096..], true)
}
