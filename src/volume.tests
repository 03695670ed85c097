import system { FakeDisk }

with Fs, Disk, FileInfo, FileControl = FakeDisk.new()

// Makes an empty volume that starts at block 3 of an image that was full of 9s.
fn new_image(blocks: layout.BlockCount) -> io.File {
  Fs.files["image"] = List.filled((3 + blocks) * block_size, u8(9))
  image = io.open_to_write("image")
  format(image, 3, tables.encode(catalog.of_paths([], []), blocks, 1, 0))
  image
}

fn read_all(source: Volume, blocks: [u32]) -> List<u8> {
  var bytes = List<u8>()
  source.read_blocks(blocks, (first, piece) => {
    expect first * block_size == bytes.size and piece.size <= buffer_blocks * block_size
    bytes.extend(piece)
  })

  bytes
}

test "a new volume is empty, and what's before it is left alone" {
  image = new_image(8)
  made = open(image, 3)
  expect made.end() == 11 and made.read_catalog() == catalog.of_paths([], [])
  expect read_all(made, [3, 4, 5, 6, 7]).all(byte => byte == 0)
  expect io.read("image")[..3 * block_size].all(byte => byte == 9)
}

test "blocks read back in the order asked for, over several buffers" {
  image = new_image(310)
  made = open(image, 3)
  blocks = List.filled_by(300, i => u32(4 + (i + 17) % 300))
  bytes = blocks.flat_map(block => List.filled(block_size, u8(block % 251)))
  made.write_blocks(blocks, bytes)
  expect read_all(made, blocks) == bytes
  expect read_all(made, [9, 8])[block_size - 1..block_size + 1] == [9, 8]
}

test "either copy of the header is enough" {
  image = new_image(8)
  first = each(3, 4)
  image.write_at(first * block_size, "x")
  expect open(image, 3).header.blocks == 8
  image.write_at((7 - first) * block_size, "x")
  expect open(image, 3) fails Damage.no_header
}

test "an image that's been cut short is refused" {
  image = new_image(8)
  image.resize(11 * block_size - 1)
  expect open(image, 3) fails Damage.truncated
}

test "mending a header never risks its only sound copy" {
  image = new_image(8)
  image.write_at(each(3, 4) * block_size, "x")
  image.sync()
  var found = open(image, 3)
  Fs.garbles_torn_writes = true
  Disk.power_loss_after = each(0..7)
  found.mend_header() catch _ {}
  Disk.restart(each(0..30))
  reopened = io.open("image")
  expect open(reopened, 3).header.blocks == 8
}

test "an unreadable block's message escapes the image's name as other disk errors do" {
  expect Unreadable { block: 7, cause: io.error("a\nb", :denied) }.message()
    == `a\u{a}b (reading block 7): access is denied`
}
