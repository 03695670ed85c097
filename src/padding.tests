import system { FakeDisk }
import ./catalog { File, Kind }
import ./tables

with Fs, Disk, FileInfo, FileControl = FakeDisk.new()

// There are more files than a buffer has blocks, and they lie in the opposite of their order.
const file_count = volume.buffer_blocks + 40

fn block_of(file: Size) -> u32 { u32(399 - file) }

// File 0 fills its block, 1 lacks just a byte, and the rest are as long as their numbers.
fn size_of(file: Size) -> Size {
  if file <= 1 { block_size - file } else { file }
}

test "one stray byte is found, in the padding of any file" {
  files = List.filled_by(file_count, i => {
    File { size: size_of(i), checksum: 0, blocks: [block_of(i)] }
  })

  contents = catalog.of_paths(files, List.filled_by(file_count, i => ("{i}", Kind.file(u32(i)))))
  Fs.files["image"] = List.filled(400 * block_size, u8(0))
  image = io.open_to_write("image")
  volume.format(image, 0, tables.encode(contents, 400, 3, 0))
  for i in 0..file_count {
    image.write_at(block_of(i) * block_size, "x".repeat(size_of(i)))
  }

  expect check(volume.open(image, 0), contents) is none

  file = each(1, 2, 39, 40, file_count - 1)
  image.write_at(block_of(file) * block_size + each(size_of(file), block_size - 1), [1])
  expect check(volume.open(image, 0), contents) fails Refusal.wrong_padding("/{file}")
}
