// Builds the image that a model describes, with each block where a test wants it.
import crc
import server/scenarios { write_file }
import ../catalog { File, Kind }
import ../tables
import ./commands { read_image }
import ./model { Model, folders }

// Something like a deleted file is left wherever a volume has room for it.
fn leftovers(blocks: Size) -> List<u8> { copy "<deleted>".pad_end(64).repeat(blocks * 64).bytes }

// Returns a volume with these tables, whose other blocks have leftovers.
pub fn lay_out(made: tables.Tables) -> List<u8> {
  var bytes = leftovers(made.header.blocks)
  bytes[..8192].copy_from(made.header.encode() + made.header.encode())
  edit slot = bytes[(2 + made.header.slot * made.header.slot_blocks) * 4096..]
  slot[..made.header.slot_blocks * 4096].fill(0)
  slot[..made.bytes.size].copy_from(made.bytes)
  bytes
}

pub fn neighbor(model: Model) -> List<u8> {
  if not model.shape.has_neighbors { return [] }
  lay_out(tables.encode(catalog.of_paths([], []), 5, 1, 0))
}

// Makes an image from a picture of the volume's data blocks, and returns that volume.
pub fn make_image(model: Model, picture: [u8]) -> List<u8> {
  data_start = 2 + 2 * model.slot_blocks()
  var files = model.files.map(file => {
    File { size: file.contents.size, checksum: crc.crc32c(0, file.contents), blocks: [] }
  })

  for i, letter in picture {
    if letter.to_digit(10) is some(id) { files[id].blocks.push(u32(data_start + i)) }
  }

  var paths = folders.map(folder => (copy folder[1..], Kind.folder))
  for id, file in model.files {
    for path in file.paths { paths.push((path[1..], :file(u32(id)))) }
  }

  contents = catalog.of_paths(files, paths)
  size = data_start + picture.size
  var bytes = lay_out(tables.encode(contents, size, model.slot_blocks(), model.shape.slot))
  for id, file in files {
    for i, block in file.blocks {
      piece = model.files[id].contents.bytes[i * 4096..].first_items(4096)
      bytes[block * 4096..][..4096].fill(0)
      bytes[block * 4096..][..piece.size].copy_from(piece)
    }
  }

  write_file("image", concat([neighbor(model), bytes, neighbor(model)]))
  bytes
}

// Returns what lies between the neighbors, which mustn't have changed.
pub fn read_volume(model: Model) -> List<u8> {
  image = read_image()
  beside = neighbor(model)
  expect image.starts_with(beside) and image.ends_with(beside)
  copy image[beside.size..image.size - beside.size]
}
