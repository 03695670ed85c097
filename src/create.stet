// Makes a simulated volume from a real folder.
import crc
import io
import random
import ./catalog { Catalog, File, Kind }
import ./catalog_format
import ./draft
import ./layout { BlockCount, block_size }
import ./refusal { Refusal }
import ./tables
import ./volume { Volume, buffer_blocks }

const longest_scattered_run = 16

// The catalog's blocks and checksums are still zeros. origins has a path for each of its files.
type Source { contents: Catalog, origins: List<Path> }

pub fn create(image_path: Path, folder: Path, free: BlockCount, seed: u64?) {
  var source = survey(folder)
  load = catalog_format.load(source.contents).with_free(free)
  blocks = BlockCount.of(load.smallest_volume()) else fail Refusal.too_large

  draft.save_new(image_path, image => {
    fill(image, edit source, blocks, load.slot_blocks(blocks), seed)
  })
}

fn survey(folder: Path) -> Source {
  var files = List<File>(), origins = List<Path>(), paths = List<(Text, Kind)>()
  var by_inode = Map<(Int, Int), u32>(), total_blocks = 0
  for entry in io.walk(folder, _ => true) {
    stat = entry.stat
    if stat.kind is :folder {
      paths.push((entry.name, :folder))
      continue
    }

    if stat.kind is not :file { fail Refusal.not_storable(entry.name) }
    index = by_inode.get_or_insert((stat.device, stat.inode), u32(files.size))
    paths.push((entry.name, :file(index)))
    if index < files.size { continue }  // This is another name for an earlier file.

    size = Size.of(stat.size) else fail Refusal.too_large
    total_blocks += layout.blocks_for(size)
    if total_blocks > layout.max_blocks { fail Refusal.too_large }
    files.push(File { size, checksum: 0, blocks: List.filled(layout.blocks_for(size), u32(0)) })
    origins.push(entry.path)
  }

  Source { contents: catalog.of_paths(files, paths), origins }
}

fn fill(
  image: io.File,
  edit source: Source,
  blocks: BlockCount,
  slot_blocks: BlockCount,
  seed: u64?,
) {
  edit contents = source.contents
  order = allocation_order(layout.data_start(slot_blocks), blocks, seed)
  var next: Size = 0
  for edit file in contents.files {
    count = file.blocks.size
    file.blocks.copy_from(order[next..next + count])
    next += count
  }

  image.resize(blocks * block_size)
  target = Volume {
    image,
    start: 0,
    header: tables.encode(contents, blocks, slot_blocks, 0).header,
  }

  for i, edit file in contents.files { file.checksum = copy_in(target, source.origins[i], file) }
  volume.format(image, 0, tables.encode(contents, blocks, slot_blocks, 0))
}

// Returns the data blocks in the order that they're handed out. With a seed, they come in short
// runs from all over the volume, as they would after years of use.
fn allocation_order(data_start: Size, blocks: BlockCount, seed: u64?) -> List<u32> {
  in_order = List.filled_by(blocks - data_start, i => u32(data_start + i))
  var rng = random.new(seed else return in_order)
  var runs = List<[u32]>(), at: Size = 0
  while at < in_order.size {
    run = in_order[at..].first_items(rng.between(1, longest_scattered_run))
    runs.push(run)
    at += run.size
  }

  rng.shuffle(edit runs)
  runs.flat_map(run => copy run)
}

// Returns the checksum of what was copied.
fn copy_in(target: Volume, origin: Path, file: File) -> u32 {
  input = io.open(origin)
  var checksum = u32(0), at: Size = 0
  for batch in file.blocks.chunks(buffer_blocks) {
    size = min(batch.size * block_size, file.size - at)
    var bytes = input.read_exact(at, size) else fail input.error(:changed)
    checksum = crc.crc32c(checksum, bytes)
    bytes.grow_to(batch.size * block_size, 0)
    target.write_blocks(batch, bytes)
    at += size
  }

  if input.size() != file.size { fail input.error(:changed) }
  checksum
}
