// What the readers of a catalog's lists need for their proofs.
part of catalog_format

spec fn files_come_next(files: [File], count: Int, bytes: [u8]) -> Bool {
  files.size == count
    and bytes.starts_with(files.flat_map(file_bytes))
    and every file in files { is_storable_file(file) }
}

spec fn entries_come_next(entries: [Entry], count: Int, bytes: [u8]) -> Bool {
  entries.size == count
    and bytes.starts_with(entries.flat_map(entry_bytes))
    and every entry in entries { is_storable_entry(entry) }
}

proof fn numbers_of(blocks: [u32]) {
  claim blocks.flat_map(block_bytes).size == 4 * blocks.size
  claim every i, block in blocks {
    blocks.flat_map(block_bytes)[4 * i] == u8.wrap(block)
      and blocks.flat_map(block_bytes)[4 * i + 1] == u8.wrap(block >> 8)
      and blocks.flat_map(block_bytes)[4 * i + 2] == u8.wrap(block >> 16)
      and blocks.flat_map(block_bytes)[4 * i + 3] == u8.wrap(block >> 24)
  }
}

proof fn next_file(files: [File], i: Int, all: [u8], rest: [u8]) {
  require 0 <= i < files.size, all.starts_with(files.flat_map(file_bytes))
  require all == files[..i].flat_map(file_bytes) + rest
  claim rest.starts_with(file_bytes(files[i]))
  claim files[..i + 1].flat_map(file_bytes)
    == files[..i].flat_map(file_bytes) + file_bytes(files[i])
}
