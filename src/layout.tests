test "a small volume has two headers and two slots of one block" {
  expect Load { data_blocks: 10, catalog_bytes: 100 }.smallest_volume() == 14
}

test "one more block can make a volume too small, by growing its free map" {
  load = Load { data_blocks: 12, catalog_bytes: block_size - 2 }
  expect load.fits_in(16) and not load.fits_in(17) and load.fits_in(18)
}

test "nothing fits in less than the smallest volume" (data_blocks: u8, catalog_bytes: u16) {
  load = Load { data_blocks, catalog_bytes }
  smallest = load.smallest_volume()
  expect load.fits_in(smallest)
  for blocks in 0..smallest { expect not load.fits_in(blocks) }
}
