// Where the parts of a volume lie, and how much room they need. FORMAT.md has the picture.

pub const block_size = 4096
pub const header_blocks = 2
pub const max_blocks = 0xffff_ffff  // A block's number is stored in 32 bits.

pub type BlockCount = Int where 0 <= it <= max_blocks

// What a volume has to hold, whatever its size.
pub data Load { data_blocks: Size, catalog_bytes: Size }

pub fn blocks_for(bytes: Size) -> Size { bytes.ceil_div(block_size) }

pub fn free_map_bytes(volume_blocks: Size) -> Size { volume_blocks.ceil_div(8) }

// Returns the number of the first data block.
pub fn data_start(slot_blocks: Size) -> Int { header_blocks + 2 * slot_blocks }

// A free block takes up as much of a volume as a used one, and adds nothing to its catalog.
pub fn Load.with_free(self, free: BlockCount) -> Load {
  Load { ..self, data_blocks: @data_blocks + free }
}

// Returns the size of the smallest slot that holds the tables of a volume of this size.
pub fn Load.slot_blocks(self, volume_blocks: Size) -> Size {
  (free_map_bytes(volume_blocks) + @catalog_bytes).ceil_div(block_size)
}

// A volume that's one block larger may not fit, since its free map can take a block from each slot.
pub fn Load.fits_in(self, volume_blocks: Size) -> Bool {
  data_start(@slot_blocks(volume_blocks)) + @data_blocks <= volume_blocks
}

pub fn Load.smallest_volume(self) -> Size {
  var blocks: Size = 0
  while not @fits_in(blocks) {
    needed = data_start(@slot_blocks(blocks)) + @data_blocks
    blocks = Size.of(needed) else panic("a load's blocks were counted in memory")
  }

  blocks
}
