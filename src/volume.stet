// Reads and writes the blocks of one volume in an image file.
import io
import ./catalog { Catalog }
import ./damage { Damage }
import ./header { Header, Slot }
import ./layout { block_size }
import ./refusal { Refusal }
import ./tables

// The most blocks of files' data that are in memory at once.
pub const buffer_blocks = 256

// start is the block of the image at which the volume begins. Other numbers are the volume's own.
pub data Volume { image: read io.File, start: Size, header: Header }

// A block that gives a disk error when it's read by itself. It's numbered from the image's start.
pub data Unreadable { block: Int, cause: io.Error }

// The image's name is escaped as it is in any other disk error.
pub fn Unreadable.message(self) -> Text {
  reason = ": {@cause.reason}"
  "{@cause.unquoted().trim_suffix(reason)} (reading block {@block}){reason}"
}

pub fn open(image: io.File, start: Size) -> Volume {
  for copy_at in start..start + layout.header_blocks {
    block = image.read_exact(copy_at * block_size, block_size) else break
    head = header.decode(block) else continue
    if (start + head.blocks) * block_size > image.size() { fail Damage.truncated }
    return Volume { image, start, header: head }
  }

  fail Damage.no_header
}

// Returns the block of the image that comes after this volume.
pub fn Volume.end(self) -> Size { @start + @header.blocks }

// Whether these bytes of the image all lie in this volume.
pub spec fn Volume.covers(self, at: Int, size: Int) -> Bool {
  4096 * @start <= at and at + size <= 4096 * (@start + @header.blocks)
}

// Returns the volume that follows this one in the image.
pub fn Volume.next(self) -> Volume? {
  if @end() * block_size == @image.size() { none } else { open(@image, @end()) }
}

pub fn Volume.refuse_if_unfinished(self) {
  if @header.phase is not :settled { fail Refusal.unfinished }
}

// An image's volumes are numbered from 1. An unfinished split also hides the volumes after it,
// since `resume` may yet write the next one again.
pub fn find(image: io.File, number: Int) -> Volume {
  var found = open(image, 0)
  found.refuse_if_unfinished()
  for _ in 1..number {
    found = found.next() else fail Refusal.no_such_volume(number)
    found.refuse_if_unfinished()
  }

  found
}

// If visit splits a volume, the client's half is visited next.
pub fn each_in<E>(image: io.File, visit: fn(Int, edit Volume) fails E | io.Error | Damage) {
  var current = open(image, 0), number = 1
  loop {
    visit(number, edit current)
    current = current.next() else return
    number += 1
  }
}

// Every access goes through here, so none can reach a neighboring volume.
fn Volume.offset(self, first: Int, bytes: Size) -> Int {
  require 0 <= first, first * block_size + bytes <= @header.blocks * block_size

  (@start + first) * block_size
}

fn Volume.read_run(self, first: Int, edit into: [u8]) {
  if @image.read_at(@offset(first, into.size), edit into) < into.size { fail Damage.truncated }
}

fn Volume.write_run(self, first: Int, bytes: [u8]) {
  @image.write_at(@offset(first, bytes.size), bytes)
}

// Returns the index at which the run of consecutive numbers that starts at `from` ends.
fn run_end(blocks: [u32], from: Size) -> Size {
  var end = from + 1
  while end < blocks.size and Int(blocks[end]) == Int(blocks[end - 1]) + 1 { end += 1 }
  end
}

fn buffer_for(blocks: [u32]) -> List<u8> {
  List.filled(min(blocks.size, buffer_blocks) * block_size, u8(0))
}

// Passes on the blocks' contents in order, a buffer at a time, with the index of its first block.
// Fails with Unreadable at the first block that can't be read.
pub fn Volume.read_blocks<E>(
  self,
  blocks: [u32],
  visit: fn(Size, [u8]) fails E | Unreadable | io.Error | Damage,
) {
  var buffer = buffer_for(blocks)
  for first in 0..blocks.size by buffer_blocks {
    batch = blocks[first..].first_items(buffer_blocks)
    @read_batch(batch, edit buffer, unreadable => fail unreadable)
    visit(first, buffer[..batch.size * block_size])
  }
}

pub fn Volume.first_unreadable(self, blocks: [u32]) -> Unreadable? {
  var buffer = buffer_for(blocks)
  for batch in blocks.chunks(buffer_blocks) {
    @read_batch(batch, edit buffer, unreadable => fail unreadable) catch Unreadable(found) {
      return found
    }
  }

  none
}

// Passes on each block that can be read, with its index. If any was left out, this returns the last
// disk error. It stops at an error that no one block is at fault for.
pub fn Volume.each_readable<E>(
  self,
  blocks: [u32],
  visit: fn(Size, [u8]) fails E | Damage,
) -> io.Error? {
  var buffer = buffer_for(blocks), last_error: io.Error? = none
  for first in 0..blocks.size by buffer_blocks {
    batch = blocks[first..].first_items(buffer_blocks)
    var left_out = List<Int>()
    @read_batch(batch, edit buffer, unreadable => {
      left_out.push(unreadable.block - @start)
      last_error = unreadable.cause
    }) catch io.Error(cause) {
      return cause
    }

    for i, block in batch {
      if not left_out.has(block) { visit(first + i, buffer[i * block_size..][..block_size]) }
    }
  }

  last_error
}

// Reads neighbors together. If that fails, they're read singly to learn which are at fault, and if
// none is, this fails with the disk's error.
fn Volume.read_batch<E>(
  self,
  batch: [u32],
  edit buffer: [u8],
  on_unreadable: fn(Unreadable) fails E | io.Error | Damage,
) {
  var at: Size = 0
  while at < batch.size {
    end = run_end(batch, at)
    edit run = buffer[at * block_size..end * block_size]
    @read_run(batch[at], edit run) catch io.Error(cause) {
      if end == at + 1 {
        on_unreadable(Unreadable { block: @start + batch[at], cause })
      } else if @read_singly(batch[at], edit run, on_unreadable) {
        fail cause
      }
    }

    at = end
  }
}

// Returns whether every block was read.
fn Volume.read_singly<E>(
  self,
  first: Int,
  edit run: [u8],
  on_unreadable: fn(Unreadable) fails E | io.Error | Damage,
) -> Bool {
  var has_read_all = true
  for i in 0..run.size / block_size {
    @read_run(first + i, edit run[i * block_size..][..block_size]) catch io.Error(cause) {
      has_read_all = false
      on_unreadable(Unreadable { block: @start + first + i, cause })
    }
  }

  has_read_all
}

pub fn Volume.write_blocks(self, blocks: [u32], bytes: [u8]) {
  require bytes.size == blocks.size * block_size

  var at: Size = 0
  while at < blocks.size {
    end = run_end(blocks, at)
    @write_run(blocks[at], bytes[at * block_size..end * block_size])
    at = end
  }
}

pub fn Volume.erase(self, blocks: [u32]) {
  zeros = buffer_for(blocks)
  for batch in blocks.chunks(buffer_blocks) {
    @write_blocks(batch, zeros[..batch.size * block_size])
  }
}

// Whether a reader would accept this copy of the header, which may still be out of date.
pub fn Volume.has_header_at(self, copy_at: Size) -> Bool {
  var block = [u8(0); block_size]
  @read_run(copy_at, edit block)
  header.decode(block) is not none
}

pub fn Volume.read_catalog(self) -> Catalog {
  claim if succeeds {
    catalog.is_well_formed(result) and catalog.uses_no_block_twice(result.files)
  }

  var bytes = List.filled(@header.tables_bytes, u8(0))
  @read_run(@header.slot_start(@header.slot), edit bytes)
  contents = tables.decode(@header, bytes)

  // A file or a folder is only marked as held back while a split is exchanging blocks.
  if @header.phase is not :exchanging(_)
      and contents.entries.any(entry => entry.mark is :held_back) {
    fail Damage.bad_kind
  }

  contents
}

// Writes the whole slot, so that nothing of what it held is left.
pub fn Volume.write_slot(self, slot: Slot, bytes: [u8]) {
  require bytes.size <= @header.slot_blocks * block_size

  var padded = copy bytes
  padded.grow_to(@header.slot_blocks * block_size, 0)
  @write_run(@header.slot_start(slot), padded)
}

// Writes everything of a new volume but its files' data. The header comes last.
pub fn format(image: io.File, start: Size, new: tables.Tables) {
  var target = Volume { image, start, header: new.header }
  target.erase(new.free_blocks())
  target.write_slot(new.header.slot, new.bytes)
  target.write_slot(new.header.spare_slot(), [])
  target.commit(new.header)
}

// Makes all that's been written durable, and then the new header. Its copies are written in turn,
// so a power cut can tear only one.
pub fn Volume.commit(edit self, next: Header) {
  claim @start == old @start and @header == if succeeds { next } else { old @header }

  @image.sync()
  for copy_at in 0..layout.header_blocks {
    @write_run(copy_at, next.encode())
    @image.sync()
  }

  @header = next
}

// Makes both copies of the header sound and durable before anything is built on it. An earlier run
// may have torn one, or written one that reads back but that never reached the disk.
pub fn Volume.mend_header(edit self) {
  claim @start == old @start and @header == old @header

  // `commit` starts with the first copy, which mustn't be put at risk while it's the only one.
  if not @has_header_at(1) { @write_run(1, @header.encode()) }
  @commit(@header)
}
