// Checks the bytes between a file's end and the end of its last block. No checksum covers them, but
// a split hands over whole blocks, so they'd carry whatever had been left there to the other side.
import io
import ./catalog { Catalog }
import ./damage { Damage }
import ./layout { block_size }
import ./refusal { Refusal }
import ./volume { Volume }

// A last block that its file doesn't fill.
type Tail { block: u32, used_bytes: Size, file: u32 }

// Refuses the first file that has stray bytes, or else returns what each_stray does. Zeroing the
// padding in place isn't an option, as a torn write could take the file's end with it.
pub fn check(source: Volume, contents: Catalog) -> io.Error? {
  each_stray(source, contents, file => fail Refusal.wrong_padding(contents.path_of_file(file)))
}

// Passes on the index of each file that has stray bytes after its end. Returns a disk error if that
// left any file unchecked, so that one bad block doesn't hide the other files' stray bytes.
pub fn each_stray<E>(
  source: Volume,
  contents: Catalog,
  visit: fn(u32) fails E | Damage,
) -> io.Error? {
  tails = find_tails(contents)
  source.each_readable(tails.map(tail => tail.block), (i, block) => {
    if not is_padded(block, tails[i].used_bytes) { visit(tails[i].file) }
  })
}

// They're in the volume's order, so that neighbors are read together.
fn find_tails(contents: Catalog) -> List<Tail> {
  claim every file in contents.files {
    file.size % 4096 == 0 or any tail in result {
      file.blocks.last() == some(tail.block) and tail.used_bytes == file.size % 4096
    }
  }

  var tails = List<Tail>()
  for index, file in contents.files {
    used_bytes = file.size % block_size
    if used_bytes == 0 { continue }
    tails.push(Tail { block: file.blocks[file.blocks.size - 1], used_bytes, file: u32(index) })
  }

  tails.sort_by_int(tail => Int(tail.block))
  tails
}

const zeros = [u8(0); block_size]

fn is_padded(block: [u8], used_bytes: Size) -> Bool {
  require block.size == block_size, used_bytes <= block_size
  claim result == every at in used_bytes..block.size { block[at] == 0 }

  block[used_bytes..] == zeros[used_bytes..]
}
