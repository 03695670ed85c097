// Reads the lines that `--moves` adds to a report.

// Reads "block 4" or "blocks 5-7", and returns the first and the last.
fn range_named(words: Str) -> (Int, Int) {
  (first, last) = (words.trim().cut(' ').1 else "").cut('-')
  from = first.to_int() else panic("it's a number")
  to = (last else first).to_int() else panic("it's a number")
  (from, to)
}

pub fn blocks_named(image: [u8], words: Str) -> [u8] {
  (from, to) = range_named(words)
  image[from * 4096..(to + 1) * 4096]
}

// Returns the blocks that a report with --moves says will move, in order.
pub fn moving_blocks(report: Str) -> List<Int> {
  report.lines().filter(line => line.starts_with("  block")).flat_map(line => {
    (from, to) = range_named(line.cut_text(" to ").0)
    List.filled_by(to + 1 - from, i => from + i)
  })
}
