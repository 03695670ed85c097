// What the user is told about volumes and splits. Blocks are numbered from the image's start.
import ./catalog { Catalog }
import ./exchange { Move }
import ./header { Header }
import ./listing
import ./plan { Plan }
import ./sides { HeldBack }

pub fn of_volume(start: Size, head: Header, contents: Catalog) -> Text {
  used = contents.data_blocks()
  free = head.blocks - head.data_start() - used
  files = contents.files.size.with_noun("file", "files")
  "{block_range(start, head.blocks)}, {files} in {used.with_noun("block", "blocks")}, {free} free"
}

// Returns a line for every name of each file that's flagged, shown and ordered as in a listing.
pub fn of_files(label: Str, contents: Catalog, is_flagged: [Bool]) -> List<Text> {
  claim result.size
    == contents.entries.count(entry => entry.kind is :file(file) and is_flagged[file])
  claim if result.is_empty() and catalog.is_well_formed(contents) {
    every file in 0..contents.files.size { not is_flagged[file] }
  }

  var lines = List<Text>()
  for index, entry in contents.entries {
    if entry.kind is :file(file) and is_flagged[file] {
      lines.push("{label}: {listing.show(contents.path(index))}")
    }
  }

  lines.sort()
  lines
}

// number and start are those of the volume that's split.
pub fn of_split(number: Int, start: Size, split: Plan, lists_moves: Bool) -> Text {
  at = start + split.boundary.at
  var text = """
    Boundary: block {at}
    Volume {number} (kept): {of_volume(start, split.kept.tables.header, split.kept.contents)}
    Volume {number + 1} (client): {of_volume(at, split.client.tables.header, split.client.contents)}
    Blocks moved: {split.moves.size}
      from the wrong side: {split.boundary.misplaced}
      out of the way of the client's tables: {split.displaced}
      copied for files with names on both sides: {split.copied}

    """
  if lists_moves { add_moves(edit text, start, split.moves) }

  text.add("Files with names on both sides: {split.shared.size}\n")
  for i, file in split.shared {
    text.add("  file {i + 1}\n")
    for path in file.kept_paths { text.add("    kept: {listing.show(path)}\n") }
    for path in file.client_paths { text.add("    client: {listing.show(path)}\n") }
  }

  if not split.held_back.is_empty() { add_held_back(edit text, split.held_back) }
  text
}

// There's no plan if only the split's last step was left.
pub fn of_resumed(number: Int, start: Size, planned: Plan?) -> Text {
  details = if planned is some(split) { of_split(number, start, split, false) } else { "" }
  "{details}Finished the split of volume {number}.\n"
}

// A split that stopped before it was recorded leaves no sign, so the user goes by the count.
pub fn of_nothing_to_finish(volumes: Int) -> Text {
  """
    There's no split to finish, and the image has {volumes.with_noun("volume", "volumes")}.
    If a split was interrupted before it began, run it again.

    """
}

// The paths are shown and ordered as in a listing.
fn add_held_back(edit text: Text, paths: [HeldBack]) {
  var lines = paths.map(held => listing.show(held.path, held.is_folder))
  lines.sort()
  text.add("Held back: {lines.size}\n")
  for line in lines { text.add("  {line}\n") }
}

// Adds a line for each run of blocks that moved together.
fn add_moves(edit text: Text, start: Size, take moves: List<Move>) {
  moves.sort_by_int(move => Int(move.from))
  var at: Size = 0
  while at < moves.size {
    first = moves[at]
    var count = 1
    while moves.get(at + count) is some(next)
        and next.from == Int(first.from) + count
        and next.to == Int(first.to) + count {
      count += 1
    }

    text.add(
      "  {block_range(start + first.from, count)} to {block_range(start + first.to, count)}\n"
    )
    at += count
  }
}

fn block_range(first: Int, count: Int) -> Text {
  if count == 1 { "block {first}" } else { "blocks {first}-{first + count - 1}" }
}
