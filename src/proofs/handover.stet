// Why the nearest marks are the nearest instructions.
part of handover

spec fn has_same_tree(first: [Entry], second: [Entry]) -> Bool {
  first.size == second.size and every i, entry in first {
    entry.parent == second[i].parent and entry.kind == second[i].kind
  }
}

proof fn marks_follow_instructions(
  entries: [Entry],
  marked: [Entry],
  request: Request,
  index: Int,
) {
  require has_same_tree(entries, marked), 0 <= index < entries.size
  require every i, entry in marked { entry.mark == own_instruction(entries, request, i) }
  decreases index
  claim nearest_mark(marked, index) == nearest_instruction(entries, request, index)

  if catalog.has_parent(entries, index) {
    marks_follow_instructions(entries, marked, request, entries[index].parent)
  }
}

// Nothing lies below a file, so holding one back decides no other path.
proof fn files_marks_reach_no_further(before: [Entry], after: [Entry], index: Int) {
  require is_tree(before), has_same_tree(before, after), 0 <= index < before.size
  require every i, entry in after {
    entry.mark == before[i].mark or entry.kind is :file(_) and entry.mark is :held_back
  }

  decreases index
  claim nearest_mark(after, index)
    == if after[index].mark == before[index].mark {
      nearest_mark(before, index)
    } else {
      :held_back
    }

  if index > 0 {
    files_marks_reach_no_further(before, after, before[index].parent)
  }
}

spec fn are_found(entries: [Entry], paths: [Text], indexes: [Size]) -> Bool {
  indexes.size == paths.size
    and every i, index in indexes { index < entries.size and is_at(entries, index, paths[i]) }
}

// Whether it's one of the first `done` indexes.
spec fn is_among(indexes: [Size], done: Int, index: Int) -> Bool {
  any i in 0..min(done, indexes.size) { indexes[i] == index }
}

proof fn just_those_are_named(entries: [Entry], paths: [Text], indexes: [Size]) {
  require is_tree(entries), are_found(entries, paths, indexes)
  claim every index in 0..entries.size {
    is_among(indexes, indexes.size, index) == any path in paths { is_at(entries, index, path) }
  }

  prove every first in 0..entries.size {
    every second in 0..entries.size {
      if names_to(entries, first) == names_to(entries, second) { first == second }
    }
  } by {
    catalog.paths_are_unique(entries, first, second)
  }
}

// Whether one of the first `done` entries is flagged, and names the file.
spec fn is_named_before(entries: [Entry], is_flagged: [Bool], done: Int, file: Int) -> Bool {
  any i in 0..min(done, min(entries.size, is_flagged.size)) {
    is_flagged[i] and catalog.names_file(entries[i], file)
  }
}

// Whether it's one of the client's names for a file that also has a name that's staying.
spec fn is_shared(entries: [Entry], index: Int) -> Bool {
  nearest_mark(entries, index) is :leaving and any other in 0..entries.size {
    name_one_file(entries, index, other) and nearest_mark(entries, other) is not :leaving
  }
}

spec fn only_folders_leave(entries: [Entry], marked: [Entry], request: Request) -> Bool {
  every i, entry in marked {
    if entry.mark is :leaving { own_instruction(entries, request, i) is :leaving }
  }
}

proof fn only_the_way_to_a_folder_goes(
  whole: Catalog,
  marked: Catalog,
  client: Catalog,
  request: Request,
  held: Int,
) {
  require is_well_formed(whole), marked.is_same_but_for_marks(whole)
  require only_folders_leave(whole.entries, marked.entries, request)
  require sides.holds_side(client, marked, true)
  require 0 <= held < whole.entries.size, nearest_mark(marked.entries, held) is :held_back
  require has_path_of(client.entries, whole.entries, held)
  claim leads_to_folder(whole.entries, request, held)

  prove every i in 0..whole.entries.size {
    catalog.is_under(marked.entries, i, held) == catalog.is_under(whole.entries, i, held)
      and if names_to(marked.entries, i) == names_to(whole.entries, held) { i == held }
  } by {
    if names_to(whole.entries, i) == names_to(whole.entries, held) {
      catalog.paths_are_unique(whole.entries, i, held)
    }
  }
}
