// Why a subset is a well-formed catalog with the same paths. new_entry and new_file give the copy
// of each original, and old_entry and old_file the original of each copy.
part of subset

spec fn has_every_parent(entries: [Entry], needed: [Bool]) -> Bool {
  needed.size == entries.size and needed.size > 0 and needed[0] and every i, entry in entries {
    if needed[i] { entry.parent < needed.size and needed[entry.parent] }
  }
}

proof fn parent_leads_there_too(entries: [Entry], wanted: [Bool], index: Int) {
  require is_tree(entries), 0 <= index < entries.size
  claim if leads_to_wanted(entries, wanted, index) {
    leads_to_wanted(entries, wanted, entries[index].parent)
  }

  prove every below in 0..wanted.size {
    if is_under(entries, below, index) { is_under(entries, below, entries[index].parent) }
  }
}

// The needed entries before `done` have been numbered in order.
spec fn are_renumbered(needed: [Bool], done: Int, new_entry: [u32], old_entry: [Int]) -> Bool {
  new_entry.size == needed.size
    and done <= needed.size
    and every j, i in old_entry { 0 <= i < done and needed[i] and new_entry[i] == j }
    and every i in 0..done {
      if needed[i] {
        new_entry[i] < old_entry.size and old_entry[new_entry[i]] == i
      }
    }
    and every j in 0..old_entry.size {
      every k in 0..j { old_entry[k] < old_entry[j] }
    }
}

spec fn are_files_copied(
  originals: [File],
  files: [File],
  new_file: [u32?],
  old_file: [Int],
) -> Bool {
  new_file.size == originals.size
    and old_file.size == files.size
    and every j, i in old_file {
      0 <= i < originals.size
        and new_file[i] is some(index)
        and index == j
        and files[j] == originals[i]
    }
    and every i in 0..new_file.size {
      if new_file[i] is some(j) { j < files.size and old_file[j] == i }
    }
}

spec fn are_entries_copied(
  originals: [Entry],
  entries: [Entry],
  new_entry: [u32],
  old_entry: [Int],
  new_file: [u32?],
) -> Bool {
  old_entry.size == entries.size and every j, i in old_entry {
    0 <= i < originals.size
      and entries[j].name == originals[i].name
      and originals[i].parent < new_entry.size
      and entries[j].parent == new_entry[originals[i].parent]
      and entries[j].mark is :unmarked
      and match originals[i].kind {
        :folder => entries[j].kind is :folder
        :file(file) =>
          file < new_file.size and entries[j].kind is :file(index) and new_file[file] == some(index)
      }
  }
}

proof fn copies_are_sound(
  whole: Catalog,
  needed: [Bool],
  half: Catalog,
  new_entry: [u32],
  old_entry: [Int],
  new_file: [u32?],
  old_file: [Int],
) {
  require is_well_formed(whole), has_every_parent(whole.entries, needed)
  require are_renumbered(needed, needed.size, new_entry, old_entry)
  require are_files_copied(whole.files, half.files, new_file, old_file)
  require are_entries_copied(whole.entries, half.entries, new_entry, old_entry, new_file)
  require every file in 0..half.files.size {
    any named in half.entries { names_file(named, file) }
  }

  require half.files.size <= half.entries.size <= whole.entries.size
  claim is_well_formed(half)
  claim if uses_no_block_twice(whole.files) { uses_no_block_twice(half.files) }
  claim every j, i in old_entry { is_copy(whole, i, half, j) }

  prove every j in 1..half.entries.size {
    catalog.comes_before(half.entries[j - 1], half.entries[j])
  } by {
    catalog.entries_are_in_order(whole.entries, old_entry[j - 1], old_entry[j])
  }

  prove is_tree(half.entries)
}
