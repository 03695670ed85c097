// Copies some of a catalog's entries into a catalog of their own, at the same paths.
part proofs/subset

import ./catalog {
  Catalog, Entry, File, is_tree, is_under, is_well_formed, names_file, names_to,
  uses_no_block_twice,
}

// Whether whole's entry i and half's entry j have the same path, and are both folders or else name
// files with the same size, checksum and blocks.
pub spec fn is_copy(whole: Catalog, i: Int, half: Catalog, j: Int) -> Bool {
  0 <= i < whole.entries.size
    and 0 <= j < half.entries.size
    and names_to(half.entries, j) == names_to(whole.entries, i)
    and match (whole.entries[i].kind, half.entries[j].kind) {
      (:folder, :folder) => true
      (:file(before), :file(after)) => {
        before < whole.files.size
          and after < half.files.size
          and half.files[after] == whole.files[before]
      }
      else => false
    }
}

// Returns a catalog of the wanted entries, the folders above them, the root, and their files.
pub fn of(whole: Catalog, wanted: [Bool]) -> Catalog {
  proved require is_well_formed(whole) and wanted.size == whole.entries.size
  claim is_well_formed(result)
  claim if uses_no_block_twice(whole.files) { uses_no_block_twice(result.files) }
  claim every i in 0..wanted.size {
    if wanted[i] {
      any j in 0..result.entries.size { is_copy(whole, i, result, j) }
    }
  }

  claim every j in 1..result.entries.size {
    any i in 0..wanted.size {
      is_copy(whole, i, result, j) and leads_to_wanted(whole.entries, wanted, i)
    }
  }

  extract(whole, with_folders_above(whole.entries, wanted))
}

pub spec fn leads_to_wanted(entries: [Entry], wanted: [Bool], top: Int) -> Bool {
  any below in 0..wanted.size { wanted[below] and is_under(entries, below, top) }
}

fn with_folders_above(entries: [Entry], wanted: [Bool]) -> List<Bool> {
  proved require is_tree(entries) and wanted.size == entries.size
  claim has_every_parent(entries, result)
  claim every i in 0..entries.size {
    if wanted[i] { result[i] }
  }

  claim every i in 1..entries.size {
    if result[i] { leads_to_wanted(entries, wanted, i) }
  }

  var needed = copy wanted
  needed[0] = true
  for i, entry in reverse entries {
    // An entry comes after its parent, so one pass from the end reaches every folder above it.
    invariant every k in i..entries.size {
      if needed[k] { needed[entries[k].parent] }
    }

    if needed[i] {
      proof parent_leads_there_too(entries, wanted, i)
      needed[entry.parent] = true
    }
  }

  needed
}

fn extract(whole: Catalog, needed: [Bool]) -> Catalog {
  proved require is_well_formed(whole) and has_every_parent(whole.entries, needed)
  claim is_well_formed(result)
  claim if uses_no_block_twice(whole.files) { uses_no_block_twice(result.files) }
  claim every i in 0..needed.size {
    if needed[i] {
      any j in 0..result.entries.size { is_copy(whole, i, result, j) }
    }
  }

  claim every j in 1..result.entries.size {
    any i in 1..needed.size { needed[i] and is_copy(whole, i, result, j) }
  }

  var files = List<File>(), entries = List<Entry>()
  var new_entry = List.filled(whole.entries.size, u32(0))
  var new_file = List<u32?>.filled(whole.files.size, none)
  spec var old_entry = List<Int>()
  spec var old_file = List<Int>()
  for i, entry in whole.entries {
    // Each needed entry so far has just one copy, and so does each file that those entries name.
    invariant are_renumbered(needed, i, new_entry, old_entry)
    invariant are_files_copied(whole.files, files, new_file, old_file)
    invariant are_entries_copied(whole.entries, entries, new_entry, old_entry, new_file)

    if not needed[i] { continue }
    var kind = entry.kind
    if entry.kind is :file(file) {
      index = new_file[file] else u32(files.size)
      if index == files.size {
        files.push(whole.files[file])
        spec old_file = old_file + [Int(file)]
      }

      new_file[file] = index
      kind = :file(index)
    }

    new_entry[i] = u32(entries.size)
    entries.push(Entry { parent: new_entry[entry.parent], name: entry.name, kind })
    spec old_entry = old_entry + [i]
  }

  half = Catalog { files, entries }
  proof copies_are_sound(whole, needed, half, new_entry, old_entry, new_file, old_file)
  half
}
