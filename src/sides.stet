// Decides which half each name, file and block belongs to.
part proofs/sides

import ./catalog {
  Catalog, Entry, File, is_under, is_well_formed, names_file, names_to, uses_block,
  uses_no_block_twice,
}
import ./subset { is_copy }

pub table Owner | is_kept: Bool | is_client: Bool {
  nobody        | false         | false
  kept          | true          | false
  client        | false         | true
  both          | true          | true
}

fn Owner.with_side(self, is_client: Bool) -> Owner {
  if is_client {
    if @is_kept { :both } else { :client }
  } else if @is_client {
    :both
  } else {
    :kept
  }
}

// A file that has names on both sides.
pub data SharedFile { kept_paths: List<Text> = [], client_paths: List<Text> = [] }

// A path that stays although the folder it's in goes.
pub data HeldBack { path: Text, is_folder: Bool }

// The two catalogs still have the whole volume's block numbers. owners has an item for each block.
pub data Division {
  kept: Catalog,
  client: Catalog,
  owners: List<Owner>,
  shared: List<SharedFile>,
  held_back: List<HeldBack>,
}

pub spec fn is_assigned_to_client(whole: Catalog, index: Int) -> Bool {
  catalog.nearest_mark(whole.entries, index) is :leaving
}

pub spec fn gives_a_file(whole: Catalog) -> Bool {
  any i, entry in whole.entries { entry.kind is :file(_) and is_assigned_to_client(whole, i) }
}

// The half has each of its side's paths, with the same contents. All that it has besides is the
// root, and the folders that lead to what's marked for it.
pub spec fn holds_side(half: Catalog, whole: Catalog, client: Bool) -> Bool {
  every i in 0..whole.entries.size {
    if is_assigned_to_client(whole, i) == client {
      any j in 0..half.entries.size { is_copy(whole, i, half, j) }
    }
  }
    and every j in 1..half.entries.size {
      any i in 0..whole.entries.size { is_copy(whole, i, half, j) and may_be_on(whole, i, client) }
    }
}

pub spec fn may_be_on(whole: Catalog, index: Int, client: Bool) -> Bool {
  is_assigned_to_client(whole, index) == client or leads_to_mark(whole.entries, index, client)
}

pub spec fn leads_to_mark(entries: [Entry], top: Int, client: Bool) -> Bool {
  any below, entry in entries {
    is_under(entries, below, top)
      and if client { entry.mark is :leaving } else { entry.mark is :held_back }
  }
}

// The harm that this rules out: neither side can find a file at a path that went to the other.
pub proof fn no_file_crosses(half: Catalog, whole: Catalog, client: Bool, i: Int, j: Int) {
  require is_well_formed(whole), holds_side(half, whole, client)
  require 0 <= i < whole.entries.size, whole.entries[i].kind is :file(_)
  require is_assigned_to_client(whole, i) != client, 0 <= j < half.entries.size
  claim names_to(half.entries, j) != names_to(whole.entries, i)

  prove every other in 0..whole.entries.size {
    if names_to(whole.entries, other) == names_to(whole.entries, i) { other == i }
  } by {
    catalog.paths_are_unique(whole.entries, other, i)
  }

  prove every below in 0..whole.entries.size {
    if is_under(whole.entries, below, i) { below == i }
  } by {
    nothing_is_under_a_file(whole.entries, below, i)
  }
}

// The client gets each entry whose nearest mark says that it's leaving, at the same path.
pub fn divide(whole: Catalog, volume_blocks: Size) -> Division {
  proved require is_well_formed(whole) and uses_no_block_twice(whole.files)
  claim holds_side(result.kept, whole, false)
  claim holds_side(result.client, whole, true)
  claim is_well_formed(result.kept) and uses_no_block_twice(result.kept.files)
  claim is_well_formed(result.client) and uses_no_block_twice(result.client.files)
  claim every copied in result.client.files {
    any i, entry in whole.entries {
      is_assigned_to_client(whole, i) and entry.kind is :file(file) and whole.files[file] == copied
    }
  }

  claim result.owners.size == volume_blocks
  claim every block, owner in result.owners {
    owner.is_kept == uses_block(result.kept.files, block)
      and owner.is_client == uses_block(result.client.files, block)
  }

  is_client = whole.nearest_marks().map(mark => mark is :leaving)
  file_owners = assign_files(whole, is_client)
  owners = assign_blocks(whole.files, file_owners, volume_blocks)
  kept = half_for(whole, is_client, false)
  client = half_for(whole, is_client, true)
  shared = shared_files(whole, is_client, file_owners)
  Division { kept, client, owners, shared, held_back: held_back_paths(whole, is_client) }
}

fn assign_files(whole: Catalog, is_client: [Bool]) -> List<Owner> {
  proved require is_client.size == whole.entries.size
  claim are_file_owners(result, whole, is_client, whole.entries.size)

  var file_owners = List.filled(whole.files.size, Owner.nobody)
  for i, entry in whole.entries {
    if entry.kind is :file(file) {
      file_owners[file] = file_owners[file].with_side(is_client[i])
    }
  }

  file_owners
}

fn assign_blocks(files: [File], file_owners: [Owner], volume_blocks: Size) -> List<Owner> {
  proved require uses_no_block_twice(files) and file_owners.size == files.size
  claim result.size == volume_blocks and are_block_owners(result, files, file_owners)

  var owners = List.filled(volume_blocks, Owner.nobody)
  for i, file in files {
    for block in file.blocks { owners[block] = file_owners[i] }
  }

  owners
}

fn half_for(whole: Catalog, is_client: [Bool], client: Bool) -> Catalog {
  proved require is_well_formed(whole) and uses_no_block_twice(whole.files)
  proved require is_assignment(is_client, whole)
  claim is_well_formed(result) and uses_no_block_twice(result.files)
  claim holds_side(result, whole, client)
  claim has_files_of_side(result, whole, is_client, client)

  wanted = is_client.map(is_chosen => is_chosen == client)
  prove every top in 0..wanted.size {
    if subset.leads_to_wanted(whole.entries, wanted, top) {
      may_be_on(whole, top, client) and (whole.entries[top].kind is :folder or wanted[top])
    }
  } by {
    what_leads_to_a_side(whole, wanted, client, top)
  }

  half = subset.of(whole, wanted)
  prove every entry in half.entries {
    if entry.kind is :file(index) { is_file_of_side(half.files[index], whole, is_client, client) }
  }

  half
}

fn shared_files(whole: Catalog, is_client: [Bool], file_owners: [Owner]) -> List<SharedFile> {
  var by_file = Map<u32, SharedFile>()
  for i, entry in whole.entries {
    :file(file) = entry.kind else continue
    if file_owners[file] is not :both { continue }
    edit found = by_file.get_or_insert(file, SharedFile {})
    edit paths = if is_client[i] { found.client_paths } else { found.kept_paths }
    paths.push(whole.path(i))
  }

  by_file.values()
}

fn held_back_paths(whole: Catalog, is_client: [Bool]) -> List<HeldBack> {
  var paths = List<HeldBack>()
  for i, entry in whole.entries {
    if is_client[i] or not is_client[entry.parent] { continue }
    paths.push(HeldBack { path: whole.path(i), is_folder: entry.kind is :folder })
  }

  paths
}
