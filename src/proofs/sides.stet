// Why the halves' catalogs and the blocks' owners follow from the whole catalog's marks.
part of sides

spec fn is_assignment(is_client: [Bool], whole: Catalog) -> Bool {
  is_client.size == whole.entries.size
    and every i in 0..is_client.size { is_client[i] == is_assigned_to_client(whole, i) }
}

// Whether one of the first `done` entries names the file on this side.
spec fn is_named_on(whole: Catalog, is_client: [Bool], done: Int, file: Int, client: Bool) -> Bool {
  any i in 0..min(done, min(is_client.size, whole.entries.size)) {
    is_client[i] == client and names_file(whole.entries[i], file)
  }
}

spec fn are_file_owners(
  file_owners: [Owner],
  whole: Catalog,
  is_client: [Bool],
  done: Int,
) -> Bool {
  file_owners.size == whole.files.size and every file, owner in file_owners {
    owner.is_kept == is_named_on(whole, is_client, done, file, false)
      and owner.is_client == is_named_on(whole, is_client, done, file, true)
  }
}

spec fn are_block_owners(owners: [Owner], files: [File], file_owners: [Owner]) -> Bool {
  files.size <= file_owners.size
    and every f, file in files {
      every block in file.blocks { block < owners.size and owners[block] == file_owners[f] }
    }
    and every block, owner in owners { owner is :nobody or uses_block(files, block) }
}

spec fn has_files_of_side(half: Catalog, whole: Catalog, is_client: [Bool], client: Bool) -> Bool {
  every f, file in whole.files {
    if is_named_on(whole, is_client, is_client.size, f, client) {
      any copied in half.files { copied == file }
    }
  } and every copied in half.files { is_file_of_side(copied, whole, is_client, client) }
}

spec fn is_file_of_side(copied: File, whole: Catalog, is_client: [Bool], client: Bool) -> Bool {
  any f, file in whole.files {
    copied == file and is_named_on(whole, is_client, is_client.size, f, client)
  }
}

proof fn what_leads_to_a_side(whole: Catalog, wanted: [Bool], client: Bool, top: Int) {
  require catalog.is_tree(whole.entries), wanted.size == whole.entries.size, 0 <= top < wanted.size
  require every i in 0..wanted.size { wanted[i] == (is_assigned_to_client(whole, i) == client) }

  require subset.leads_to_wanted(whole.entries, wanted, top)
  claim may_be_on(whole, top, client)
  claim whole.entries[top].kind is :folder or wanted[top]

  prove every below in 0..wanted.size {
    if wanted[below] and is_under(whole.entries, below, top) {
      may_be_on(whole, top, client) and (whole.entries[top].kind is :folder or wanted[top])
    }
  } by {
    if whole.entries[top].kind is :file(_) { nothing_is_under_a_file(whole.entries, below, top) }
  }
}

proof fn nothing_is_under_a_file(entries: [Entry], below: Int, top: Int) {
  require catalog.is_tree(entries), 0 <= top < entries.size, entries[top].kind is :file(_)
  require is_under(entries, below, top)
  decreases max(below, 0)
  claim below == top

  if below != top { nothing_is_under_a_file(entries, entries[below].parent, top) }
}
