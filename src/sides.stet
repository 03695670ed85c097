// Decides which half each name, file and block belongs to.
import ./catalog { Catalog }
import ./subset

pub table Owner | is_kept: Bool | is_client: Bool {
  nobody        | false         | false
  kept          | true          | false
  client        | false         | true
  both          | true          | true
}

fn Owner.with_side(self, is_client: Bool) -> Owner {
  if is_client {
    if @is_kept { :both } else { :client }
  } else if @is_client {
    :both
  } else {
    :kept
  }
}

// A file that has names on both sides.
pub data SharedFile { kept_paths: List<Text> = [], client_paths: List<Text> = [] }

// The two catalogs still have the whole volume's block numbers. owners has an item for each block.
pub data Division { kept: Catalog, client: Catalog, owners: List<Owner>, shared: List<SharedFile> }

// The client gets the entries at these indexes and all that's below them, at the same paths.
pub fn divide(whole: Catalog, folders: [Size], volume_blocks: Size) -> Division {
  proved require catalog.is_well_formed(whole)

  var is_client = List.filled(whole.entries.size, false)
  for folder in folders { is_client[folder] = true }
  for i, entry in whole.entries { is_client[i] = is_client[i] or is_client[entry.parent] }

  var file_owners = List.filled(whole.files.size, Owner.nobody)
  for i, entry in whole.entries {
    if entry.kind is :file(file) {
      file_owners[file] = file_owners[file].with_side(is_client[i])
    }
  }

  var owners = List.filled(volume_blocks, Owner.nobody)
  for i, file in whole.files {
    for block in file.blocks { owners[block] = file_owners[i] }
  }

  Division {
    kept: subset.of(whole, is_client.map(is_chosen => not is_chosen)),
    client: subset.of(whole, is_client),
    owners,
    shared: shared_files(whole, is_client, file_owners),
  }
}

fn shared_files(whole: Catalog, is_client: [Bool], file_owners: [Owner]) -> List<SharedFile> {
  var by_file = Map<u32, SharedFile>()
  for i, entry in whole.entries {
    :file(file) = entry.kind else continue
    if file_owners[file] is not :both { continue }
    edit found = by_file.get_or_insert(file, SharedFile {})
    edit paths = if is_client[i] { found.client_paths } else { found.kept_paths }
    paths.push(whole.path(i))
  }

  by_file.values()
}
