// Turns what a split was asked for into marks on the catalog, which are all that the plan goes by.
import ./catalog { Catalog, Entry, Mark, is_tree, is_well_formed, names_in, names_to }
import ./refusal { Refusal }

// The paths are as they were given.
pub data Request { folders: List<Text> }

pub spec fn is_at(entries: [Entry], index: Int, path: Str) -> Bool {
  names_to(entries, index) == names_in(path.parts('/'))
}

// What the request says of this very path.
pub spec fn own_instruction(entries: [Entry], request: Request, index: Int) -> Mark {
  if any path in request.folders { is_at(entries, index, path) } { :leaving } else { :unmarked }
}

pub fn mark(take whole: Catalog, request: Request) -> Catalog {
  proved require is_well_formed(whole)
  claim if succeeds {
    is_well_formed(result) and result.is_same_but_for_marks(old whole)
  }

  claim if succeeds {
    every i, entry in result.entries {
      entry.mark == own_instruction((old whole).entries, request, i)
    }
  }

  marks = read_instructions(whole, request)
  whole.set_marks(marks)
  whole
}

fn read_instructions(whole: Catalog, request: Request) -> List<Mark> {
  proved require is_tree(whole.entries)

  var marks = List.filled(whole.entries.size, Mark.unmarked)
  for index in find_folders(whole, request.folders) { marks[index] = :leaving }
  marks
}

// Returns the index of each folder's entry.
fn find_folders(whole: Catalog, paths: [Text]) -> List<Size> {
  proved require is_tree(whole.entries)
  claim if succeeds {
    every index in result { whole.has_folder_at(index) }
  }

  claim if succeeds {
    result.size == paths.size and every i, path in paths { is_at(whole.entries, result[i], path) }
  }

  paths.map(path => {
    index = whole.find(path) else fail Refusal.no_such_folder(path)
    if whole.entries[index].kind is :file(_) { fail Refusal.no_such_folder(path) }
    index
  })
}
