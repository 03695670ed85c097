// Turns what a split was asked for into marks on the catalog, which are all that the plan goes by.
import ./catalog { Catalog, Entry, Mark, is_tree, is_well_formed, names_in, names_to }
import ./pattern { Pattern }
import ./refusal { Refusal }
import ./report

// What's done with a file that would have names on both sides.
pub type Sharing = copy | keep

// The paths are as they were given.
pub data Request {
  folders: List<Text>,
  keeps: List<Text> = [],
  patterns: List<Pattern> = [],
  sharing: Sharing = :copy,
}

pub spec fn is_at(entries: [Entry], index: Int, path: Str) -> Bool {
  names_to(entries, index) == names_in(path.parts('/'))
}

// What the request says of this very path.
pub spec fn own_instruction(entries: [Entry], request: Request, index: Int) -> Mark {
  if any path in request.folders { is_at(entries, index, path) } { return :leaving }
  if any path in request.keeps { is_at(entries, index, path) } { return :held_back }
  if is_matched(entries, index, request.patterns) { :held_back } else { :unmarked }
}

// The root has no name to match.
pub spec fn is_matched(entries: [Entry], index: Int, patterns: [Pattern]) -> Bool {
  0 < index < entries.size and any pattern in patterns { pattern.matches(entries[index].name) }
}

pub spec fn nearest_instruction(entries: [Entry], request: Request, index: Int) -> Mark {
  decreases max(index, 0)

  own = own_instruction(entries, request, index)
  if own is :unmarked and catalog.has_parent(entries, index) {
    nearest_instruction(entries, request, entries[index].parent)
  } else {
    own
  }
}

// Where a path ends up, by its nearest instruction or by `--shared keep`.
pub spec fn outcome(entries: [Entry], request: Request, index: Int) -> Mark {
  told = nearest_instruction(entries, request, index)
  has_name_that_stays = any other in 0..entries.size {
    name_one_file(entries, index, other)
      and nearest_instruction(entries, request, other) is not :leaving
  }

  if told is :leaving and request.sharing is :keep and has_name_that_stays {
    :held_back
  } else {
    told
  }
}

pub spec fn name_one_file(entries: [Entry], first: Int, second: Int) -> Bool {
  0 <= first < entries.size
    and 0 <= second < entries.size
    and entries[first].kind is :file(_)
    and entries[first].kind == entries[second].kind
}

pub fn mark(take whole: Catalog, request: Request) -> Catalog {
  proved require is_well_formed(whole)
  claim if succeeds {
    is_well_formed(result) and result.is_same_but_for_marks(old whole)
  }

  claim if succeeds {
    every i in 0..result.entries.size {
      catalog.nearest_mark(result.entries, i) == outcome((old whole).entries, request, i)
    }
  }

  marks = read_instructions(whole, request)
  whole.set_marks(marks)
  match request.sharing {
    :copy => refuse_leaks(whole)
    :keep => hold_back_shared(edit whole)
  }

  whole
}

fn read_instructions(whole: Catalog, request: Request) -> List<Mark> {
  proved require is_tree(whole.entries)

  var marks = List.filled(whole.entries.size, Mark.unmarked)
  for index in find_folders(whole, request.folders) { marks[index] = :leaving }

  kept = request.keeps.map(path => whole.find(path) else fail Refusal.no_such_path(path))
  for i, index in kept {
    if marks[index] is :leaving { fail Refusal.contradicted(request.keeps[i]) }
    marks[index] = :held_back
  }

  for i in 1..marks.size {
    name = whole.entries[i].name
    if marks[i] is :unmarked and request.patterns.any(pattern => pattern.matches(name)) {
      marks[i] = :held_back
    }
  }

  marks
}

// Returns the index of each folder's entry.
fn find_folders(whole: Catalog, paths: [Text]) -> List<Size> {
  proved require is_tree(whole.entries)
  claim if succeeds {
    every index in result { whole.has_folder_at(index) }
  }

  claim if succeeds {
    result.size == paths.size and every i, path in paths { is_at(whole.entries, result[i], path) }
  }

  paths.map(path => {
    index = whole.find(path) else fail Refusal.no_such_folder(path)
    if whole.entries[index].kind is :file(_) { fail Refusal.no_such_folder(path) }
    index
  })
}

// Copying a file for the client would give away what another of its names holds back.
fn refuse_leaks(whole: Catalog) {
  proved require is_well_formed(whole)

  nearest = whole.nearest_marks()
  is_going = files_named(whole, nearest.map(mark => mark is :leaving))
  held = first_listed(whole, (i, file) => nearest[i] is :held_back and is_going[file]) else return
  other = first_listed(whole, (i, _) => {
    nearest[i] is :leaving and whole.entries[i].kind == whole.entries[held].kind
  }) else panic("the file has a name that's going")

  fail Refusal.would_leak(whole.path(held), whole.path(other))
}

// Holds back the client's names of each file that has a name that's staying.
fn hold_back_shared(edit whole: Catalog) {
  proved require is_well_formed(whole)

  nearest = whole.nearest_marks()
  is_staying = files_named(whole, nearest.map(mark => mark is not :leaving))
  for i, edit entry in whole.entries {
    if entry.kind is :file(file) and nearest[i] is :leaving and is_staying[file] {
      entry.mark = :held_back
    }
  }
}

// Returns whether each file is named by one of the entries that are flagged.
fn files_named(whole: Catalog, is_flagged: [Bool]) -> List<Bool> {
  var is_named = List.filled(whole.files.size, false)
  for i, entry in whole.entries {
    if entry.kind is :file(file) and is_flagged[i] { is_named[file] = true }
  }

  is_named
}

// Returns the first of the files' names, in `list`'s order, whose entry and file pass the test.
fn first_listed(whole: Catalog, is_wanted: fn(Size, u32) -> Bool) -> Size? {
  var wanted = List<Size>()
  for i, entry in whole.entries {
    if entry.kind is :file(file) and is_wanted(i, file) { wanted.push(i) }
  }

  wanted.min_by(i => report.listing_line(whole, i))
}
