// Turns what a split was asked for into marks on the catalog, which tell the plan what goes.
part proofs/handover

import ./catalog { Catalog, Entry, Mark, is_tree, is_well_formed, names_in, names_to, nearest_mark }
import ./listing
import ./pattern { Pattern }
import ./refusal { Refusal }
import ./sides

// What's done with a file that would have names on both sides.
pub type Sharing = copy | keep

// The paths are as they were given.
pub data Request {
  folders: List<Text>,
  keeps: List<Text> = [],
  patterns: List<Pattern> = [],
  sharing: Sharing = :copy,
}

pub spec fn is_at(entries: [Entry], index: Int, path: Str) -> Bool {
  names_to(entries, index) == names_in(path.parts('/'))
}

// What the request says of this very path.
pub spec fn own_instruction(entries: [Entry], request: Request, index: Int) -> Mark {
  if any path in request.folders { is_at(entries, index, path) } { return :leaving }
  if any path in request.keeps { is_at(entries, index, path) } { return :held_back }
  if is_matched(entries, index, request.patterns) { :held_back } else { :unmarked }
}

// The root has no name to match.
pub spec fn is_matched(entries: [Entry], index: Int, patterns: [Pattern]) -> Bool {
  0 < index < entries.size and any pattern in patterns { pattern.matches(entries[index].name) }
}

pub spec fn nearest_instruction(entries: [Entry], request: Request, index: Int) -> Mark {
  decreases max(index, 0)

  own = own_instruction(entries, request, index)
  if own is :unmarked and catalog.has_parent(entries, index) {
    nearest_instruction(entries, request, entries[index].parent)
  } else {
    own
  }
}

// Where a path ends up, by its nearest instruction or by `--shared keep`.
pub spec fn outcome(entries: [Entry], request: Request, index: Int) -> Mark {
  told = nearest_instruction(entries, request, index)
  has_name_that_stays = any other in 0..entries.size {
    name_one_file(entries, index, other)
      and nearest_instruction(entries, request, other) is not :leaving
  }

  if told is :leaving and request.sharing is :keep and has_name_that_stays {
    :held_back
  } else {
    told
  }
}

pub spec fn name_one_file(entries: [Entry], first: Int, second: Int) -> Bool {
  0 <= first < entries.size
    and 0 <= second < entries.size
    and entries[first].kind is :file(_)
    and entries[first].kind == entries[second].kind
}

// Whether a file has one name that's held back and another that's going to the client.
pub spec fn has_leak(entries: [Entry]) -> Bool {
  any held in 0..entries.size {
    any other in 0..entries.size {
      name_one_file(entries, held, other)
        and nearest_mark(entries, held) is :held_back
        and nearest_mark(entries, other) is :leaving
    }
  }
}

// Each `--keep` names something, which isn't also a FOLDER.
pub spec fn is_understood(entries: [Entry], request: Request) -> Bool {
  every path in request.keeps {
    any i in 0..entries.size {
      is_at(entries, i, path) and own_instruction(entries, request, i) is :held_back
    }
  }
}

pub fn mark(take whole: Catalog, request: Request) -> Catalog {
  proved require is_well_formed(whole)
  claim if succeeds {
    is_well_formed(result) and result.is_same_but_for_marks(old whole)
  }

  claim if succeeds {
    every i in 0..result.entries.size {
      nearest_mark(result.entries, i) == outcome((old whole).entries, request, i)
    }
  }

  claim if succeeds { not has_leak(result.entries) }
  claim if succeeds { sides.gives_a_file(result) }
  claim if succeeds {
    only_folders_leave((old whole).entries, result.entries, request)
  }

  // A typo gives nothing away.
  claim if succeeds { is_understood((old whole).entries, request) }

  marks = read_instructions(whole, request)
  whole.set_marks(marks)
  prove every i in 0..marks.size {
    nearest_mark(whole.entries, i) == nearest_instruction((old whole).entries, request, i)
  } by {
    marks_follow_instructions((old whole).entries, whole.entries, request, i)
  }

  match request.sharing {
    :copy => refuse_leaks(whole)
    :keep => hold_back_shared(edit whole)
  }

  refuse_if_no_file_goes(whole)
  whole
}

// The harms that this rules out. No file of the client's, whatever its name, has a block of one
// that's held back.
pub proof fn no_held_back_block_goes(whole: Catalog, request: Request, blocks: Size, held: Int) {
  require is_well_formed(whole), catalog.uses_no_block_twice(whole.files)
  require 0 <= held < whole.entries.size, outcome(whole.entries, request, held) is :held_back
  claim if mark(whole, request) returns marked {
    if sides.divide(marked, blocks) returns division {
      if whole.entries[held].kind is :file(file) {
        every block in whole.files[file].blocks {
          not catalog.uses_block(division.client.files, block)
        }
      }
    }
  }
}

// And the client has a held-back path only if it leads to a FOLDER.
pub proof fn no_held_back_path_goes(whole: Catalog, request: Request, blocks: Size, held: Int) {
  require is_well_formed(whole), catalog.uses_no_block_twice(whole.files)
  require 0 <= held < whole.entries.size, outcome(whole.entries, request, held) is :held_back
  claim if mark(whole, request) returns marked {
    if sides.divide(marked, blocks) returns division {
      if has_path_of(division.client.entries, whole.entries, held) {
        leads_to_folder(whole.entries, request, held)
      }
    }
  }

  if mark(whole, request) returns marked {
    if sides.divide(marked, blocks) returns division {
      if has_path_of(division.client.entries, whole.entries, held) {
        only_the_way_to_a_folder_goes(whole, marked, division.client, request, held)
      }
    }
  }
}

// Every half has the root, so that's left out.
pub spec fn has_path_of(half: [Entry], entries: [Entry], index: Int) -> Bool {
  any j in 1..half.size { names_to(half, j) == names_to(entries, index) }
}

pub spec fn leads_to_folder(entries: [Entry], request: Request, top: Int) -> Bool {
  any below in 0..entries.size {
    catalog.is_under(entries, below, top) and own_instruction(entries, request, below) is :leaving
  }
}

fn read_instructions(whole: Catalog, request: Request) -> List<Mark> {
  proved require is_tree(whole.entries)
  claim if succeeds {
    result.size == whole.entries.size and every i, mark in result {
      mark == own_instruction(whole.entries, request, i)
        and (mark is not :leaving or whole.has_folder_at(i))
    }
  }

  claim if succeeds { is_understood(whole.entries, request) }

  folders = find_folders(whole, request.folders)
  keeps = find_keeps(whole, request.keeps)
  proof just_those_are_named(whole.entries, request.folders, folders)
  proof just_those_are_named(whole.entries, request.keeps, keeps)

  var marks = List.filled(whole.entries.size, Mark.unmarked)
  for done, index in folders {
    invariant every i, mark in marks {
      mark == if is_among(folders, done, i) { :leaving } else { :unmarked }
    }

    marks[index] = :leaving
  }

  for done, index in keeps {
    invariant every i, mark in marks {
      (mark is :leaving) == is_among(folders, folders.size, i)
        and (mark is :held_back) == is_among(keeps, done, i)
    }

    if marks[index] is :leaving { fail Refusal.contradicted(request.keeps[done]) }
    marks[index] = :held_back
  }

  spec by_path = marks
  for done in 1..marks.size {
    invariant every i, mark in marks {
      is_held =
        i < done and by_path[i] is :unmarked and is_matched(whole.entries, i, request.patterns)
      mark == if is_held { :held_back } else { by_path[i] }
    }

    name = whole.entries[done].name
    if marks[done] is :unmarked and request.patterns.any(pattern => pattern.matches(name)) {
      marks[done] = :held_back
    }
  }

  marks
}

// Returns the index of each folder's entry.
fn find_folders(whole: Catalog, paths: [Text]) -> List<Size> {
  proved require is_tree(whole.entries)
  claim if succeeds {
    every index in result { whole.has_folder_at(index) }
  }

  claim if succeeds { are_found(whole.entries, paths, result) }

  paths.map(path => {
    index = whole.find(path) else fail Refusal.no_such_folder(path)
    if whole.entries[index].kind is :file(_) { fail Refusal.no_such_folder(path) }
    index
  })
}

fn find_keeps(whole: Catalog, paths: [Text]) -> List<Size> {
  proved require is_tree(whole.entries)
  claim if succeeds { are_found(whole.entries, paths, result) }

  paths.map(path => whole.find(path) else fail Refusal.no_such_path(path))
}

// Copying a file for the client would give away what another of its names holds back.
fn refuse_leaks(whole: Catalog) {
  proved require is_well_formed(whole)
  claim fails == has_leak(whole.entries)

  nearest = whole.nearest_marks()
  is_going = files_named(whole, nearest.map(mark => mark is :leaving))
  held = listing.first_where(whole, i => {
    nearest[i] is :held_back and whole.entries[i].kind is :file(file) and is_going[file]
  }) else return

  other = listing.first_where(whole, i => {
    nearest[i] is :leaving and whole.entries[i].kind == whole.entries[held].kind
  }) else panic("the file has a name that's going")

  fail Refusal.would_leak(whole.path(held), whole.path(other))
}

// A split leaves no file behind that its own request would give away, so this also stops a repeat.
fn refuse_if_no_file_goes(whole: Catalog) {
  proved require is_well_formed(whole)
  claim succeeds == sides.gives_a_file(whole)

  for i, mark in whole.nearest_marks() {
    if mark is :leaving and whole.entries[i].kind is :file(_) { return }
  }

  fail Refusal.no_files
}

// Holds back the client's names of each file that has a name that's staying.
fn hold_back_shared(edit whole: Catalog) {
  proved require is_well_formed(whole)
  claim is_well_formed(whole) and whole.is_same_but_for_marks(old whole)
  claim every i, entry in whole.entries {
    entry.mark is :held_back or entry.mark == (old whole).entries[i].mark
  }

  claim every i in 0..whole.entries.size {
    before = (old whole).entries
    nearest_mark(whole.entries, i)
      == if is_shared(before, i) { :held_back } else { nearest_mark(before, i) }
  } by {
    files_marks_reach_no_further((old whole).entries, whole.entries, i)
  }

  nearest = whole.nearest_marks()
  is_staying = files_named(whole, nearest.map(mark => mark is not :leaving))
  marks = List.filled_by(whole.entries.size, i => {
    entry = whole.entries[i]
    is_held = entry.kind is :file(file) and nearest[i] is :leaving and is_staying[file]
    if is_held { Mark.held_back } else { entry.mark }
  })

  prove every i, mark in marks {
    mark == if is_shared(whole.entries, i) { :held_back } else { whole.entries[i].mark }
  }

  whole.set_marks(marks)
}

// Returns whether each file is named by one of the entries that are flagged.
fn files_named(whole: Catalog, is_flagged: [Bool]) -> List<Bool> {
  proved require is_flagged.size == whole.entries.size
  claim result.size == whole.files.size and every file in 0..result.size {
    result[file] == is_named_before(whole.entries, is_flagged, whole.entries.size, file)
  }

  var is_named = List.filled(whole.files.size, false)
  for i, entry in whole.entries {
    if entry.kind is :file(file) and is_flagged[i] { is_named[file] = true }
  }

  is_named
}
