// The ways in which a volume can break the rules in FORMAT.md.

pub table Damage | message: Str {
  no_header      | "it has no valid header"
  truncated      | "the image ends before it does"
  other_plan     | "its unfinished split doesn't match the plan that this release makes"
  bad_tables     | "its tables don't match their checksum"
  stray_block    | "a file points outside its data blocks"
  reused_block   | "a block is used twice"
  wrong_free_map | "its free map doesn't match its files"
  short_catalog  | "its catalog is cut short"
  long_catalog   | "there are extra bytes after its catalog"
  bad_root       | "it has no root folder"
  bad_kind       | "an entry is neither a file nor a folder"
  bad_name       | "an entry has an impossible name"
  bad_parent     | "an entry isn't in a folder"
  unsorted       | "a folder's names are repeated or out of order"
  missing_file   | "a name leads to no file"
  unnamed_file   | "a file has no name"
}
