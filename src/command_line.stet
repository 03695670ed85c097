// The command line of volsplit. The comments on its types and fields are the help.
import cli
import ./handover { Request, Sharing }
import ./layout { BlockCount }
import ./pattern { Pattern }

// Divides a simulated volume into two independent ones, in place.
pub type Command =
  | create(image: cli.File, folder: cli.File, Shape)     // make a new image from a real folder
  | split(image: cli.File, folders: Folders, Splitting)  // give folders a volume of their own
  | resume(image: cli.File)                              // finish a split that was interrupted
  | plan(image: cli.File, folders: Folders, Splitting)   // say what a split would do
  | list(image: cli.File, Choice)                        // print a volume's paths
  | cat(image: cli.File, path: Text, Choice)             // print one of a volume's files
  | check(image: cli.File)                               // verify every volume in an image

// An empty path would lead to the root, so an unset shell variable would give everything away.
type VolumePath = Text where not it.is_empty(), "can't be empty"
pub type Folders = List<VolumePath> where it.size > 0

type NamePattern = Text
  where not it.is_empty(), "can't be empty",
    not it.has('/'), "is for one name, so it can't have a slash"

// The order of options doesn't matter, so the last of two can't win.
type Sharings = List<Sharing> where not (it.has(:copy) and it.has(:keep)), "can't be both"
type FreeBlockCounts = List<BlockCount> where it.min() == it.max(), "can't be two different numbers"

type VolumeNumber = Int where it >= 1, "starts at 1"

pub data Choice {
  volume: VolumeNumber = 1,  // which of the image's volumes
}

pub data Splitting {
  volume: VolumeNumber = 1,      // which of the image's volumes
  moves: Bool,                   // list the blocks that move
  keep: List<VolumePath>,        // hold back a file or folder
  keep_name: List<NamePattern>,  // hold back each name that matches, where * stands for anything
  shared: Sharings,              // what to do with files on both sides, by default copy
  client_free: FreeBlockCounts,  // leave the client at least this many free blocks
}

pub data Shape {
  free: BlockCount,  // how many blocks of 4,096 bytes to leave free
  scatter: u64?,     // fragment the files, in a way that this number decides
}

Command is cli.Cli
Choice is cli.Cli { volume as "--volume N" }

Splitting is cli.Cli {
  volume as "--volume N",
  keep as "--keep PATH",
  keep_name as "--keep-name PATTERN",
  shared as "--shared",
  client_free as "--client-free BLOCKS"
}

Shape is cli.Cli { free as "--free BLOCKS", scatter as "--scatter SEED" }

pub fn Splitting.request(self, folders: Folders) -> Request {
  Request {
    folders,
    keeps: @keep,
    patterns: @keep_name.map(text => Pattern(text)),
    sharing: @shared.first() else :copy,
  }
}

pub fn Splitting.client_free_blocks(self) -> BlockCount { @client_free.first() else 0 }

pub fn read() -> Command {
  command = cli.read<Command>("volsplit")
  if command is :split(_, _, _) | :plan(_, _, _)
      and has_misplaced_keep(Env.args().map(arg => arg[..])) {
    fail cli.invalid(
      "volsplit",
      "--keep and --keep-name can't come between IMAGE and a FOLDER: each path or pattern needs its own option",
    )
  }

  command
}

// In `--keep /a /b`, /b would be read as a FOLDER, and given away. Command doesn't keep the order,
// so this goes through the arguments of a `split` or a `plan` that cli has accepted.
fn has_misplaced_keep(args: [Str]) -> Bool {
  var operands = 0, has_keep_after_image = false, is_value = false
  for i, arg in args {
    if is_value {
      is_value = false
    } else if arg == "--" {
      return has_keep_after_image and i + 1 < args.size
    } else if arg.cut('=').0 is "--keep" | "--keep-name" {
      has_keep_after_image = operands >= 2  // The first is the command's name.
      is_value = not arg.has('=')
    } else {
      match role_of(arg) {
        :whole_option => {}
        :option_before_value => is_value = true
        :operand if has_keep_after_image => return true
        :operand => operands += 1
      }
    }
  }

  false
}

type Role = operand | whole_option | option_before_value

// This asks cli about the one argument, so a new option only has to go in Splitting.
fn role_of(arg: Str) -> Role {
  if not arg.starts_with("-") { return :operand }
  _ = cli.parse<Splitting>("volsplit", [arg]) catch e {
    return if e.reason is :missing_value { :option_before_value } else { :operand }
  }

  :whole_option
}
