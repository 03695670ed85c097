// The command line of volsplit.
import cli
import io
import system
import ./create
import ./damage { Damage }
import ./handover { Request, Sharing }
import ./inspect
import ./layout { BlockCount }
import ./pattern { Pattern }
import ./preflight
import ./refusal { Refusal }
import ./report
import ./split
import ./volume { Unreadable }

// Divides a simulated volume into two independent ones, in place.
type Command =
  | create(image: cli.File, folder: cli.File, Shape)     // make a new image from a real folder
  | split(image: cli.File, folders: Folders, Splitting)  // give folders a volume of their own
  | resume(image: cli.File)                              // finish a split that was interrupted
  | plan(image: cli.File, folders: Folders, Splitting)   // say what a split would do
  | list(image: cli.File, Choice)                        // print a volume's paths
  | cat(image: cli.File, path: Text, Choice)             // print one of a volume's files
  | check(image: cli.File)                               // verify every volume in an image

// An empty path would lead to the root, so an unset shell variable would give everything away.
type VolumePath = Text where not it.is_empty(), "can't be empty"
type Folders = List<VolumePath> where it.size > 0

type NamePattern = Text
  where not it.is_empty(), "can't be empty",
    not it.has('/'), "is for one name, so it can't have a slash"

// The order of options doesn't matter, so the last of two can't win.
type Sharings = List<Sharing> where not (it.has(:copy) and it.has(:keep)), "can't be both"
type Rooms = List<BlockCount> where it.min() == it.max(), "can't be two different numbers"

type VolumeNumber = Int where it >= 1, "starts at 1"

data Choice {
  volume: VolumeNumber = 1,  // which of the image's volumes
}

data Splitting {
  volume: VolumeNumber = 1,      // which of the image's volumes
  moves: Bool,                   // list the blocks that move
  keep: List<VolumePath>,        // hold back a file or folder
  keep_name: List<NamePattern>,  // hold back each name that matches, where * stands for anything
  shared: Sharings,              // what to do with files on both sides, by default copy
  client_free: Rooms,            // leave the client at least this many free blocks
}

data Shape {
  free: BlockCount,  // how many blocks of 4,096 bytes to leave free
  scatter: u64?,     // fragment the files, in a way that this number decides
}

Command is cli.Cli
Choice is cli.Cli { volume as "--volume N" }

Splitting is cli.Cli {
  volume as "--volume N",
  keep as "--keep PATH",
  keep_name as "--keep-name PATTERN",
  shared as "--shared",
  client_free as "--client-free BLOCKS"
}

Shape is cli.Cli { free as "--free BLOCKS", scatter as "--scatter SEED" }

// The command line of a `split` or a `plan` again, for the order that Command doesn't keep.
type Line = split(Order) | plan(Order)
type Word = operand(Text) | keep(Text) | keep_name(Text)

// The fields after words are Splitting's other options, which may be anywhere.
data Order { words: List<Word>, volume: Text?, moves: Bool, shared: Text?, client_free: Text? }

Line is cli.Cli
Word is cli.Cli { operand as "WORD" }
Order is cli.Cli

// In `--keep /a /b`, /b would be read as a FOLDER, and given away.
fn read_command() -> Command {
  command = cli.read<Command>("volsplit")
  if command is :split(_, _, _) | :plan(_, _, _) {
    :split(order) | :plan(order) = cli.parse<Line>("volsplit", Env.args().map(arg => arg[..]))
    image_at = order.words.find_where(word => word is :operand(_)) else never
    last_folder_at = order.words.find_last_where(word => word is :operand(_)) else never
    if order.words[image_at..last_folder_at].any(word => word is not :operand(_)) {
      fail cli.invalid(
        "volsplit",
        "--keep and --keep-name can't come between IMAGE and a FOLDER: each path or pattern needs its own option",
      )
    }
  }

  command
}

fn Splitting.request(self, folders: Folders) -> Request {
  Request {
    folders,
    keeps: @keep,
    patterns: @keep_name.map(text => Pattern(text)),
    sharing: @shared.first() else :copy,
  }
}

fn Splitting.room(self) -> BlockCount { @client_free.first() else 0 }

// The locks keep other runs from seeing a split halfway.
fn open_to_read(path: Path) -> io.File {
  image = io.open(path)
  image.lock(shared: true)
  image
}

fn open_to_edit(path: Path) -> io.File {
  image = io.open_to_write(path, create: false)
  image.lock()
  image
}

// Whoever reads the text may need the image before they read on.
fn unlock_and_print(image: io.File, text: Str) {
  image.unlock()
  io.write_stdout(text)
}

fn report_finished(image: io.File, text: Str) {
  unlock_and_print(image, text) catch e { fail Refusal.report_lost(e.unquoted()) }
}

fn resume_all(image: io.File) {
  var volumes = 0, has_finished_any = false
  volume.each_in(image, (number, edit found) => {
    volumes = number
    was_unfinished = found.header.phase is not :settled
    planned = split.resume(edit found)
    if was_unfinished {
      has_finished_any = true
      report_finished(image, report.of_resumed(number, found.start, planned))
      image.lock()  // Whatever ran meanwhile, the next volume still starts where this one ended.
    }
  })

  if not has_finished_any {
    unlock_and_print(image, report.of_nothing_to_finish(volumes))
  }
}

fn run(command: Command) {
  match command {
    :create(path, folder, shape) => {
      create.create(path.path(), folder.path(), shape.free, shape.scatter)
    }
    :split(path, folders, options) => {
      image = open_to_edit(path.path())
      var target = volume.find(image, options.volume)
      planned = split.split(edit target, options.request(folders), options.room())
      report_finished(image, report.of_split(options.volume, target.start, planned, options.moves))
    }
    :resume(path) => resume_all(open_to_edit(path.path()))
    :plan(path, folders, options) => {
      image = open_to_read(path.path())
      source = volume.find(image, options.volume)
      planned = preflight.approve(source, options.request(folders), options.room(), :plan).planned
      unlock_and_print(image, report.of_split(options.volume, source.start, planned, options.moves))
    }
    :list(path, choice) => {
      image = open_to_read(path.path())
      unlock_and_print(image, inspect.listing(volume.find(image, choice.volume)))
    }
    :cat(path, file, choice) => {
      image = open_to_read(path.path())
      inspect.print_file(volume.find(image, choice.volume), file)
    }
    :check(path) => inspect.check(open_to_read(path.path()))
  }
}

fn main() -> u8 {
  command = read_command() catch e { return cli.report(e) }
  run(command) catch e {
    message = match e {
      Refusal(refusal) => refusal.message()
      Damage(damage) => "the volume is damaged: {damage.message}"
      Unreadable(unreadable) => unreadable.message()
      io.Error(error) => error.unquoted()
    }

    return io.report(1, "volsplit: {system.unquoted_line(message)}")
  }

  0
}
