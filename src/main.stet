// The command line of volsplit.
import cli
import io
import system
import ./create
import ./damage { Damage }
import ./inspect
import ./layout { BlockCount }
import ./refusal { Refusal }
import ./volume

// Divides a simulated volume into two independent ones, in place.
type Command =
  | create(image: cli.File, folder: cli.File, Shape)  // make a new image from a real folder
  | list(image: cli.File)                             // print a volume's paths

data Shape {
  free: BlockCount,  // how many blocks of 4,096 bytes to leave free
  scatter: u64?,     // fragment the files, in a way that this number decides
}

Command is cli.Cli
Shape is cli.Cli { free as "--free BLOCKS", scatter as "--scatter SEED" }

fn run(command: Command) {
  match command {
    :create(path, folder, shape) => {
      create.create(path.path(), folder.path(), shape.free, shape.scatter)
    }
    :list(path) => {
      image = io.open(path.path())
      inspect.list(volume.open(image, 0))
    }
  }
}

fn main() -> u8 {
  command = cli.read<Command>("volsplit") catch e { return cli.report(e) }
  run(command) catch e {
    message = match e {
      Refusal(refusal) => refusal.message()
      Damage(damage) => "the volume is damaged: {damage.message}"
      io.Error(error) => error.unquoted()
    }

    return io.report(1, "volsplit: {system.unquoted_line(message)}")
  }

  0
}
