// Runs each of volsplit's commands, with its image locked.
import cli
import io
import system
import ./command_line { Command }
import ./create
import ./damage { Damage }
import ./inspect
import ./listing
import ./preflight
import ./refusal { Refusal }
import ./report
import ./split
import ./volume { Unreadable }

// The locks keep other runs from seeing a split halfway.
fn open_to_read(path: Path) -> io.File {
  image = io.open(path)
  image.lock(shared: true)
  image
}

fn open_to_edit(path: Path) -> io.File {
  image = io.open_to_write(path, create: false)
  image.lock()
  image
}

// Whoever reads the text may need the image before they read on.
fn unlock_and_print(image: io.File, text: Str) {
  image.unlock()
  io.write_stdout(text)
}

fn report_finished(image: io.File, text: Str) {
  unlock_and_print(image, text) catch e { fail Refusal.report_lost(e.unquoted()) }
}

fn resume_all(image: io.File) {
  var volumes = 0, has_finished_any = false
  volume.each_in(image, (number, edit found) => {
    volumes = number
    was_unfinished = found.header.phase is not :settled
    planned = split.resume(edit found)
    if was_unfinished {
      has_finished_any = true
      report_finished(image, report.of_resumed(number, found.start, planned))
      image.lock()  // Whatever ran meanwhile, the next volume still starts where this one ended.
    }
  })

  if not has_finished_any {
    unlock_and_print(image, report.of_nothing_to_finish(volumes))
  }
}

fn run(command: Command) {
  match command {
    :create(path, folder, shape) => {
      create.create(path.path(), folder.path(), shape.free, shape.scatter)
    }
    :split(path, folders, options) => {
      image = open_to_edit(path.path())
      var target = volume.find(image, options.volume)
      planned = split.split(edit target, options.request(folders), options.client_free_blocks())
      report_finished(image, report.of_split(options.volume, target.start, planned, options.moves))
    }
    :resume(path) => resume_all(open_to_edit(path.path()))
    :plan(path, folders, options) => {
      image = open_to_read(path.path())
      source = volume.find(image, options.volume)
      request = options.request(folders)
      planned = preflight.approve(source, request, options.client_free_blocks(), :plan).planned
      unlock_and_print(image, report.of_split(options.volume, source.start, planned, options.moves))
    }
    :list(path, choice) => {
      image = open_to_read(path.path())
      unlock_and_print(image, listing.of(volume.find(image, choice.volume).read_catalog()))
    }
    :cat(path, file, choice) => {
      image = open_to_read(path.path())
      inspect.print_file(volume.find(image, choice.volume), file)
    }
    :check(path) => inspect.check(open_to_read(path.path()))
  }
}

fn main() -> u8 {
  command = command_line.read() catch e { return cli.report(e) }
  run(command) catch e {
    message = match e {
      Refusal(refusal) => refusal.message()
      Damage(damage) => "the volume is damaged: {damage.message}"
      Unreadable(unreadable) => unreadable.message()
      io.Error(error) => error.unquoted()
    }

    return io.report(1, "volsplit: {system.unquoted_line(message)}")
  }

  0
}
