// Makes a new file that no other command can use until it's finished. Creating it and then locking
// it would leave a moment in which it's empty and unlocked, so it's made under a hidden name, as a
// draft. std's saves do that too, but they only write in order, and take no lock.
import io
import system { Disk, OpenFile }
import tasks
import unix { FileInfo }

// Fails if the name is taken. If fill fails, it leaves no file.
pub fn save_new<E>(path: Path, fill: fn(io.File) fails E | io.Error) {
  claim before Disk.publish(_, _, _) { io.File.lock returned _ and io.File.unlock never called }

  folder = match FileInfo.open_parent(path, :manage) {
    :ok(opened) => opened
    :failed(reason) => fail io.error(path, reason)
  }

  file = begin(folder, path)
  {
    file.lock()  // Others wait for this from when the file has its name until that's durable.
    fill(file)
    publish(file)
  } catch e {
    _ = Disk.unlink(file.handle)  // If this fails too, the name's next draft removes it.
    fail e
  }

  io.sync_parent(path)
}

// A name has one draft at a time, so this waits to see whether another run's gets the name.
fn begin(folder: OpenFile, path: Path) -> io.File {
  loop {
    if io.stat_no_follow(path) is not none { fail io.error(path, :exists) }
    name = path.name() else fail io.error(path, :missing)
    if path.display().ends_with("/") { fail io.error(path, :is_folder) }
    match Disk.draft(folder, name.bytes, :nothing, 0o666) {
      :ok(handle) => return io.File.of(handle, path.display())
      :failed(:busy) => if tasks.sleep(20ms) is not :woke { fail io.error(path, :canceled) }
      :failed(reason) => fail io.error(path, reason)
    }
  }
}

fn publish(file: io.File) {
  match Disk.publish(file.handle, even_if_canceled: false, stays_open: true) {
    :done => {}
    :failed(reason) => fail file.error(reason)
    :timed_out | :canceled | :malformed => fail file.error(:other)
  }
}
