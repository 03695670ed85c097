// A simulated machine whose disk can't read some of the image's blocks.
import io
import system { Disk, OpenFile }
import server/scenarios { write_file }
import ../main as program

// Fails each read that touches one of these blocks, once it has seen so many writes.
type WornDisk { bad_blocks: List<Int>, writes_left: Int }

fn WornDisk.is_unreadable(self, at: Int, size: Size) -> Bool {
  @writes_left <= 0
    and @bad_blocks.any(block => at < (block + 1) * 4096 and block * 4096 < at + size)
}

WornDisk is Disk {
  forward open,
    open_like,
    open_to_change,
    open_above,
    save_target,
    draft,
    draft_in_turn,
    draft_like,
    create_to_replace,
    publish,
    copy_range,
    sync,
    sync_yielding,
    resize,
    reserve,
    truncate_and_reopen,
    size,
    stat_file,
    lock,
    is_locked,
    sync_parent,
    unlink,
    keep_open,
    free_space,
    close,
    real_path

  fn read_at(self, f: OpenFile, at: Int, edit into: [u8]) -> Disk.read_at {
    if @is_unreadable(at, into.size) { :failed(:other) } else { Disk.read_at(f, at, edit into) }
  }

  fn read_at_yielding(self, f: OpenFile, at: Int, edit into: [u8]) -> Disk.read_at_yielding {
    if @is_unreadable(at, into.size) { return :failed(:other) }
    Disk.read_at_yielding(f, at, edit into)
  }

  fn write_at(edit self, f: OpenFile, at: Int, data: [u8]) -> Disk.write_at {
    @writes_left -= 1
    Disk.write_at(f, at, data)
  }
}

// Has each later command find these blocks of the image unreadable.
pub fn wear_out(blocks: [Int], after_writes: Int = 0) {
  write_file("wear", ([after_writes] + blocks).map(number => "{number}").join(" "))
}

fn main_on_worn_disk() -> u8 {
  wear = io.read_text("wear") catch e { panic("wear_out comes first: {e}") }
  numbers = wear.words().map(word => word.to_int() else panic("wear_out wrote it"))
  with Disk = WornDisk { bad_blocks: numbers[1..], writes_left: numbers[0] } { program.main() }
}

pub fn with_worn_disk(scene: fn()) { scenarios.run(main_on_worn_disk, autostart: false, scene) }

pub const disk_error = "the system reported an error"
