// Stops a command with a disk error at one of its changes, which are its writes and syncs, counted
// from 0. In a split of `gridlock`, these are the changes of FORMAT.md's steps:
//
//     0-10   mend the header, and record the marks
//     11-52  move the blocks, in seven rounds of six changes
//     53-65  build the halves
//     66-71  erase the old tables
//
// Every split has the same first step, but another volume's rounds may be longer.
import server/scenarios { CommandResult, main_host, run_command }
import ../header
import ./commands { changes_tried, read_image, with_machine }
import ./images { make_image }
import ./samples { gridlock, model_of }

pub const change_count = 72
pub const before_any_write = 0

// Some blocks have moved, and others haven't. For `gridlock`, this is between the two copies of the
// header that counts the second round.
pub const mid_exchange = 20

pub const across_the_exchange = [12, mid_exchange, 28]
pub const across_the_steps = [8, 15, 22, 29, 36, 43, 50, 57]

pub fn run_until(failing_change: Int, command: Str) -> CommandResult {
  main_host().edit_disk((edit disk) => { disk.failing_changes = [failing_change] })
  result = run_command(command)
  main_host().edit_disk((edit disk) => { disk.failing_changes = [] })
  result
}

test "change_count is the number of changes in a split of gridlock" with scenarios {
  with_machine(() => {
    _ = make_image(model_of(gridlock), gridlock)
    before = changes_tried()
    _ = run_command("split image /a")
    expect changes_tried() - before == change_count
  })
}

test "across_the_exchange stops a split of gridlock in each of its first three rounds"
    with scenarios {
  with_machine(() => {
    rounds_done = across_the_exchange.map(change => {
      _ = make_image(model_of(gridlock), gridlock)
      _ = run_until(change, "split image /a")
      second_copy = header.decode(read_image()[4096..8192]) else panic("it wasn't torn")
      :exchanging(progress) = second_copy.phase else panic("the exchange has begun")
      progress.rounds_done
    })

    expect rounds_done == [0, 1, 3]
  })
}
