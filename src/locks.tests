// Runs commands on one image at the same time.
import sim
import server/scenarios { CommandResult, check_concurrent, main_host, run_command, start_command }
import ./testing/commands { with_tree }
import ./testing/trees { two_clients }

test "a command that runs beside a split comes before it or after it" with scenarios {
  with_tree(two_clients, () => {
    _ = run_command("create image tree --free 10")
    check_concurrent("split image /clients/acme", each("split image /clients/zeta", "check image"))
  })
}

const create_image = "create image tree --free 10"

// These are all the commands that use an image which is already there.
const image_commands: List<Text> = [
  "split image /clients/acme",
  "plan image /clients/acme",
  "resume image",
  "list image",
  "cat image /payroll",
  "check image",
]

// A create that runs out of space has to leave the other command no image to find.
test "a command that runs beside create comes before it or after it" with scenarios {
  with_tree(two_clients, () => {
    if each(false, true) {
      main_host().edit_disk((edit disk) => { disk.free_bytes = 20_000 })
    }

    check_concurrent(create_image, each(image_commands + ["create image tree --free 0"]))
  })
}

test "until create ends, a command waits or finds no image" with scenarios {
  with_tree(two_clients, () => {
    (command, operation) = (each(image_commands), each(1..=50))
    (created, paused) = sim.pause_at_file_operation(
      operation,
      1m,
      () => run_command(create_image),
      _ => {
        process = start_command(command)
        (process, process.wait_for_exit(5s))
      },
    )

    expect created == CommandResult {}
    if operation == 50 { expect paused is none }  // So no operation was left out.
    (process, early_exit) = paused else return
    if early_exit is none {
      expect process.wait_for_exit(1m) == 0
    } else {
      expect process.stderr() == "volsplit: image: no such file or folder\n"
    }
  })
}
