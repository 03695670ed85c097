// Makes images with the real command.
import file_details
import server/scenarios {
  CommandResult, check_all_or_nothing, main_host, read_file_bytes, run_command, write_file,
}
import ./testing/commands { read_image, refused, with_tree }
import ./testing/trees { two_clients }

const whole_listing = """
  /clients/
  /clients/acme/
  /clients/acme/logo\t6
  /clients/acme/plan\t12000
  /clients/zeta/
  /clients/zeta/empty\t0
  /logo\t6
  /payroll\t12000

  """

test "a new volume has the folder's paths, and stores a linked file once" with scenarios {
  with_tree(two_clients, () => {
    expect run_command("create image tree --free 5 {each("", "--scatter 1")}") == CommandResult {}
    expect run_command("list image") == CommandResult { stdout: whole_listing }
    expect read_image().size == (4 + 7 + 5) * 4096
  })
}

test "create doesn't replace a file, or follow a link" with scenarios {
  with_tree(two_clients, () => {
    write_file("image", "precious")
    expect run_command("create image tree --free 0") == refused("image: it already exists")
    expect read_image() == "precious".bytes
    main_host().run_function(() => file_details.make_symlink("payroll", "tree/link"))
    expect run_command("create other tree --free 0")
      == refused("link is neither a regular file nor a folder")
  })
}

fn names_here() -> List<Text> { main_host().run_function(() => io.list_names(".")) }

test "create leaves nothing behind if the volume is too large" with scenarios {
  with_tree(two_clients, () => {
    before = names_here()
    expect run_command("create image tree --free 4294967295")
      == refused("a volume can't have more than 4294967295 blocks")
    main_host().edit_disk((edit disk) => { disk.free_bytes = 5000 })
    expect run_command("create image tree --free 0").exit_code == 1
    expect read_file_bytes("image") is none and names_here() == before
  })
}

test "an interrupted create leaves a whole image or none, and can be run again" with scenarios {
  with_tree(two_clients, () => check_all_or_nothing("create image tree --free 5", reads: [
    "check image",
  ]))
}

test "create refuses a name that no new file can have" with scenarios {
  with_tree(two_clients, () => {
    expect run_command("create image/ tree --free 0") == refused("image/: it's a folder")
    expect run_command("create . tree --free 0") == refused(".: it already exists")
    expect run_command("create x/image tree --free 0") == refused("x/image: no such file or folder")
  })
}
