// Leaves the client some room, with the real command.
import server/scenarios { CommandResult, read_file_bytes, run_command, write_file }
import ./main as program

// The volume has 4 blocks of headers and tables, the client's 3, the 3 that are kept, and 14 free.
fn with_image(scene: fn()) {
  scenarios.run(program.main, autostart: false, () => {
    for name in ["key", "orders", "plans"] { write_file("tree/acme/{name}", "{name}\n") }
    for name in ["ledger", "mail", "payroll"] { write_file("tree/office/{name}", "{name}\n") }
    expect run_command("create image tree --free 14") == CommandResult {}
    scene()
  })
}

// Both `plan` and `split` have to end this way, and change nothing.
fn expect_stopped(options: Str, exit_code: u8, message: Str) {
  before = read_file_bytes("image")
  for command in ["plan", "split"] {
    expect run_command("{command} image /acme {options}")
      == CommandResult { exit_code, stderr: "volsplit: {message}\n" }
  }

  expect read_file_bytes("image") == before
}

test "room that the client would have anyway changes nothing" with scenarios {
  with_image(() => {
    option = each("", "--client-free 0", "--client-free 5", "--client-free 7")
    expect run_command("plan image /acme {option}").stdout == """
      Boundary: block 10
      Volume 1 (kept): blocks 0-9, 3 files in 3 blocks, 3 free
      Volume 2 (client): blocks 10-23, 3 files in 3 blocks, 7 free
      Blocks moved: 3
        from the wrong side: 3
        out of the way of the client's tables: 0
        copied for files with names on both sides: 0
      Files with names on both sides: 0

      """
  })
}

test "more room moves the boundary, even if more blocks have to move" with scenarios {
  with_image(() => {
    repeated = each("", "--client-free=09")
    expect run_command("plan image /acme --client-free 9 {repeated}").stdout == """
      Boundary: block 8
      Volume 1 (kept): blocks 0-7, 3 files in 3 blocks, 1 free
      Volume 2 (client): blocks 8-23, 3 files in 3 blocks, 9 free
      Blocks moved: 5
        from the wrong side: 5
        out of the way of the client's tables: 0
        copied for files with names on both sides: 0
      Files with names on both sides: 0

      """
  })
}

test "the client can have every spare block, while something is held back" with scenarios {
  with_image(() => {
    expect run_command("split image /acme --client-free 10 --keep /acme/key").stdout == """
      Boundary: block 8
      Volume 1 (kept): blocks 0-7, 4 files in 4 blocks, 0 free
      Volume 2 (client): blocks 8-23, 2 files in 2 blocks, 10 free
      Blocks moved: 4
        from the wrong side: 4
        out of the way of the client's tables: 0
        copied for files with names on both sides: 0
      Files with names on both sides: 0
      Held back: 1
        /acme/key

      """
    expect run_command("check image").stdout.lines() == [
      "volume 1 is sound: blocks 0-7, 4 files in 4 blocks, 0 free",
      "volume 2 is sound: blocks 8-23, 2 files in 2 blocks, 10 free",
    ]
  })
}

// The largest room makes each of the client's slots 131,081 blocks, for its free map.
test "the blocks that are missing include the room, and the free map that it takes" with scenarios {
  with_image(() => {
    no_fit = "the halves don't both fit: they need"
    expect_stopped("--client-free 11", 1, "{no_fit} 1 more block")
    expect_stopped("--client-free 13", 1, "{no_fit} 3 more blocks")
    expect_stopped("--client-free 4294967295", 1, "{no_fit} 4,295,229,445 more blocks")
  })
}

test "the room is one whole number of 32 bits" with scenarios {
  with_image(() => {
    for blocks in ["lots", "''", "1.5", "1e1", "0x5", "1,000", "1_0", "' 5'"] {
      expect_stopped("--client-free {blocks}", 2, "--client-free has to be an integer (see --help)")
    }

    for blocks in [-1, 4294967296] {
      expect_stopped(
        "--client-free {blocks}",
        2,
        "--client-free must be 0 to 4294967295 (see --help)",
      )
    }

    for (first, second) in [(5, 9), (9, 5), (0, 5)] {
      expect_stopped(
        "--client-free {first} --client-free {second}",
        2,
        "--client-free: can't be two different numbers (see --help)",
      )
    }

    expect run_command("resume image --client-free 5").exit_code == 2
  })
}
