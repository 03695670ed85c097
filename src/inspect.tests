// Runs the real `check` on damaged images.
import server/scenarios { CommandResult, read_file_bytes, run_command, write_file }
import ./main as program

fn read_image() -> List<u8> { read_file_bytes("image") else panic("there's no image") }

// Flips the lowest bit of each block's first byte.
fn flip(blocks: [Size]) {
  var image = read_image()
  for block in blocks { image[block * 4096] ^= 1 }
  write_file("image", image)
}

fn printed(lines: [Text]) -> CommandResult {
  CommandResult { stdout: lines.map(line => "{line}\n").join("") }
}

fn stopped(lines: [Text], message: Str) -> CommandResult {
  CommandResult { ..printed(lines), exit_code: 1, stderr: "volsplit: {message}\n" }
}

fn damaged(lines: [Text]) -> CommandResult { stopped(lines, "the image is damaged") }

// The owner's files end up in blocks 6 and 7 of the image, and the client's in 12 and 13.
fn with_handover(scene: fn()) {
  scenarios.run(program.main, autostart: false, () => {
    write_file("tree/office/payroll", "pay\n")
    write_file("tree/office/rates", "rates\n")
    write_file("tree/acme/orders", "orders\n")
    write_file("tree/acme/plans", "plans\n")
    expect run_command("create image tree --free 6") == CommandResult {}
    expect run_command("split image /acme") == printed([
      "Boundary: block 8",
      "Volume 1 (kept): blocks 0-7, 2 files in 2 blocks, 2 free",
      "Volume 2 (client): blocks 8-13, 2 files in 2 blocks, 0 free",
      "Blocks moved: 2",
      "  from the wrong side: 2",
      "  out of the way of the client's tables: 0",
      "  copied for files with names on both sides: 0",
      "Files with names on both sides: 0",
    ])

    scene()
  })
}

test "both halves of a split are sound, and so is a volume whose split was refused" with scenarios {
  with_handover(() => {
    expect run_command("check image") == printed([
      "volume 1 is sound: blocks 0-7, 2 files in 2 blocks, 2 free",
      "volume 2 is sound: blocks 8-13, 2 files in 2 blocks, 0 free",
    ])

    expect run_command("create tight tree --free 3") == CommandResult {}
    expect run_command("split tight /acme")
      == stopped([], "the halves don't both fit: they need 1 more block")
    expect run_command("check tight")
      == printed(["volume 1 is sound: blocks 0-10, 4 files in 4 blocks, 3 free"])
  })
}

test "damage to one of the owner's files doesn't hide the client's" with scenarios {
  with_handover(() => {
    flip([6, 12, 13])
    expect run_command("check image") == damaged([
      "volume 1 is damaged: blocks 0-7, 2 files in 2 blocks, 2 free",
      "  contents: /office/payroll",
      "volume 2 is damaged: blocks 8-13, 2 files in 2 blocks, 0 free",
      "  contents: /acme/orders",
      "  contents: /acme/plans",
    ])
  })
}

test "nor does damage to the owner's tables" with scenarios {
  with_handover(() => {
    flip([2, 13])
    expect run_command("check image") == damaged([
      "volume 1 is damaged: its tables don't match their checksum",
      "volume 2 is damaged: blocks 8-13, 2 files in 2 blocks, 0 free",
      "  contents: /acme/plans",
    ])
  })
}

test "a file that's no image is a damaged volume" with scenarios {
  scenarios.run(program.main, autostart: false, () => {
    write_file("letter.txt", each("This is no image.\n", ""))
    expect run_command("check letter.txt")
      == damaged(["volume 1 is damaged: it has no valid header"])
    expect run_command("list letter.txt")
      == stopped([], "the volume is damaged: it has no valid header")
  })
}
