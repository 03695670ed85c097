// Takes a small volume through each of the real commands.
import server/scenarios { CommandResult, read_file_bytes, run_command, write_file }
import ./testing/commands {
  damaged, printed, read_image, refused, run_with_output_closed, with_image, with_tree,
}
import ./testing/trees { two_clients }

test "what isn't an image is refused" with scenarios {
  with_tree(two_clients, () => {
    expect run_command("list x") == refused("x: no such file or folder")
    expect run_command("list tree/payroll")
      == refused("the volume is damaged: it has no valid header")
    expect run_command("list").exit_code == 2
  })
}

test "cat prints a file exactly" with scenarios {
  with_tree(two_clients, () => {
    _ = run_command("create image tree --free 5 --scatter 1")
    expect run_command("cat image /payroll")
      == CommandResult { stdout: "our payroll\n".repeat(1000) }
    expect run_command("cat image clients/zeta/empty") == CommandResult {}
    expect run_command("cat image /clients") == refused("the volume has no file /clients")
    expect run_command("cat image /x") == refused("the volume has no file /x")
  })
}

test "an image can hold several volumes" with scenarios {
  with_tree(two_clients, () => {
    _ = run_command("create image tree --free 5")
    _ = run_command("create acme tree/clients/acme --free 0")
    write_file("image", read_image() + (read_file_bytes("acme") else []))
    expect run_command("check image").stdout.lines() == [
      "volume 1 is sound: blocks 0-15, 4 files in 7 blocks, 5 free",
      "volume 2 is sound: blocks 16-23, 2 files in 4 blocks, 0 free",
    ]
    expect run_command("cat image logo --volume 2").stdout == "a logo"
    expect run_command("list image --volume 3") == refused("the image has no volume 3")
    expect run_command("list image --volume 0").exit_code == 2
  })
}

test "damaged contents are noticed" with scenarios {
  with_tree(two_clients, () => {
    _ = run_command("create image tree --free 5")
    write_file("image", read_image().replace("a logo", "a lego"))
    expect run_command("check image") == damaged("""
      volume 1 is damaged: blocks 0-15, 4 files in 7 blocks, 5 free
        contents: /clients/acme/logo
        contents: /logo

      """)
    expect run_command("cat image /logo").exit_code == 1
  })
}

test "bytes after a file's end are damage, which a split doesn't hand over" with scenarios {
  with_tree(two_clients, () => {
    _ = run_command("create image tree --free 5")
    (path, at) = each(
      ("/logo", 4 * 4096 + 6),
      ("/logo", 5 * 4096 - 11),
      ("/clients/acme/plan", 5 * 4096 + 12000),
      ("/payroll", 8 * 4096 + 12000),
    )

    var image = read_image()
    image[at..at + 11].copy_from("OUR PAYROLL")
    write_file("image", image)
    other_name = if path == "/logo" { "  padding: /clients/acme/logo\n" } else { "" }
    expect run_command("check image") == damaged("""
      volume 1 is damaged: blocks 0-15, 4 files in 7 blocks, 5 free
      {other_name}  padding: {path}

      """)
    for command in ["plan image /clients/acme", "split image /clients/acme"] {
      expect run_command(command)
        == refused("the volume is damaged: the last block of {path} isn't padded with zeros")
    }

    expect read_image() == image
    expect run_command("cat image /logo") == CommandResult { stdout: "a logo" }
  })
}

test "a file that was damaged before a split is still reported after it" with scenarios {
  with_tree(two_clients, () => {
    _ = run_command("create image tree --free 5")
    write_file("image", read_image().replace("a logo", "a lego"))
    expect run_command("split image /clients/acme").exit_code == 0
    expect run_command("check image") == damaged("""
      volume 1 is damaged: blocks 0-7, 3 files in 4 blocks, 0 free
        contents: /logo
      volume 2 is damaged: blocks 8-15, 2 files in 4 blocks, 0 free
        contents: /clients/acme/logo

      """)
    expect run_command("cat image /clients/acme/logo --volume 2").exit_code == 1
  })
}

// The volume has 4 blocks of headers and tables. Then come the logo in block 4, the plan in 5-7,
// the payroll in 8-10, and 5 free blocks. Each half needs 8 blocks, so there's just one boundary.
const acme_report = """
  Boundary: block 8
  Volume 1 (kept): blocks 0-7, 3 files in 4 blocks, 0 free
  Volume 2 (client): blocks 8-15, 2 files in 4 blocks, 0 free
  Blocks moved: 7
    from the wrong side: 6
    out of the way of the client's tables: 0
    copied for files with names on both sides: 1
  Files with names on both sides: 1
    file 1
      kept: /logo
      client: /clients/acme/logo

  """

test "plan reports a split, and changes nothing" with scenarios {
  with_tree(two_clients, () => {
    _ = run_command("create image tree --free 5")
    before = read_image()
    expect run_command("plan image /clients/acme") == CommandResult { stdout: acme_report }
    expect run_command("plan image /clients/acme --moves").stdout.lines()[7..10]
      == ["  block 4 to block 15", "  blocks 5-7 to blocks 12-14", "  blocks 8-10 to blocks 5-7"]
    expect read_image() == before
  })
}

test "a plan needs folders that exist, and room for both halves" with scenarios {
  with_tree(two_clients, () => {
    _ = run_command("create image tree --free 4")
    expect run_command("plan image /clients/acme")
      == refused("the halves don't both fit: they need 1 more block")
    expect run_command("plan image /clients /acme") == refused("the volume has no folder /acme")
    expect run_command("plan image /payroll") == refused("the volume has no folder /payroll")
    expect run_command("plan image").exit_code == 2
  })
}

test "split leaves two volumes, which share a linked file's contents" with scenarios {
  with_tree(two_clients, () => {
    _ = run_command("create image tree --free 5")
    expect run_command("split image /clients/acme") == CommandResult { stdout: acme_report }
    expect run_command("list image").stdout.lines()
      == ["/clients/", "/clients/zeta/", "/clients/zeta/empty\t0", "/logo\t6", "/payroll\t12000"]
    expect run_command("list image --volume 2").stdout.lines()
      == ["/clients/", "/clients/acme/", "/clients/acme/logo\t6", "/clients/acme/plan\t12000"]
    expect run_command("cat image /logo").stdout == "a logo"
    expect run_command("cat image /clients/acme/logo --volume 2").stdout == "a logo"
    expect run_command("check image").exit_code == 0
  })
}

test "a refused split changes nothing" with scenarios {
  with_tree(two_clients, () => {
    _ = run_command("create image tree --free 4")
    before = read_image()
    expect run_command("split image {each("/clients/acme", "/clients/zeta /typo")}").exit_code == 1
    expect read_image() == before
    expect run_command("split missing /clients") == refused("missing: no such file or folder")
  })
}

test "a volume is split without touching its neighbors, and a half can be split again"
    with scenarios {
  with_tree(two_clients, () => {
    _ = run_command("create image tree/clients --free 4")
    _ = run_command("create roomy tree --free 12")
    other = read_image()
    write_file("image", concat([other, read_file_bytes("roomy") else [], other]))
    expect run_command("split image /clients --volume 2").exit_code == 0
    expect read_image().starts_with(other) and read_image().ends_with(other)
    expect run_command("split image /clients/zeta --volume 3").exit_code == 0
    expect run_command("list image --volume 4").stdout
      == "/clients/\n/clients/zeta/\n/clients/zeta/empty\t0\n"
    expect run_command("check image").stdout.count(" is sound: ") == 5
  })
}

test "a lost report isn't mistaken for a failed split" with scenarios {
  with_tree(two_clients, () => {
    _ = run_command("create image tree --free 5")
    message = run_with_output_closed("split image /clients/acme")
    expect message.starts_with("volsplit: the split is done, but")
    expect run_command("check image").stdout.count(" is sound: ") == 2
  })
}

// The client's 40 long names make its slots 3 blocks each, so it needs 8 blocks beside its data.
test "tables of several blocks count against the free space" with scenarios {
  with_tree(two_clients, () => {
    for i in 0..40 {
      write_file("tree/clients/zeta/{"{i}".pad_end(200, '_')}", "file {i}")
    }

    _ = run_command("create tight tree --free 7 --scatter 1")
    expect run_command("split tight /clients/zeta")
      == refused("the halves don't both fit: they need 1 more block")
    _ = run_command("create image tree --free 8 --scatter 1")
    expect run_command("split image /clients/zeta").exit_code == 0
    expect run_command("check image").stdout.lines() == [
      "volume 1 is sound: blocks 0-14, 3 files in 7 blocks, 0 free",
      "volume 2 is sound: blocks 15-62, 41 files in 40 blocks, 0 free",
    ]
  })
}

test "two clients are handed over together, and their volume is then split between them"
    with scenarios {
  files: List<List<Text>> = [
    ["orders\n", "/acme/orders"],
    ["plans\n", "/acme/plans"],
    ["beta's notes\n", "/beta/notes"],
    ["pay\n", "/office/payroll"],
  ]

  with_image(files, 16, () => {
    expect run_command("create image tree --free 0") == refused("image: it already exists")
    expect run_command("split image /acme beta/ /acme --moves") == printed("""
      Boundary: block 5
      Volume 1 (kept): blocks 0-4, 1 file in 1 block, 0 free
      Volume 2 (client): blocks 5-23, 3 files in 3 blocks, 12 free
      Blocks moved: 4
        from the wrong side: 2
        out of the way of the client's tables: 2
        copied for files with names on both sides: 0
        blocks 4-6 to blocks 9-11
        block 7 to block 4
      Files with names on both sides: 0

      """)
    expect run_command("split image /beta --volume 2 --moves") == printed("""
      Boundary: block 11
      Volume 2 (kept): blocks 5-10, 2 files in 2 blocks, 0 free
      Volume 3 (client): blocks 11-23, 1 file in 1 block, 8 free
      Blocks moved: 1
        from the wrong side: 0
        out of the way of the client's tables: 1
        copied for files with names on both sides: 0
        block 11 to block 15
      Files with names on both sides: 0

      """)

    // Of two --volumes, the last wins.
    expect run_command("cat image beta//notes --volume 1 --volume 3") == printed("beta's notes\n")
    expect run_command("cat image /beta/notes --volume 2")
      == refused("the volume has no file /beta/notes")

    // A FOLDER that's a file is refused before a --keep that names nothing.
    expect run_command("plan image /acme/orders --keep /nothing --volume 2")
      == refused("the volume has no folder /acme/orders")
    expect run_command("resume image") == printed("""
      There's no split to finish, and the image has 3 volumes.
      If a split was interrupted before it began, run it again.

      """)
  })
}
