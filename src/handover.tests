// Holds things back with the real command.
import server/scenarios { run_command, write_file }
import ./testing/commands { expect_stopped, no_files, printed, read_image, refused, with_image }
import ./testing/trees { acme, linked, six_files }

fn listed(number: Int) -> Text {
  lines =
    run_command("list image --volume {number}").stdout.lines().map(line => copy line.cut('\t').0)
  lines.join(" ")
}

test "the nearest instruction decides a path, whatever the order of the arguments" with scenarios {
  arguments = each(
    "image /acme /acme/internal/final --keep /acme/internal --keep /acme/keys/site.pem --keep /office",
    "--keep acme//keys/site.pem image /acme/internal/final /acme --keep ./acme/internal/ --keep acme/internal",
    "image /acme/internal/final /acme --keep / --keep /acme/internal --keep /acme/keys/site.pem",
  )

  with_image(acme, 6, () => {
    expect run_command("split {arguments}").exit_code == 0
    expect listed(1)
      == "/acme/ /acme/internal/ /acme/internal/margins /acme/keys/ "
        + "/acme/keys/site.pem /office/ /office/mail.pem /office/payroll"
    expect listed(2)
      == "/acme/ /acme/.env /acme/internal/ /acme/internal/final/ "
        + "/acme/internal/final/report /acme/keys/ /acme/orders /acme/site.pem.txt"
    expect run_command("cat image /acme/internal/margins").stdout == "forty percent\n"
    expect run_command("check image").exit_code == 0
  })
}

test "a --keep that names nothing is refused" with scenarios {
  with_image(acme, 6, () => {
    for path in ["/acme/interal", "/acme/../acme/.env", "/acme/keys/..", "acme/.env/x", "/acme/*"] {
      expect_stopped("/acme --keep {path}", refused("the volume has no file or folder {path}"))
    }
  })
}

test "a --keep that's also a FOLDER is refused" with scenarios {
  with_image(acme, 6, () => {
    message = "is both handed over and held back"
    expect_stopped("/acme /acme/keys --keep acme/keys/", refused("acme/keys/ {message}"))
    expect_stopped("/ --keep .", refused(". {message}"))
  })
}

test "a held-back file isn't copied to the client under another name" with scenarios {
  with_image(linked, 6, () => {
    for path in ["/office", "/office/logo", "/"] {
      expect_stopped(
        "/clients/acme --keep {path}",
        refused("/office/logo is held back, but the client would get it as /clients/acme/logo"),
      )
    }

    copied = run_command("plan image /clients/acme")
    expect copied.stdout.contains("Files with names on both sides: 1\n")
    expect run_command("split image /clients/acme --keep /office/payroll") == copied
  })
}

// The catalog has its shallowest names first, and a listing shows a control character as U+FFFD.
test "of several held-back names that the client would get, the first in list's order is given"
    with scenarios {
  files: List<List<Text>> = [
    ["1", "/mine/z", "/theirs/a"],
    ["2", "/mine/\u{1}", "/theirs/b"],
    ["3", "/mine/y", "/mine/deep/x", "/copy", "/theirs/z", "/theirs/\u{1}", "/theirs/sub/y"],
  ]

  with_image(
    files,
    9,
    () => expect_stopped(
      "/theirs --keep /mine",
      refused("/mine/deep/x is held back, but the client would get it as /theirs/sub/y"),
    ),
  )
}

// Returns the report's lines from its `Held back` on.
fn held_back(command: Str) -> List<Text> {
  result = run_command(command)
  expect result.exit_code == 0
  lines = result.stdout.lines()
  start = lines.find_where(line => line.starts_with("Held back")) else lines.size
  lines[start..].map(line => copy line)
}

test "the report ends with each path that stays although its folder goes" with scenarios {
  with_image(acme, 6, () => {
    expect held_back("plan image /acme --keep /office") == []
    expect held_back("plan image / --keep /office --keep /office/payroll --moves")
      == ["Held back: 1", "  /office/"]
    expect held_back(
      "split image /acme /acme/internal/final --keep /acme/internal/final/report --keep /acme/internal"
    ) == ["Held back: 2", "  /acme/internal/", "  /acme/internal/final/report"]
  })
}

test "held-back paths are shown and ordered as list does it" with scenarios {
  names: List<Text> = ["/c/\u{1}", "/c/a/x", "/c/a.b", "/c/a0", "/c/b", "/c/b c", "/c/ab/x", "/c/z"]
  with_image(names.map(name => ["", name]), 4, () => {
    keeps = "--keep /c/\u{1} --keep /c/a --keep /c/a.b --keep /c/a0 --keep /c/b --keep '/c/b c'"
    expect held_back("plan image /c {keeps} --keep /c/ab/x")[1..].map(line => copy line.trim())
      == ["/c/a.b", "/c/a/", "/c/a0", "/c/ab/x", "/c/b", "/c/b c", "/c/\u{fffd}"]
  })
}

test "a pattern may match nothing, and never holds back a FOLDER itself" with scenarios {
  with_image(acme, 6, () => {
    expect run_command(
      "plan image /acme --keep /office --keep-name *.PEM --keep-name acme --shared keep"
    )
      == printed("""
        Boundary: block 6
        Volume 1 (kept): blocks 0-5, 2 files in 2 blocks, 0 free
        Volume 2 (client): blocks 6-17, 6 files in 6 blocks, 2 free
        Blocks moved: 8
          from the wrong side: 4
          out of the way of the client's tables: 4
          copied for files with names on both sides: 0
        Files with names on both sides: 0

        """)

    expect run_command("split image /acme/internal/final --keep-name *nal").exit_code == 0
    expect listed(2) == "/acme/ /acme/internal/ /acme/internal/final/ /acme/internal/final/report"
  })
}

test "paths and patterns are held back together" with scenarios {
  with_image(acme, 6, () => {
    keeps = "--keep /acme/internal --keep-name *.pem --keep /acme/.env"
    expect run_command("split image /acme /acme/internal/final {keeps}") == printed("""
      Boundary: block 9
      Volume 1 (kept): blocks 0-8, 5 files in 5 blocks, 0 free
      Volume 2 (client): blocks 9-17, 3 files in 3 blocks, 2 free
      Blocks moved: 5
        from the wrong side: 4
        out of the way of the client's tables: 1
        copied for files with names on both sides: 0
      Files with names on both sides: 0
      Held back: 3
        /acme/.env
        /acme/internal/
        /acme/keys/site.pem

      """)
    expect run_command("list image") == printed("""
      /acme/
      /acme/.env\t8
      /acme/internal/
      /acme/internal/margins\t14
      /acme/keys/
      /acme/keys/site.pem\t4
      /office/
      /office/mail.pem\t9
      /office/payroll\t4

      """)
    expect run_command("list image --volume 2") == printed("""
      /acme/
      /acme/internal/
      /acme/internal/final/
      /acme/internal/final/report\t7
      /acme/keys/
      /acme/orders\t7
      /acme/site.pem.txt\t14

      """)
  })
}

test "a pattern holds back what it matches outside every FOLDER too" with scenarios {
  with_image(
    linked,
    6,
    () => expect_stopped(
      "/clients/acme --keep-name off*",
      refused("/office/logo is held back, but the client would get it as /clients/acme/logo"),
    ),
  )
}

test "--shared keep holds back the client's names of a shared file, and copies nothing"
    with scenarios {
  with_image(linked, 4, () => {
    expect_stopped(
      "/clients/acme --shared copy",
      refused("the halves don't both fit: they need 1 more block"),
    )
    report =
      run_command("split image /clients/acme --shared keep {each("", "--keep /office")}").stdout
    expect report.contains("(kept): blocks 0-5, 2 files in 2 blocks, 0 free\n")
    expect report.ends_with("""
        copied for files with names on both sides: 0
      Files with names on both sides: 0
      Held back: 1
        /clients/acme/logo

      """)
    expect listed(1)
      == "/clients/ /clients/acme/ /clients/acme/logo /office/ /office/logo /office/payroll"
    expect listed(2) == "/clients/ /clients/acme/ /clients/acme/orders"
  })
}

test "--shared keep leaves alone a file whose names all go" with scenarios {
  with_image(linked, 4, () => {
    expect held_back("plan image /clients /office --shared keep") == []
  })
}

test "running a split twice doesn't split twice" with scenarios {
  with_image(six_files, 40, "--scatter 1", () => {
    again = "split --keep /acme/internal image --client-free 1 /acme --keep /acme/hr"
    expect run_command(again) == printed("""
      Boundary: block 37
      Volume 1 (kept): blocks 0-36, 4 files in 3 blocks, 30 free
      Volume 2 (client): blocks 37-48, 2 files in 2 blocks, 6 free
      Blocks moved: 3
        from the wrong side: 1
        out of the way of the client's tables: 2
        copied for files with names on both sides: 0
      Files with names on both sides: 0
      Held back: 2
        /acme/hr/
        /acme/internal/

      """)
    expect run_command(again) == refused(no_files)

    // An empty file is enough.
    expect run_command("split image /beta") == printed("""
      Boundary: block 7
      Volume 1 (kept): blocks 0-6, 3 files in 3 blocks, 0 free
      Volume 2 (client): blocks 7-36, 1 file in 0 blocks, 26 free
      Blocks moved: 2
        from the wrong side: 2
        out of the way of the client's tables: 0
        copied for files with names on both sides: 0
      Files with names on both sides: 0

      """)
    expect run_command("check image").stdout.lines() == [
      "volume 1 is sound: blocks 0-6, 3 files in 3 blocks, 0 free",
      "volume 2 is sound: blocks 7-36, 1 file in 0 blocks, 26 free",
      "volume 3 is sound: blocks 37-48, 2 files in 2 blocks, 6 free",
    ]
  })
}

test "no files is a reason that comes before stray bytes and lack of room" with scenarios {
  with_image(six_files, 40, () => {
    expect_stopped("/office --keep-name * --client-free 1000", refused(no_files))
    write_file("image", read_image().replace("pay\n\0", "pay\n?"))
    expect_stopped("/office --keep-name *", refused(no_files))
    expect run_command("plan image /office").stderr.contains("isn't padded with zeros")
  })
}
