// Leaves the client some free blocks, with the real command.
import server/scenarios { run_command }
import ./testing/commands { expect_stopped, refused, with_image }
import ./testing/trees { three_each }

test "a --client-free that the client would have anyway changes nothing" with scenarios {
  with_image(three_each, 14, () => {
    option = each("", "--client-free 0", "--client-free 5", "--client-free 7")
    expect run_command("plan image /acme {option}").stdout == """
      Boundary: block 10
      Volume 1 (kept): blocks 0-9, 3 files in 3 blocks, 3 free
      Volume 2 (client): blocks 10-23, 3 files in 3 blocks, 7 free
      Blocks moved: 3
        from the wrong side: 3
        out of the way of the client's tables: 0
        copied for files with names on both sides: 0
      Files with names on both sides: 0

      """
  })
}

test "a larger --client-free moves the boundary, even if more blocks have to move" with scenarios {
  with_image(three_each, 14, () => {
    repeated = each("", "--client-free=09")
    expect run_command("plan image /acme --client-free 9 {repeated}").stdout == """
      Boundary: block 8
      Volume 1 (kept): blocks 0-7, 3 files in 3 blocks, 1 free
      Volume 2 (client): blocks 8-23, 3 files in 3 blocks, 9 free
      Blocks moved: 5
        from the wrong side: 5
        out of the way of the client's tables: 0
        copied for files with names on both sides: 0
      Files with names on both sides: 0

      """
  })
}

test "the client can have every spare block, while something is held back" with scenarios {
  with_image(three_each, 14, () => {
    expect run_command("split image /acme --client-free 10 --keep /acme/key").stdout == """
      Boundary: block 8
      Volume 1 (kept): blocks 0-7, 4 files in 4 blocks, 0 free
      Volume 2 (client): blocks 8-23, 2 files in 2 blocks, 10 free
      Blocks moved: 4
        from the wrong side: 4
        out of the way of the client's tables: 0
        copied for files with names on both sides: 0
      Files with names on both sides: 0
      Held back: 1
        /acme/key

      """
    expect run_command("check image").stdout.lines() == [
      "volume 1 is sound: blocks 0-7, 4 files in 4 blocks, 0 free",
      "volume 2 is sound: blocks 8-23, 2 files in 2 blocks, 10 free",
    ]
  })
}

// The largest number makes each of the client's slots 131,081 blocks, for its free map.
test "the blocks that are missing include --client-free, and the free map that it takes"
    with scenarios {
  with_image(three_each, 14, () => {
    no_fit = "the halves don't both fit: they need"
    expect_stopped("/acme --client-free 11", refused("{no_fit} 1 more block"))
    expect_stopped("/acme --client-free 13", refused("{no_fit} 3 more blocks"))
    expect_stopped("/acme --client-free 4294967295", refused("{no_fit} 4,295,229,445 more blocks"))
  })
}
