// Gives the real command right and wrong command lines.
import random
import server/scenarios { run_command }
import ./testing/commands { expect_stopped, printed, read_image, with_image, wrong_command_line }
import ./testing/trees { acme, linked, six_files, three_each, two_clients }

// ## Values

test "an empty argument doesn't hand over the root" with scenarios {
  with_image(two_clients, 10, () => {
    before = read_image()
    expect run_command("split image ''").exit_code == 2
    expect read_image() == before
  })
}

test "an empty --keep is a wrong command line" with scenarios {
  with_image(acme, 6, () => {
    expect_stopped("/acme --keep ''", wrong_command_line("--keep: can't be empty"))
  })
}

test "a pattern that's empty or has a slash is a wrong command line" with scenarios {
  with_image(acme, 6, () => {
    expect_stopped("/acme --keep-name ''", wrong_command_line("--keep-name: can't be empty"))
    expect_stopped(
      "/acme --keep-name keys/*",
      wrong_command_line("--keep-name: is for one name, so it can't have a slash"),
    )
  })
}

test "--shared is copy or keep" with scenarios {
  with_image(linked, 6, () => {
    expect run_command("plan image /clients --shared copy") == run_command("plan image /clients")
    expect_stopped(
      "/clients --shared {each("Keep", "move", "''")}",
      wrong_command_line("--shared has to be one of copy, keep"),
    )
    expect_stopped(
      "/clients --shared keep --shared copy",
      wrong_command_line("--shared: can't be both"),
    )
  })
}

test "--client-free is one whole number of 32 bits" with scenarios {
  with_image(three_each, 14, () => {
    for blocks in ["lots", "''", "1.5", "1e1", "0x5", "1,000", "1_0", "' 5'"] {
      expect_stopped(
        "/acme --client-free {blocks}",
        wrong_command_line("--client-free has to be an integer"),
      )
    }

    for blocks in [-1, 4294967296] {
      expect_stopped(
        "/acme --client-free {blocks}",
        wrong_command_line("--client-free must be 0 to 4294967295"),
      )
    }

    for (first, second) in [(5, 9), (9, 5), (0, 5)] {
      expect_stopped(
        "/acme --client-free {first} --client-free {second}",
        wrong_command_line("--client-free: can't be two different numbers"),
      )
    }
  })
}

test "resume takes no options" with scenarios {
  with_image(linked, 6, () => {
    option = each("--keep /office", "--keep-name logo", "--shared keep", "--client-free 5")
    expect run_command("resume image {option}").exit_code == 2
  })
}

// ## Order

const misplaced_keep = "--keep and --keep-name can't come between IMAGE and a FOLDER: "
  + "each path or pattern needs its own option"

test "a second path after --keep isn't handed over" with scenarios {
  with_image(six_files, 40, () => {
    expect_stopped("/acme --keep /acme/internal /office", wrong_command_line(misplaced_keep))
    expect_stopped("--keep-name=internal --moves -- /acme", wrong_command_line(misplaced_keep))
  })
}

// Each option with its value, which may be joined to it.
const options: List<Text> = [
  "--keep /acme/internal",
  "--keep-name hr",
  "--shared keep",
  "--client-free 1",
  "--volume 1",
  "--moves",
]

test "only --keep and --keep-name between IMAGE and a FOLDER make the order matter" (seed: u64)
    with scenarios {
  var rng = random.new(seed)
  folders = ["/acme", "/beta", "/office"].first_items(rng.between(1, 3)).map(path => copy path)
  chosen = options.filter(_ => rng.chance(0.5))

  // No option can follow a `--`.
  var words = ["image"] + folders, last_place = words.size
  if rng.chance(0.3) {
    last_place = rng.between(0, words.size)
    words.insert(last_place, "--")
  }

  for option in chosen {
    spelled = if rng.chance(0.5) { option.replace(" ", "=") } else { option }
    words.insert(rng.between(0, last_place), spelled)
    last_place += 1
  }

  image_at = words.find("image") else never
  last_folder_at = words.find_last_where(word => folders.has(word)) else never
  is_wrong = words[image_at..last_folder_at].any(word => word.starts_with("--keep"))
  with_image(six_files, 40, () => {
    before = read_image()
    expected = if is_wrong {
      wrong_command_line(misplaced_keep)
    } else {
      printed(run_command("plan image {(folders + chosen).join(" ")}").stdout)
    }

    for command in ["plan", "split"] {
      expect run_command("{command} {words.join(" ")}") == expected
    }

    expect (read_image() == before) == is_wrong
  })
}

test has_misplaced_keep {
  ["split", "image", "--keep", "/a", "-3"]                  => true
  ["split", "image", "--keep", "/a", "-"]                   => true
  ["split", "image", "--keep=/a", "--moves", "/b"]          => true
  ["split", "image", "--keep=/a", "--", "--moves"]          => true
  ["split", "image", "/b", "--keep", "/a", "--"]            => false
  ["split", "image", "/b", "--keep", "-3", "--volume", "1"] => false
  ["split", "--volume", "1", "--keep", "/a", "image", "/b"] => false
  ["split", "image", "--", "--keep", "/a", "/b"]            => false
}
