// Runs the real commands on a simulated machine, and says what they should answer. The image that
// these helpers use is the file named "image".
import file_details
import io
import server/scenarios {
  CommandResult, main_host, read_file_bytes, run_command, start_command, write_file,
}
import system
import ../main as program

// ## Machines and images

pub fn with_machine(scene: fn()) { scenarios.run(program.main, autostart: false, scene) }

// Fills the folder "tree" with the files, each of which is its contents and then its names.
pub fn write_tree(files: [List<Text>]) {
  for file in files {
    first = file[1]
    for name in file[1..] { write_file("tree{name}", file[0]) }
    main_host().run_function(() => {
      for name in file[2..] {
        io.remove(system.any_path("tree{name}"))
        file_details.make_hard_link(system.any_path("tree{first}"), system.any_path("tree{name}"))
      }
    })
  }
}

pub fn with_tree(files: [List<Text>], scene: fn()) {
  with_machine(() => {
    write_tree(files)
    scene()
  })
}

// The options are those of `create`.
pub fn with_image(files: [List<Text>], free: Int, options: Str = "", scene: fn()) {
  with_tree(files, () => {
    expect run_command("create image tree --free {free} {options}") == CommandResult {}
    scene()
  })
}

pub fn read_image() -> List<u8> { read_file_bytes("image") else panic("there's no image") }

// Returns the number of writes and syncs that have been tried so far.
pub fn changes_tried() -> Int { main_host().edit_disk((edit disk) => disk.changes_tried) }

// ## Answers

pub const no_files = "the client would get no files"

pub fn printed(stdout: Str) -> CommandResult { CommandResult { stdout } }

pub fn refused(message: Str, stdout: Str = "") -> CommandResult {
  CommandResult { exit_code: 1, stdout, stderr: "volsplit: {message}\n" }
}

pub fn damaged(stdout: Str) -> CommandResult { refused("the image is damaged", stdout) }

pub fn wrong_command_line(message: Str) -> CommandResult {
  CommandResult { exit_code: 2, stderr: "volsplit: {message} (see --help)\n" }
}

pub fn as_output(lines: [Text]) -> Text { lines.map(line => "{line}\n").join("") }

// Both `plan` and `split` have to end this way, and change nothing.
pub fn expect_stopped(arguments: Str, expected: CommandResult) {
  before = read_image()
  for command in ["plan", "split"] {
    expect run_command("{command} image {arguments}") == expected
  }

  expect read_image() == before
}

// Returns the message with which the command fails.
pub fn run_with_output_closed(command: Str) -> Text {
  process = start_command(command)
  process.close_output()
  expect process.wait_for_exit(1m) == 1
  process.stderr()
}
