// These tests run the real main on a simulated machine. So do those in commands/, which has a file
// for each subject, and shares the helpers here.
import server/scenarios { CommandResult, read_file, run_command, start_command, write_file }
import ./commands/dictionaries { samples, short }

// Each command, and each option that sends one down another path.
pub const every_command: List<Text> = [
  "expand", "swap", "duplicates", "pairs", "lesson", "lesson --each", "check", "write",
  "write --shorthand", "write --in-place", "swap --in-place",
]

// Runs a test's commands on a machine where the file `words` holds this dictionary.
pub fn with_dictionary(contents: [u8], scene: fn()) {
  scenarios.run(main, autostart: false, () => {
    write_file("words", contents)
    scene()
  })
}

test "a file that can't be read exits with 2" with scenarios {
  with_dictionary([0xe3], () => {
    command = each("expand", "lesson", "lesson --each", "write --in-place", "swap --in-place")
    expect run_command("{command} x")
      == CommandResult { exit_code: 2, stderr: "signs: \"x\": no such file or folder\n" }
    expect run_command("{command} words").exit_code == 2
  })
}

test "a wrong command line exits with 2" with scenarios {
  with_dictionary(short, () => {
    refused = run_command(
      each("", "write", "merge words", "pairs words --in-place", "swap words --shorthand")
    )
    expect (refused.exit_code, refused.stdout) == (2, "")
    expect read_file("words") == short
  })
}

test "a reader that goes away ends the tool with 141" with scenarios {
  with_dictionary(samples, () => {
    process = start_command("expand words")
    process.close_output()
    expect process.wait_for_exit(1m) == 141
  })
}
