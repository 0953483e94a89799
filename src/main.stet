// signs COMMAND FILE
import cli
import io
import system
import ./crosscheck
import ./dictionary
import ./entries { Entry }
import ./report
import ./swap

// Reads a dictionary of Brazilian Sign Language in its private notation.
data Options { command: Command }

type Command =
  | expand(file: cli.File)      // show each entry's steps for both hands
  | swap(file: cli.File)        // print the dictionary with each dominant hand swapped
  | duplicates(file: cli.File)  // list the entries that have the same sign
  | pairs(file: cli.File)       // list the entries that differ in just one feature
  | check(file: cli.File)       // compare the expansions with the old Python reader's

Options is cli.Cli { command as "COMMAND" }

fn read_entries(file: cli.File) -> List<Entry> { dictionary.read(io.read_text(file.path())) }

fn swapped(file: cli.File) -> Text {
  text = io.read_text(file.path())
  _ = dictionary.read(text)  // In a line with a mistake, < and > might not be sides.
  swap.dominant_hand(text).into_text() else panic("a swap only exchanges ASCII characters")
}

fn run(command: Command) -> Text {
  match command {
    :expand(file) => report.expansions(read_entries(file))
    :swap(file) => swapped(file)
    :duplicates(file) => report.duplicates(read_entries(file))
    :pairs(file) => report.near_matches(read_entries(file))
    :check(file) => report.agreement(crosscheck.read(io.read_text(file.path())))
  }
}

// Prints each message on standard error, with any control characters escaped.
fn report_problems(messages: [Text]) -> u8 {
  for message in messages { _ = io.report(1, "signs: {system.unquoted_line(message)}") }
  1
}

fn main() -> u8 {
  options = cli.read<Options>("signs") catch e { return cli.report(e) }
  output = run(options.command) catch failure {
    return match failure {
      dictionary.Unreadable(e) => report_problems(e.bad_lines.map(bad => bad.message()))
      crosscheck.Disagreement(e) => report_problems(e.messages)
      io.Error(e) => io.report(2, "signs: {e}")
    }
  }

  io.with_stdout(print => print(output)) catch e {
    return io.report(3, "signs: the output is incomplete: {e}")
  }

  0
}
