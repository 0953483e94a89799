// signs COMMAND FILE
must only panic explicitly

import cli
import file_changes
import io
import system
import ./compare { Feature }
import ./crosscheck
import ./dictionary
import ./encoding
import ./entries { Entry, Region }
import ./handout
import ./legacy { Legacy }
import ./report
import ./requests { Focus, Request }
import ./rewrite
import ./swap

// The only change to any file is to replace a dictionary with the swap, or the checked rewrite, of
// what it held.
claim never uses files except [files.read, file_changes.Snapshot.replace_if_unchanged]

claim before file_changes.Snapshot.replace_if_unchanged(seen, _, saved, _) {
  any crosscheck.read(text) returned _ {
    was_holding(seen, text)
      and (saved == swap.dictionary_text(text).bytes
        or any rewrite.dictionary_text(given, _) returned rewritten {
          given == text and saved == rewritten.bytes
        })
  }
}

spec fn was_holding(seen: file_changes.Snapshot, text: Str) -> Bool {
  seen.bytes is some(had) and had == text.bytes
}

// Reads a dictionary of Brazilian Sign Language in its private notation.
data Options { command: Command }

type Command =
  | expand(file: cli.File)  // show each entry's steps for both hands
  | swap(file: cli.File, Swap)  // swap each dominant hand, and print it or save it --in-place
  | duplicates(file: cli.File)  // list the entries that have the same sign
  | pairs(file: cli.File)  // list the entries that differ in just one feature
  | lesson(file: cli.File, word: List<Text>, Lesson)  // pick contrasting pairs for a class
  | check(file: cli.File)  // compare the expansions with the old Python reader's
  | write(file: cli.File, Write)  // print the dictionary with its expansions, by the old writer

data Swap {
  in_place: Bool,  // replace the file, and print nothing
}

data Lesson {
  region: Region = :br,                // the class's region
  by: Feature?,                        // only pairs that differ in this feature
  each: Bool,                          // a part for each feature, with up to N pairs in each
  count: Count = Count { pairs: 10 },  // how many pairs to pick
} where not each or by is none, "--each can't be used with --by"

fn Lesson.request(self, words: [Text]) -> Request {
  focus: Focus = if @by is some(feature) { :only(feature) } else if @each { :each } else { :mixed }
  Request { words, region: @region, focus, count: @count.pairs }
}

// A whole number of at least 1, however long.
data Count { pairs: Int }

Count is Shown {
  fn text(self) -> Text { "{@pairs}" }
}

Count is FromText {
  misfit = "must be a whole number of at least 1"

  fn read(text: Str) -> Count? {
    digits = text.trim_prefix("+")
    if not digits.bytes.all(byte => byte.is_digit()) { return none }
    if digits.bytes.all(byte => byte == '0') { return none }

    // No dictionary has as many pairs as the largest Int, so any larger number means the same.
    Count { pairs: digits.to_int() else Int.max_value() }
  }
}

data Write {
  in_place: Bool,   // replace the file, and print nothing
  shorthand: Bool,  // abbreviate the steps again, in the old writer's standard way
}

Options is cli.Cli { command as "COMMAND" }
Swap is cli.Cli

Lesson is cli.Cli {
  region as "--region REGION", by as "--by FEATURE", count as "--count N"
}

Write is cli.Cli

fn read_text(path: Path) -> Text {
  claim if succeeds {
    any io.read(source, _) returned contents { source == path and result.bytes == contents }
  }

  encoding.decode(io.read(path))
}

fn read_entries(file: cli.File) -> List<Entry> { dictionary.read(read_text(file.path())) }

// Nothing is saved over a dictionary that the old reader understands differently. A rewrite always
// asks it, and a swap does if it's to be saved.
fn swapped_text(text: Str, in_place: Bool) -> Text {
  claim if succeeds and in_place { crosscheck.read(text) returned _ }
  claim if succeeds { result == swap.dictionary_text(text) }

  if in_place { _ = crosscheck.read(text) }
  swap.dictionary_text(text)
}

// Makes a new text from the file's, and either returns it for printing or saves it in its place.
// Saving fails if someone else has saved the file meanwhile, so as not to lose their work.
fn print_or_save<E>(path: Path, in_place: Bool, revise: fn(Str) -> Text fails E) -> Text {
  claim before file_changes.Snapshot.replace_if_unchanged(seen, target, _, _) {
    in_place and target == path and file_changes.snapshot(path) returned seen
  }

  claim if succeeds and in_place { file_changes.Snapshot.replace_if_unchanged returned _ }

  if not in_place { return revise(read_text(path)) }
  seen = file_changes.snapshot(path)
  contents = seen.bytes else fail io.error(path, :missing)
  seen.replace_if_unchanged(path, revise(encoding.decode(contents)))
  ""
}

spec fn is_in_place(command: Command) -> Bool {
  command is :swap(_, Swap { in_place: true }) | :write(_, Write { in_place: true, .. })
}

fn run(command: Command) -> Text {
  claim if not is_in_place(command) { file_changes.Snapshot.replace_if_unchanged never called }

  // `--in-place` replaces the named file with what its own command makes of that file's text.
  claim before file_changes.Snapshot.replace_if_unchanged(seen, path, saved, _) {
    match command {
      :swap(file, _) => path == file.path() and any crosscheck.read(text) returned _ {
        was_holding(seen, text) and saved == swap.dictionary_text(text).bytes
      }
      :write(file, write) => path == file.path()
        and any rewrite.dictionary_text(text, shorthand) returned rewritten {
          was_holding(seen, text) and shorthand == write.shorthand and saved == rewritten.bytes
        }
      else => false
    }
  }

  claim if succeeds and is_in_place(command) {
    file_changes.Snapshot.replace_if_unchanged returned _ and result == ""
  }

  // `check` only succeeds if the old reader was given the whole file, and found the same entries.
  claim if succeeds and command is :check(file) {
    any read_text(path) returned text {
      path == file.path()
        and Legacy.read(text) returned crosscheck.in_old_form(dictionary.read(text))
    }
  }

  // `swap` and `write` print nothing but the swap, or the checked rewrite, of the file's text.
  claim if succeeds and command is :swap(file, Swap { in_place: false }) {
    any read_text(path) returned text {
      path == file.path() and result == swap.dictionary_text(text)
    }
  }

  claim if succeeds and command is :write(file, Write { in_place: false, shorthand }) {
    any read_text(path) returned text {
      path == file.path() and rewrite.dictionary_text(text, shorthand) returned result
    }
  }

  // `duplicates`, `pairs` and `lesson` search all of the file's entries.
  claim if succeeds and command is :duplicates(file) {
    any read_text(path) returned text {
      path == file.path() and result == report.duplicates(dictionary.read(text))
    }
  }

  claim if succeeds and command is :pairs(file) {
    any read_text(path) returned text {
      path == file.path() and result == report.near_matches(dictionary.read(text))
    }
  }

  claim if succeeds and command is :lesson(file, words, lesson) {
    any read_text(path) returned text {
      path == file.path()
        and result
          == handout.lesson(dictionary.read(text), lesson.request(encoding.decode_words(words)))
    }
  }

  match command {
    :expand(file) => report.expansions(read_entries(file))
    :swap(file, Swap { in_place }) =>
      print_or_save(file.path(), in_place, text => swapped_text(text, in_place))
    :duplicates(file) => report.duplicates(read_entries(file))
    :pairs(file) => report.near_matches(read_entries(file))
    :lesson(file, words, lesson) => {
      request = lesson.request(encoding.decode_words(words))
      handout.lesson(read_entries(file), request)
    }
    :check(file) => report.agreement(crosscheck.read(read_text(file.path())))
    :write(file, Write { in_place, shorthand }) =>
      print_or_save(file.path(), in_place, text => rewrite.dictionary_text(text, shorthand))
  }
}

// Prints each message as one line on standard error.
fn report_problems(exit_code: u8, messages: [Text]) -> u8 {
  claim result == exit_code and io.report.calls.size == messages.size

  for message in messages {
    _ = io.report(exit_code, "signs: {system.unquoted_line(report.with_unseen_named(message))}")
  }

  exit_code
}

fn main() -> u8 {
  // A command that fails never looks as if it had worked.
  claim if run failed _ { result != 0 and io.with_stdout never called }
  claim after run(_) failed _ { io.report called }

  // A command that works prints just its output, or else says that some was lost.
  claim every run(_) returned output { result == 3 or (result == 0 and io.printed() == output) }

  // Nothing catches a disagreement or a bad rewrite and carries on, and the user is always told.
  claim if crosscheck.read failed _ or rewrite.dictionary_text failed _ {
    result == 1
      and io.with_stdout never called
      and file_changes.Snapshot.replace_if_unchanged never called
  }

  // Nor does anything carry on with a file or a named word that isn't UTF-8.
  claim if encoding.decode failed _ or encoding.decode_words failed _ {
    result == 2
      and io.with_stdout never called
      and file_changes.Snapshot.replace_if_unchanged never called
  }

  options = cli.read<Options>("signs") catch e { return cli.report(e) }
  output = run(options.command) catch failure {
    return match failure {
      dictionary.Unreadable(e) => report_problems(1, e.bad_lines.map(bad => bad.message()))
      crosscheck.Disagreement(e) => report_problems(1, e.messages)
      rewrite.Miswritten(_) =>
        io.report(1, "signs: the old writer changed an entry, so nothing was written")
      encoding.NotUtf8(e) => report_problems(2, e.messages())
      encoding.WordsNotUtf8(e) => report_problems(2, e.messages())
      io.Error(e) => io.report(2, "signs: {e}")
    }
  }

  io.with_stdout(print => print(output)) catch e {
    return io.report(3, "signs: the output is incomplete: {e}")
  }

  0
}
