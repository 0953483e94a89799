// Files and named words that aren't UTF-8.
import shlex
import system
import server/scenarios { CommandResult, read_file_bytes, run_command }
import ../main { every_command, with_dictionary }
import ./dictionaries { short }

// No piece begins with a continuation byte, so none can complete the one before it.
table Piece       | bytes: [u8]                    | is_text: Bool {
  line_feed       | "\n"                           | true
  windows_ending  | "\r\n"                         | true
  other_breaks    | "\r\u{85}\u{2028}"             | true
  comment         | "#"                            | true
  entry           | "MÃE | BR | > | D.nariz.toque" | true
  byte_order_mark | "\u{feff}"                     | true
  replacement     | "\u{fffd}"                     | true
  private_use     | "\u{10fee1}"                   | true
  latin_1         | [0xc3]                         | false
  cut_short       | [0xe2, 0x80]                   | false
  stray_end       | ['A', 0x80]                    | false
  overlong        | [0xc0, 0x8a]                   | false
  surrogate       | [0xed, 0xa0, 0x80]             | false
  past_unicode    | [0xf4, 0x90, 0x80, 0x80]       | false
  utf_16_mark     | [0xff, 0xfe]                   | false
}

test "a file with Latin-1 pasted in exits with 2, and each such line is named" with scenarios {
  contents = concat([
    "A | XX | > | B.boca.abre\nM",
    [0xc3],
    "E | RJ | > | D.nariz.toque\n# s",
    [0xe1],
    "bado\n",
  ])
  stderr = "signs: line 2: it isn't UTF-8 text\nsigns: line 3: it isn't UTF-8 text\n"
  with_dictionary(contents, () => {
    expect run_command("{each(every_command)} words") == CommandResult { exit_code: 2, stderr }
    expect read_file_bytes("words") == contents
  })
}

test "every command names just the lines that aren't UTF-8, once each and in order" (
  pieces: List<Piece>,
) with scenarios {
  var contents = List<u8>(), line = 1, bad_lines = List<Int>()
  for piece in pieces {
    contents.extend(piece.bytes)
    if not piece.is_text { bad_lines.push_unique(line) }
    if piece is :line_feed | :windows_ending { line += 1 }
  }

  stderr = bad_lines.map(bad => "signs: line {bad}: it isn't UTF-8 text\n").join("")
  with_dictionary(contents, () => {
    for command in every_command {
      outcome = run_command("{command} words")
      if bad_lines.is_empty() {
        expect outcome.exit_code != 2 and not outcome.stderr.contains("UTF-8")
      } else {
        expect outcome == CommandResult { exit_code: 2, stderr }
        expect read_file_bytes("words") == contents
      }
    }
  })
}

test "named words are printed as typed, or else just those that aren't UTF-8 are refused" (
  words: List<List<Piece>>,
) with scenarios {
  var arguments = List<Text>(), stdout = "no pairs\n", stderr = ""
  for index, pieces in words {
    typed = concat(["word{index}:", pieces.flat_map(piece => copy piece.bytes)])
    arguments.push(system.decode_file_name(typed))  // The host escapes each argument like this.
    stdout.add("no sign in BR: {typed.utf8_lossy()}\n")
    if pieces.any(piece => not piece.is_text) {
      stderr.add("signs: named word {index + 1}: it isn't UTF-8 text\n")
    }
  }

  with_dictionary(short, () => {
    outcome = run_command("lesson words {shlex.join(arguments)}")
    if stderr.is_empty() {
      expect outcome == CommandResult { stdout }
    } else {
      expect outcome == CommandResult { exit_code: 2, stderr }

      // A wrong command line is refused before the file is looked at.
      expect run_command("lesson --each missing {shlex.join(arguments)}") == outcome
    }
  })
}
