// These tests run the real main on a simulated machine.
import shlex
import server/scenarios {
  CommandResult, read_file, read_file_bytes, run_command, start_command, write_file,
}
import ./commands/dictionaries { samples, short }
import ./generated

// Runs a test's commands on a machine where the file `words` holds this dictionary.
pub fn with_dictionary(contents: [u8], scene: fn()) {
  scenarios.run(main, autostart: false, () => {
    write_file("words", contents)
    scene()
  })
}

test "a gap before a mark is a mistake" with scenarios {
  text = "ESQUERDA | BR | >! | L.neutro.reto<\nDIREITA | BR | > ! | L.neutro.reto>\n"
  stderr = "signs: line 2: expected < or > for the dominant hand, "
    + "or <! or >! for a fixed direction, but found \"> !\"\n"
  with_dictionary(text, () => {
    expect run_command("expand words") == CommandResult { exit_code: 1, stderr }
  })
}

test "a dictionary with mistakes gets a message for each, and no output" with scenarios {
  text = "A | BR | > | B.boca.abre\nB | XX | > | B.boca.abre\nC | BR | > | B.ombro.abre\n"
  stderr = """
    signs: line 2: expected BR or a state's two capital letters, but found "XX"
    signs: line 3: expected < or > after the code, but found "ombro"

    """
  with_dictionary(text, () => {
    command = each(
      "expand",
      "swap",
      "swap --in-place",
      "duplicates",
      "pairs",
      "lesson",
      "lesson --each",
      "check",
      "write",
      "write --in-place",
    )
    expect run_command("{command} words") == CommandResult { exit_code: 1, stderr }
    expect read_file("words") == text
  })
}

test "a message shows a pasted or joined-in character that can't be seen" with scenarios {
  text = "A | BR\u{200b} | > | B.boca.abre\n\u{feff}# a second notebook\nA|BR|>|B.boca.trás\u{a0}"
  stderr = """
    signs: line 1: expected BR or a state's two capital letters, but found "BR[U+200B]"
    signs: line 2: expected WORD | REGION | HAND | STEPS, but found "[U+FEFF]"
    signs: line 3: expected a movement, but found "trás[U+00A0]"

    """
  with_dictionary(text, () => {
    expect run_command("expand words") == CommandResult { exit_code: 1, stderr }
  })
}

test "wherever such a character spoils a line, its message names it" with scenarios {
  line = each("?", "A|B?R|>|B.boca.abre", "A|BR|>?|B.boca.abre", "A|BR|>|B.boca.abre *?2", "<?|||")
  unseen = generated.characters(["Default_Ignorable_Code_Point", "White_Space", "Cc"])
    .filter(c => c is not ' ' | '\t' | '\r' | '\n')
  with_dictionary(unseen.map(c => line.replace("?", "{c}")).join("\n"), () => {
    messages = run_command("expand words").stderr
    expect messages.lines().size == unseen.size
    for at, message in messages.lines() {
      expect message.is_ascii()
      expect message.lower_ascii().contains("[u+{Int(unseen[at]).hex(4)}]")
    }
  })
}

test "a file that can't be read exits with 2" with scenarios {
  with_dictionary([0xe3], () => {
    command = each("expand", "lesson", "lesson --each", "write --in-place", "swap --in-place")
    expect run_command("{command} x")
      == CommandResult { exit_code: 2, stderr: "signs: \"x\": no such file or folder\n" }
    expect run_command("{command} words").exit_code == 2
  })
}

const every_command: List<Text> = [
  "expand", "swap", "duplicates", "pairs", "lesson", "lesson --each", "check", "write",
  "write --shorthand", "write --in-place", "swap --in-place",
]

test "so does one with Latin-1 pasted in, and each such line is named" with scenarios {
  contents = concat([
    "A | XX | > | B.boca.abre\nM",
    [0xc3],
    "E | RJ | > | D.nariz.toque\n# s",
    [0xe1],
    "bado\n",
  ])
  stderr = "signs: line 2: it isn't UTF-8 text\nsigns: line 3: it isn't UTF-8 text\n"
  with_dictionary(contents, () => {
    expect run_command("{each(every_command)} words") == CommandResult { exit_code: 2, stderr }
    expect read_file_bytes("words") == contents
  })
}

// No piece begins with a continuation byte, so none can complete the one before it.
table Piece       | bytes: [u8]                    | is_text: Bool {
  line_feed       | "\n"                           | true
  windows_ending  | "\r\n"                         | true
  other_breaks    | "\r\u{85}\u{2028}"             | true
  comment         | "#"                            | true
  entry           | "MÃE | BR | > | D.nariz.toque" | true
  byte_order_mark | "\u{feff}"                     | true
  replacement     | "\u{fffd}"                     | true
  private_use     | "\u{10fee1}"                   | true
  latin_1         | [0xc3]                         | false
  cut_short       | [0xe2, 0x80]                   | false
  stray_end       | ['A', 0x80]                    | false
  overlong        | [0xc0, 0x8a]                   | false
  surrogate       | [0xed, 0xa0, 0x80]             | false
  past_unicode    | [0xf4, 0x90, 0x80, 0x80]       | false
  utf_16_mark     | [0xff, 0xfe]                   | false
}

test "every command names just the lines that aren't UTF-8, once each and in order" (
  pieces: List<Piece>,
) with scenarios {
  var contents = List<u8>(), line = 1, bad_lines = List<Int>()
  for piece in pieces {
    contents.extend(piece.bytes)
    if not piece.is_text { bad_lines.push_unique(line) }
    if piece is :line_feed | :windows_ending { line += 1 }
  }

  stderr = bad_lines.map(bad => "signs: line {bad}: it isn't UTF-8 text\n").join("")
  with_dictionary(contents, () => {
    for command in every_command {
      outcome = run_command("{command} words")
      if bad_lines.is_empty() {
        expect outcome.exit_code != 2 and not outcome.stderr.contains("UTF-8")
      } else {
        expect outcome == CommandResult { exit_code: 2, stderr }
        expect read_file_bytes("words") == contents
      }
    }
  })
}

test "named words are printed as typed, or else just those that aren't UTF-8 are refused" (
  words: List<List<Piece>>,
) with scenarios {
  var arguments = List<Text>(), stdout = "no pairs\n", stderr = ""
  for index, pieces in words {
    typed = concat(["word{index}:", pieces.flat_map(piece => copy piece.bytes)])
    arguments.push(system.decode_file_name(typed))  // The host escapes each argument like this.
    stdout.add("no sign in BR: {typed.utf8_lossy()}\n")
    if pieces.any(piece => not piece.is_text) {
      stderr.add("signs: named word {index + 1}: it isn't UTF-8 text\n")
    }
  }

  with_dictionary(short, () => {
    outcome = run_command("lesson words {shlex.join(arguments)}")
    if stderr.is_empty() {
      expect outcome == CommandResult { stdout }
    } else {
      expect outcome == CommandResult { exit_code: 2, stderr }

      // A wrong command line is refused before the file is looked at.
      expect run_command("lesson --each missing {shlex.join(arguments)}") == outcome
    }
  })
}

test "a wrong command line exits with 2" with scenarios {
  with_dictionary(short, () => {
    refused = run_command(
      each("", "write", "merge words", "pairs words --in-place", "swap words --shorthand")
    )
    expect (refused.exit_code, refused.stdout) == (2, "")
    expect read_file("words") == short
  })
}

test "a reader that goes away ends the tool with 141" with scenarios {
  with_dictionary(samples, () => {
    process = start_command("expand words")
    process.close_output()
    expect process.wait_for_exit(1m) == 141
  })
}
