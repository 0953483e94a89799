// These tests run the real main on a simulated machine.
import shlex
import sim
import server/scenarios {
  CommandResult, check_all_or_nothing, check_concurrent, read_file, read_file_bytes, run_command,
  start_command, write_file,
}
import ./commands/dictionaries { directions, exchanged, long, samples, short }
import ./generated

// Runs a test's commands on a machine where the file `words` holds this dictionary.
pub fn with_dictionary(contents: [u8], scene: fn()) {
  scenarios.run(main, autostart: false, () => {
    write_file("words", contents)
    scene()
  })
}

test "expand shows both hands in each step" with scenarios {
  text = "BICICLETA | BR | > | ~ S.neutro>.frente\nMÃE | RJ | < | D.nariz.toque\n"
  stdout = """
    BICICLETA (BR, line 1), right-handed
    step  right hand        left hand
    1     S.neutro>.frente  S.neutro<.parado
    2     S.neutro>.parado  S.neutro<.frente

    MÃE (RJ, line 2), left-handed
    step  right hand  left hand
    1     -           D.nariz.toque

    """
  with_dictionary(text, () => {
    expect run_command("expand words") == CommandResult { stdout }
  })
}

test "expand says when an entry's direction is fixed" with scenarios {
  stdout = """
    DIREITA (BR, line 1), left-handed, fixed direction
    step  right hand       left hand
    1     B.peito<.parado  L.neutro.reto>

    """
  with_dictionary("DIREITA | BR | <! | L.neutro.reto> / B.peito<\n", () => {
    expect run_command("expand words") == CommandResult { stdout }
  })
}

test "a gap before a mark is a mistake" with scenarios {
  text = "ESQUERDA | BR | >! | L.neutro.reto<\nDIREITA | BR | > ! | L.neutro.reto>\n"
  stderr = "signs: line 2: expected < or > for the dominant hand, "
    + "or <! or >! for a fixed direction, but found \"> !\"\n"
  with_dictionary(text, () => {
    expect run_command("expand words") == CommandResult { exit_code: 1, stderr }
  })
}

test "swapping the samples twice restores them" with scenarios {
  with_dictionary(samples, () => {
    once = run_command("swap words").stdout
    expect once.contains("FAMÍLIA   | BR | < | = F.neutro<.arco>\n")
    write_file("swapped", once)
    expect run_command("swap swapped").stdout.bytes == samples
  })
}

test "a swap changes only the hand of a marked entry" with scenarios {
  text = """
    ESQUERDA | BR | >! | L.neutro.reto<  # always <
    CORAÇÃO|BR|<!|C.peito<.toque *2
    OI! | BR | > | O.neutro>.circulo<  # not >!

    """
  stdout = """
    ESQUERDA | BR | <! | L.neutro.reto<  # always <
    CORAÇÃO|BR|>!|C.peito<.toque *2
    OI! | BR | < | O.neutro<.circulo>  # not >!

    """
  with_dictionary(text, () => { expect run_command("swap words") == CommandResult { stdout } })
}

test "swap --in-place saves the swap, with its layout and line endings" with scenarios {
  text = "CASA|BR|>|= B.neutro>.toque *2  # a < b\r\n\nESQUERDA | BR | >! | L.neutro.reto<\n"
    + "MÃE | RS | < | A.bochecha<.baixo"
  swapped = "CASA|BR|<|= B.neutro<.toque *2  # a < b\r\n\nESQUERDA | BR | <! | L.neutro.reto<\n"
    + "MÃE | RS | > | A.bochecha>.baixo"
  with_dictionary(text, () => {
    expect run_command("swap words --in-place") == CommandResult {}
    expect read_file("words") == swapped
    expect run_command("swap words") == CommandResult { stdout: text }
    expect read_file("words") == swapped
  })
}

test "in place, any dictionary becomes what swap prints, and a second swap restores it" (
  entries: List<generated.Sample>,
  has_byte_order_mark: Bool,
  has_open_last_line: Bool,
) with scenarios {
  start = if has_byte_order_mark { "\u{feff}" } else { "" }
  end = if has_open_last_line { "# the end >" } else { "" }
  text = start + generated.dictionary_text(entries) + end
  with_dictionary(text, () => {
    printed = run_command("swap words").stdout
    expect run_command("swap words --in-place") == CommandResult {}
    expect read_file("words") == printed
    expect run_command("swap words --in-place") == CommandResult {}
    expect read_file("words") == text
  })
}

test "the samples' duplicates leave out the regional variants" with scenarios {
  stdout = """
    homonyms: SÁBADO (BR, line 6) and LARANJA (BR, line 7)
    duplicates: CASA (BR, line 4) and Casa (BR, line 25)
    duplicates: AJUDAR (BR, line 10) and AJUDAR (BR, line 26)

    """
  with_dictionary(samples, () => {
    expect run_command("duplicates words") == CommandResult { stdout }
  })
}

test "the samples' near matches are listed by feature" with scenarios {
  stdout = """
    contrasting pair, by handshape: BICICLETA (BR, line 8) and TRABALHAR (BR, line 9)
    contrasting pair, by handshape: FAMÍLIA (BR, line 11) and REUNIÃO (BR, line 12)
    contrasting pair, by place: APRENDER (BR, line 5) and SÁBADO (BR, line 6)
    contrasting pair, by place: APRENDER (BR, line 5) and LARANJA (BR, line 7)
    contrasting pair, by movement: DESCULPA (BR, line 14) and TRISTE (SP, line 15)
    variants of one word, by movement: VERDE (SP, line 18) and VERDE (RJ, line 19)
    variants of one word, by movement: VERDE (RJ, line 19) and VERDE (PR, line 20)
    contrasting pair, by movement: ESQUERDA (BR, line 29) and DIREITA (BR, line 30)

    """
  with_dictionary(samples, () => {
    expect run_command("pairs words") == CommandResult { stdout }
  })
}

test "ESQUERDA and a left-handed DIREITA are a contrasting pair once they're marked"
    with scenarios {
  stdout = "contrasting pair, by movement: ESQUERDA (BR, line 1) and DIREITA (BR, line 2)\n"
  with_dictionary(directions, () => {
    expect run_command("pairs words") == CommandResult { stdout }
  })
}

test "a marked entry can have the same sign as an unmarked one" with scenarios {
  unmarked = "Direita | BR | > | L.neutro.reto>\nPASSAR | BR | < | L.neutro.reto>\n"
  stdout = """
    duplicates: DIREITA (BR, line 2) and Direita (BR, line 3)
    homonyms: ESQUERDA (BR, line 1) and PASSAR (BR, line 4)

    """
  with_dictionary(directions + unmarked, () => {
    expect run_command("duplicates words") == CommandResult { stdout }
  })
}

test "a marked sign doesn't contrast with itself made by the other hands" with scenarios {
  stdout = """
    contrasting pair, by place: ABRIR (BR, line 1) and PORTA (BR, line 3)
    contrasting pair, by place: LIVRO (BR, line 2) and PORTA (BR, line 3)
    contrasting pair, by place: FRIO (BR, line 6) and ESCURO (BR, line 7)
    variants of one word, by place: ONDA (SP, line 8) and ONDA (SP, line 9)

    """
  with_dictionary(exchanged, () => {
    expect run_command("pairs words") == CommandResult { stdout }
    expect run_command("duplicates words") == CommandResult {}
  })
}

test "joining two files that have byte-order marks hides no duplicate" with scenarios {
  notebook = "\u{feff}CASA | BR | > | = B.peito.toque\n"
  stdout = "duplicates: CASA (BR, line 1) and \u{feff}CASA (BR, line 2)\n"
  with_dictionary(notebook + notebook, () => {
    expect run_command("duplicates words") == CommandResult { stdout }
  })
}

test "a phone's apostrophe or hyphen hides no duplicate" with scenarios {
  text = """
    CAIXA-D'ÁGUA | BR | > | C.neutro.baixo
    Caixa\u{2013}d’água | BR | > | C.neutro.baixo
    GUARDA-CHUVA | SP | > | S.testa.cima
    GUARDA CHUVA | SP | > | S.testa.cima
    GUARDA\u{2011}CHUVA | RJ | > | S.testa.cima

    """
  stdout = """
    duplicates: CAIXA-D'ÁGUA (BR, line 1) and Caixa\u{2013}d’água (BR, line 2)
    homonyms: GUARDA-CHUVA (SP, line 3) and GUARDA CHUVA (SP, line 4)

    """
  with_dictionary(text, () => {
    expect run_command("duplicates words") == CommandResult { stdout }
    expect run_command("write words --shorthand") == CommandResult { stdout: text }
  })
}

test "nor does it make a word contrast with itself" with scenarios {
  text = """
    COPO-D'ÁGUA | SP | > | C.boca.cima
    COPO-D´ÁGUA | BR | > | C.boca.tras
    COPO-DÁGUA | RJ | > | C.boca.cima

    """
  stdout = """
    variants of one word, by movement: COPO-D'ÁGUA (SP, line 1) and COPO-D´ÁGUA (BR, line 2)
    contrasting pair, by movement: COPO-D´ÁGUA (BR, line 2) and COPO-DÁGUA (RJ, line 3)

    """
  with_dictionary(text, () => {
    expect run_command("pairs words") == CommandResult { stdout }
  })
}

test "the old reader agrees about the samples" with scenarios {
  with_dictionary(samples, () => {
    expect run_command("check words")
      == CommandResult { stdout: "Both readers agree on 21 entries.\n" }
  })
}

test "write only changes the file when it's asked to" with scenarios {
  with_dictionary(short, () => {
    expect run_command("write words") == CommandResult { stdout: long }
    expect read_file("words") == short
    expect run_command("write words --in-place") == CommandResult {}
    expect read_file("words") == long
    expect run_command("write words --shorthand") == CommandResult { stdout: short }
    expect read_file("words") == long
    expect run_command("write words --in-place --shorthand") == CommandResult {}
    expect read_file("words") == short
  })
}

test "write keeps a mark, with or without shorthand" with scenarios {
  text = """
    DIREITA|BR|<!|L.neutro.reto> & - ; L.neutro.reto>  # kept
    CASA|BR|>|B.neutro.toque & B.neutro.toque

    """
  abbreviated = "DIREITA | BR | <! | L.neutro.reto> *2  # kept\nCASA | BR | > | = B.neutro.toque\n"
  spelled_out = """
    DIREITA | BR | <! | L.neutro.reto> & - ; L.neutro.reto> & -  # kept
    CASA | BR | > | B.neutro.toque & B.neutro.toque

    """
  with_dictionary(text, () => {
    expect run_command("write words --shorthand") == CommandResult { stdout: abbreviated }
    expect run_command("write words") == CommandResult { stdout: spelled_out }
  })
}

test "a disagreement is reported, and nothing is printed or written" with scenarios {
  stderr = """
    signs: line 1: the new reader finds CASA | BR | > | right B.peito.toque, left B.peito.toque
    signs: line 1: the old reader finds CASA | BR | > | right B.peito.toque, left -

    """
  with_dictionary(short, () => {
    command =
      each("check", "write", "write --in-place", "write --in-place --shorthand", "swap --in-place")
    Legacy.read.answer_next(Legacy.read("CASA | BR | > | B.peito.toque"))
    expect run_command("{command} words") == CommandResult { exit_code: 1, stderr }
    expect read_file("words") == short
  })
}

test "so is an entry that the old writer changes" with scenarios {
  stderr = "signs: the old writer changed an entry, so nothing was written\n"
  with_dictionary(short, () => {
    command = each("write", "write --in-place", "write --in-place --shorthand")
    Legacy.write.answer_next(["CASA | BR | > | B.peito.toque"])
    expect run_command("{command} words") == CommandResult { exit_code: 1, stderr }
    expect read_file("words") == short
  })
}

test "whatever fails, the file is the old one or the new one" with scenarios {
  with_dictionary(short, () => check_all_or_nothing("write words --in-place", reads: [
    "swap words",
  ]))
}

test "and so it is for a swap" with scenarios {
  with_dictionary(short, () => check_all_or_nothing("swap words --in-place", reads: ["swap words"]))
}

test "two commands at once act as if one ran after the other" with scenarios {
  first = each("write words --in-place", "swap words --in-place")
  other = each(
    "write words --in-place",
    "write words --in-place --shorthand",
    "swap words",
    "swap words --in-place",
  )
  with_dictionary("A|BR|>|=B.peito.toque", () => {
    check_concurrent(first, other, reads: ["swap words"], busy: ["changed"])
  })
}

test "a write or a swap gives way to an editor that saves before its last look at the file"
    with scenarios {
  command = each("write", "swap")
  saved = "# saved by an editor\n"
  with_dictionary(short, () => {
    var outcomes = List<(Int, Bool)>()
    for operation in 1..=40 {
      write_file("words", short)
      (write, save) = sim.pause_at_file_operation(
        operation,
        1m,
        () => run_command("{command} words --in-place"),
        _ => write_file("words", saved),
      )

      if save is not none {
        outcomes.push((Int(write.exit_code), read_file("words") == saved))
      }
    }

    // The editor saves before the read, before the last look, between that and the rename, or
    // after. An editor takes no lock, so nothing can rule out the third.
    outcomes.dedup()
    expect outcomes == [(0, true), (2, true), (0, false), (0, true)]
  })
}

test "a dictionary with mistakes gets a message for each, and no output" with scenarios {
  text = "A | BR | > | B.boca.abre\nB | XX | > | B.boca.abre\nC | BR | > | B.ombro.abre\n"
  stderr = """
    signs: line 2: expected BR or a state's two capital letters, but found "XX"
    signs: line 3: expected < or > after the code, but found "ombro"

    """
  with_dictionary(text, () => {
    command = each(
      "expand",
      "swap",
      "swap --in-place",
      "duplicates",
      "pairs",
      "lesson",
      "lesson --each",
      "check",
      "write",
      "write --in-place",
    )
    expect run_command("{command} words") == CommandResult { exit_code: 1, stderr }
    expect read_file("words") == text
  })
}

test "a message shows a pasted or joined-in character that can't be seen" with scenarios {
  text = "A | BR\u{200b} | > | B.boca.abre\n\u{feff}# a second notebook\nA|BR|>|B.boca.trás\u{a0}"
  stderr = """
    signs: line 1: expected BR or a state's two capital letters, but found "BR[U+200B]"
    signs: line 2: expected WORD | REGION | HAND | STEPS, but found "[U+FEFF]"
    signs: line 3: expected a movement, but found "trás[U+00A0]"

    """
  with_dictionary(text, () => {
    expect run_command("expand words") == CommandResult { exit_code: 1, stderr }
  })
}

test "wherever such a character spoils a line, its message names it" with scenarios {
  line = each("?", "A|B?R|>|B.boca.abre", "A|BR|>?|B.boca.abre", "A|BR|>|B.boca.abre *?2", "<?|||")
  unseen = generated.characters(["Default_Ignorable_Code_Point", "White_Space", "Cc"])
    .filter(c => c is not ' ' | '\t' | '\r' | '\n')
  with_dictionary(unseen.map(c => line.replace("?", "{c}")).join("\n"), () => {
    messages = run_command("expand words").stderr
    expect messages.lines().size == unseen.size
    for at, message in messages.lines() {
      expect message.is_ascii()
      expect message.lower_ascii().contains("[u+{Int(unseen[at]).hex(4)}]")
    }
  })
}

test "a file that can't be read exits with 2" with scenarios {
  with_dictionary([0xe3], () => {
    command = each("expand", "lesson", "lesson --each", "write --in-place", "swap --in-place")
    expect run_command("{command} x")
      == CommandResult { exit_code: 2, stderr: "signs: \"x\": no such file or folder\n" }
    expect run_command("{command} words").exit_code == 2
  })
}

const every_command: List<Text> = [
  "expand", "swap", "duplicates", "pairs", "lesson", "lesson --each", "check", "write",
  "write --shorthand", "write --in-place", "swap --in-place",
]

test "so does one with Latin-1 pasted in, and each such line is named" with scenarios {
  contents = concat([
    "A | XX | > | B.boca.abre\nM",
    [0xc3],
    "E | RJ | > | D.nariz.toque\n# s",
    [0xe1],
    "bado\n",
  ])
  stderr = "signs: line 2: it isn't UTF-8 text\nsigns: line 3: it isn't UTF-8 text\n"
  with_dictionary(contents, () => {
    expect run_command("{each(every_command)} words") == CommandResult { exit_code: 2, stderr }
    expect read_file_bytes("words") == contents
  })
}

// No piece begins with a continuation byte, so none can complete the one before it.
table Piece       | bytes: [u8]                    | is_text: Bool {
  line_feed       | "\n"                           | true
  windows_ending  | "\r\n"                         | true
  other_breaks    | "\r\u{85}\u{2028}"             | true
  comment         | "#"                            | true
  entry           | "MÃE | BR | > | D.nariz.toque" | true
  byte_order_mark | "\u{feff}"                     | true
  replacement     | "\u{fffd}"                     | true
  private_use     | "\u{10fee1}"                   | true
  latin_1         | [0xc3]                         | false
  cut_short       | [0xe2, 0x80]                   | false
  stray_end       | ['A', 0x80]                    | false
  overlong        | [0xc0, 0x8a]                   | false
  surrogate       | [0xed, 0xa0, 0x80]             | false
  past_unicode    | [0xf4, 0x90, 0x80, 0x80]       | false
  utf_16_mark     | [0xff, 0xfe]                   | false
}

test "every command names just the lines that aren't UTF-8, once each and in order" (
  pieces: List<Piece>,
) with scenarios {
  var contents = List<u8>(), line = 1, bad_lines = List<Int>()
  for piece in pieces {
    contents.extend(piece.bytes)
    if not piece.is_text { bad_lines.push_unique(line) }
    if piece is :line_feed | :windows_ending { line += 1 }
  }

  stderr = bad_lines.map(bad => "signs: line {bad}: it isn't UTF-8 text\n").join("")
  with_dictionary(contents, () => {
    for command in every_command {
      outcome = run_command("{command} words")
      if bad_lines.is_empty() {
        expect outcome.exit_code != 2 and not outcome.stderr.contains("UTF-8")
      } else {
        expect outcome == CommandResult { exit_code: 2, stderr }
        expect read_file_bytes("words") == contents
      }
    }
  })
}

test "named words are printed as typed, or else just those that aren't UTF-8 are refused" (
  words: List<List<Piece>>,
) with scenarios {
  var arguments = List<Text>(), stdout = "no pairs\n", stderr = ""
  for index, pieces in words {
    typed = concat(["word{index}:", pieces.flat_map(piece => copy piece.bytes)])
    arguments.push(system.decode_file_name(typed))  // The host escapes each argument like this.
    stdout.add("no sign in BR: {typed.utf8_lossy()}\n")
    if pieces.any(piece => not piece.is_text) {
      stderr.add("signs: named word {index + 1}: it isn't UTF-8 text\n")
    }
  }

  with_dictionary(short, () => {
    outcome = run_command("lesson words {shlex.join(arguments)}")
    if stderr.is_empty() {
      expect outcome == CommandResult { stdout }
    } else {
      expect outcome == CommandResult { exit_code: 2, stderr }

      // A wrong command line is refused before the file is looked at.
      expect run_command("lesson --each missing {shlex.join(arguments)}") == outcome
    }
  })
}

test "a wrong command line exits with 2" with scenarios {
  with_dictionary(short, () => {
    refused = run_command(
      each("", "write", "merge words", "pairs words --in-place", "swap words --shorthand")
    )
    expect (refused.exit_code, refused.stdout) == (2, "")
    expect read_file("words") == short
  })
}

test "a reader that goes away ends the tool with 141" with scenarios {
  with_dictionary(samples, () => {
    process = start_command("expand words")
    process.close_output()
    expect process.wait_for_exit(1m) == 141
  })
}
