// What `swap` prints, and what it saves.
import server/scenarios { CommandResult, read_file, run_command, write_file }
import ../generated
import ../legacy { Legacy }
import ../main { with_dictionary }
import ./dictionaries { samples }

test "swapping the samples twice restores them" with scenarios {
  with_dictionary(samples, () => {
    once = run_command("swap words").stdout
    expect once.contains("FAMÍLIA   | BR | < | = F.neutro<.arco>\n")
    write_file("swapped", once)
    expect run_command("swap swapped").stdout.bytes == samples
  })
}

test "a swap changes only the hand of a marked entry" with scenarios {
  text = """
    ESQUERDA | BR | >! | L.neutro.reto<  # always <
    CORAÇÃO|BR|<!|C.peito<.toque *2
    OI! | BR | > | O.neutro>.circulo<  # not >!

    """
  stdout = """
    ESQUERDA | BR | <! | L.neutro.reto<  # always <
    CORAÇÃO|BR|>!|C.peito<.toque *2
    OI! | BR | < | O.neutro<.circulo>  # not >!

    """
  with_dictionary(text, () => { expect run_command("swap words") == CommandResult { stdout } })
}

test "swap --in-place saves the swap, with its layout and line endings" with scenarios {
  text = "CASA|BR|>|= B.neutro>.toque *2  # a < b\r\n\nESQUERDA | BR | >! | L.neutro.reto<\n"
    + "MÃE | RS | < | A.bochecha<.baixo"
  swapped = "CASA|BR|<|= B.neutro<.toque *2  # a < b\r\n\nESQUERDA | BR | <! | L.neutro.reto<\n"
    + "MÃE | RS | > | A.bochecha>.baixo"
  with_dictionary(text, () => {
    expect run_command("swap words --in-place") == CommandResult {}
    expect read_file("words") == swapped
    expect run_command("swap words") == CommandResult { stdout: text }
    expect read_file("words") == swapped
  })
}

test "in place, any dictionary becomes what swap prints, and a second swap restores it" (
  entries: List<generated.Sample>,
  has_byte_order_mark: Bool,
  has_open_last_line: Bool,
) with scenarios {
  start = if has_byte_order_mark { "\u{feff}" } else { "" }
  end = if has_open_last_line { "# the end >" } else { "" }
  text = start + generated.dictionary_text(entries) + end
  with_dictionary(text, () => {
    printed = run_command("swap words").stdout
    expect run_command("swap words --in-place") == CommandResult {}
    expect read_file("words") == printed
    expect run_command("swap words --in-place") == CommandResult {}
    expect read_file("words") == text
  })
}

test "a swap that only prints doesn't ask the old reader" with scenarios {
  with_dictionary(samples, () => {
    expect run_command("swap words").exit_code == 0
    expect Legacy.read never called
  })
}
