// The commands that call the old reader and writer.
import server/scenarios { CommandResult, read_file, run_command }
import ../legacy { Legacy }
import ../main { with_dictionary }
import ./dictionaries { long, samples, short }

test "the old reader agrees about the samples" with scenarios {
  with_dictionary(samples, () => {
    expect run_command("check words")
      == CommandResult { stdout: "Both readers agree on 21 entries.\n" }
  })
}

test "write only changes the file when it's asked to" with scenarios {
  with_dictionary(short, () => {
    expect run_command("write words") == CommandResult { stdout: long }
    expect read_file("words") == short
    expect run_command("write words --in-place") == CommandResult {}
    expect read_file("words") == long
    expect run_command("write words --shorthand") == CommandResult { stdout: short }
    expect read_file("words") == long
    expect run_command("write words --in-place --shorthand") == CommandResult {}
    expect read_file("words") == short
  })
}

test "write keeps a mark, with or without shorthand" with scenarios {
  text = """
    DIREITA|BR|<!|L.neutro.reto> & - ; L.neutro.reto>  # kept
    CASA|BR|>|B.neutro.toque & B.neutro.toque

    """
  abbreviated = "DIREITA | BR | <! | L.neutro.reto> *2  # kept\nCASA | BR | > | = B.neutro.toque\n"
  spelled_out = """
    DIREITA | BR | <! | L.neutro.reto> & - ; L.neutro.reto> & -  # kept
    CASA | BR | > | B.neutro.toque & B.neutro.toque

    """
  with_dictionary(text, () => {
    expect run_command("write words --shorthand") == CommandResult { stdout: abbreviated }
    expect run_command("write words") == CommandResult { stdout: spelled_out }
  })
}

test "a disagreement is reported, and nothing is printed or written" with scenarios {
  stderr = """
    signs: line 1: the new reader finds CASA | BR | > | right B.peito.toque, left B.peito.toque
    signs: line 1: the old reader finds CASA | BR | > | right B.peito.toque, left -

    """
  with_dictionary(short, () => {
    command =
      each("check", "write", "write --in-place", "write --in-place --shorthand", "swap --in-place")
    Legacy.read.answer_next(Legacy.read("CASA | BR | > | B.peito.toque"))
    expect run_command("{command} words") == CommandResult { exit_code: 1, stderr }
    expect read_file("words") == short
  })
}

test "an entry that the old writer changes is reported, and nothing is printed or written"
    with scenarios {
  stderr = "signs: the old writer changed an entry, so nothing was written\n"
  with_dictionary(short, () => {
    command = each("write", "write --in-place", "write --in-place --shorthand")
    Legacy.write.answer_next(["CASA | BR | > | B.peito.toque"])
    expect run_command("{command} words") == CommandResult { exit_code: 1, stderr }
    expect read_file("words") == short
  })
}

test "check counts the entries, and not the comments or blank lines" with scenarios {
  text = """
    # two notebooks
    BICICLETA | BR | > | ~ S.neutro>.frente *2

    AJUDAR | RJ | < | B.neutro.frente / B.peito>
    ESQUERDA | BR | <! | L.neutro.reto<

    """
  with_dictionary(text, () => {
    expect run_command("check words")
      == CommandResult { stdout: "Both readers agree on 3 entries.\n" }
  })
}

test "write keeps a byte-order mark, an indent, line endings and an open last line" with scenarios {
  text = "\u{feff}# first\r\n\r\n  BICICLETA|SP|<|~S.neutro<.frente  # a < b\r\n"
    + "AJUDAR   | BR | > | B.neutro.frente / B.peito< *2"
  stdout = "\u{feff}# first\r\n\r\n  BICICLETA | SP | < | "
    + "S.neutro<.frente & S.neutro>.parado ; S.neutro<.parado & S.neutro>.frente  # a < b\r\n"
    + "AJUDAR | BR | > | B.neutro.frente & B.peito<.parado ; B.neutro.frente & B.peito<.parado"
  with_dictionary(text, () => {
    expect run_command("write words") == CommandResult { stdout }
  })
}

test "write --in-place --shorthand saves alternating and held hands, which a swap then keeps"
    with scenarios {
  text = """
    BICICLETA|BR|>|S.neutro>.frente / S.neutro< ; S.neutro>.parado & S.neutro<.frente  # a < b
    AJUDAR|RJ|<|B.neutro.frente & B.peito>.parado

    """
  saved = """
    BICICLETA | BR | > | ~ S.neutro>.frente  # a < b
    AJUDAR | RJ | < | B.neutro.frente / B.peito>

    """
  swapped = """
    BICICLETA | BR | < | ~ S.neutro<.frente  # a < b
    AJUDAR | RJ | > | B.neutro.frente / B.peito<

    """
  with_dictionary(text, () => {
    expect run_command("write words --in-place --shorthand") == CommandResult {}
    expect read_file("words") == saved
    expect run_command("swap words") == CommandResult { stdout: swapped }
  })
}
