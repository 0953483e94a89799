// Which pairs `lesson` picks, and what it says about them.
import server/scenarios { CommandResult, read_file, run_command }
import ../main { with_dictionary }
import ../signs
import ./dictionaries { directions, exchanged }

const regional = """
  DESCULPA | BR | > | Y.queixo.toque
  TRISTE | BR | > | Y.queixo.baixo
  Triste | SP | > | Y.peito.baixo
  AZAR | RJ | > | Y.nariz.baixo
  MEDO | BR | > | 5.peito.baixo
  BOBO | SP | > | Y.queixo.torce

  """

test "a lesson has the pairs with the fewest changes first, and then the shortest" with scenarios {
  text = """
    UM | BR | > | A.testa.toque ; B.testa.cima
    DOIS | BR | > | C.testa.toque ; D.testa.cima
    APRENDER | BR | > | C.testa.fecha *2
    SÁBADO | BR | > | C.boca.fecha ; C.boca.fecha
    PESO | BR | > | = 5.ombro>.baixo
    CHORAR | BR | < | = 5.olho<.baixo

    """
  stdout = """
    1. PESO (BR, line 5) and CHORAR (BR, line 6), by place: ombro> vs olho>
    2. ESQUERDA (BR, line 7) and DIREITA (BR, line 8), by movement: reto< vs reto>
    3. APRENDER (BR, line 3) and SÁBADO (BR, line 4), by place: testa vs boca
    4. UM (BR, line 1) and DOIS (BR, line 2), by handshape: A vs C, B vs D

    """
  with_dictionary(text + directions, () => {
    expect run_command("lesson words") == CommandResult { stdout }
    expect read_file("words") == text + directions
  })
}

test "a marked sign and the same one made by the other hands aren't a lesson's candidate"
    with scenarios {
  stdout = """
    1. ABRIR (BR, line 1) and PORTA (BR, line 3), by place: neutro> vs ombro>
    2. FRIO (BR, line 6) and ESCURO (BR, line 7), by place: olho> vs olho<

    """
  with_dictionary(exchanged, () => {
    expect run_command("lesson words") == CommandResult { stdout }
    expect run_command("lesson words vento --each").stdout
      == "handshape:\nno pairs\nplace:\nno pairs\nmovement:\nno pairs\nleft out: vento\n"
  })
}

test "a class uses its own sign for a word, or else the national one" with scenarios {
  stdout = """
    1. DESCULPA (BR, line 1) and BOBO (SP, line 6), by movement: toque vs torce
    2. Triste (SP, line 3) and MEDO (BR, line 5), by handshape: Y vs 5

    """
  national = "1. DESCULPA (BR, line 1) and TRISTE (BR, line 2), by movement: toque vs baixo\n"
  with_dictionary(regional, () => {
    expect run_command("lesson words --region SP") == CommandResult { stdout }
    expect run_command(each("lesson words", "lesson words --region BR", "lesson words --region TO"))
      == CommandResult { stdout: national }
  })
}

test "--by keeps one feature's pairs, before any is taken" with scenarios {
  text = """
    UM | BR | > | A.boca.abre
    DOIS | BR | > | B.boca.abre
    TRÊS | BR | > | A.nariz.abre
    QUATRO | BR | > | A.boca.fecha

    """
  (feature, stdout) = each(
    ("handshape", "1. UM (BR, line 1) and DOIS (BR, line 2), by handshape: A vs B\n"),
    ("place", "1. UM (BR, line 1) and TRÊS (BR, line 3), by place: boca vs nariz\n"),
    ("movement", "1. UM (BR, line 1) and QUATRO (BR, line 4), by movement: abre vs fecha\n"),
  )

  with_dictionary(text, () => {
    expect run_command("lesson words --by {feature}") == CommandResult { stdout }
  })
}

test "a lesson stops at ten pairs, or at any other count" with scenarios {
  (option, count) = each(
    ("", 10),
    ("--count 1", 1),
    ("--count 011", 11),
    ("--count +3", 3),
    ("--count 13", 12),
    ("--count 99999999999999999999999", 12),
  )

  text = signs.Handshape.all.map(shape => "{shape.code} | BR | > | {shape.code}.boca.abre\n")
  with_dictionary(text.join(""), () => {
    lines = run_command("lesson words {option}").stdout.lines().map(line => copy line)
    expect lines.size == count
    expect lines[count - 1].starts_with("{count}. ")
    expect run_command("lesson words --each {option}").stdout
      == "handshape:\n{lines.join("\n")}\nplace:\nno pairs\nmovement:\nno pairs\n"
  })
}

test "each named word that's in no pair is listed once, as it was first named" with scenarios {
  stdout = """
    1. DESCULPA (BR, line 1) and BOBO (SP, line 6), by movement: toque vs torce
    left out: medo
    no sign in SP: Azar

    """
  with_dictionary(regional, () => {
    expect run_command("lesson words medo Azar BOBO MEDO azar --region SP --count 1")
      == CommandResult { stdout }
  })
}

test "a lesson with no pairs still lists the named words" with scenarios {
  text = """
    VERDE | BR | > | V.queixo.frente
    verde | BR | > | V.queixo.torce
    TRISTE | SP | > | Y.queixo.frente

    """
  stdout = "no pairs\nleft out: VERDE\nno sign in BR: TRISTE\n"
  with_dictionary(text, () => {
    expect run_command("lesson words VERDE TRISTE") == CommandResult { stdout }
  })
}

test "each pair has a named word, however its case and apostrophe were typed" with scenarios {
  text = """
    BICICLETA | BR | > | ~ S.neutro>.frente *2
    TRABALHAR | BR | > | ~ L.neutro>.frente *2
    ESCADA | BR | > | ~ S.neutro>.cima *2
    CAIXA-D'ÁGUA | BR | > | B.neutro.frente / C.neutro
    TANQUE | BR | > | B.neutro.baixo & C.neutro.abre
    SIM | BR | > | S.neutro.cima
    NÃO | BR | > | S.neutro.torce

    """
  stdout = """
    1. BICICLETA (BR, line 1) and ESCADA (BR, line 3), by movement: frente vs cima
    2. CAIXA-D'ÁGUA (BR, line 4) and TANQUE (BR, line 5), by movement: frente vs baixo, parado vs abre

    """
  with_dictionary(text, () => {
    expect run_command("lesson words caixa-d’água bicicleta --by movement")
      == CommandResult { stdout }
  })
}

test "a lesson warns of a sign's other meanings, and uses no word up by that" with scenarios {
  text = """
    APRENDER | BR | > | C.testa.fecha
    SÁBADO | BR | > | C.boca.fecha
    LARANJA | BR | > | C.boca.fecha & -
    laranja | BR | < | C.boca.fecha
    OUVIR | BR | > | C.orelha>.fecha
    AULA | BR | > | C.testa.fecha
    SÁBADO | BR | > | S.barriga.torce
    FOME | BR | > | B.barriga.torce
    LARANJA | BR | > | O.barriga.torce
    DOMINGO | RJ | > | C.boca.fecha

    """
  stdout = """
    1. APRENDER (BR, line 1) and SÁBADO (BR, line 2), by place: testa vs boca
       same sign as APRENDER: AULA (BR, line 6)
       same sign as SÁBADO: LARANJA (BR, line 3)
    2. FOME (BR, line 8) and LARANJA (BR, line 9), by handshape: B vs O

    """
  with_dictionary(text, () => {
    expect run_command("lesson words") == CommandResult { stdout }
  })
}

test "a warning may name the pair's other word, but no sign that the class has replaced"
    with scenarios {
  text = """
    TRÊS | BR | > | A.olho>.abre
    UM | BR | > | A.olho>.abre
    DOIS | BR | > | B.olho>.abre
    Dois | BR | < | A.olho<.abre
    TRÊS | SP | > | C.boca.fecha

    """
  stdout = """
    1. UM (BR, line 2) and DOIS (BR, line 3), by handshape: A vs B
       same sign as UM: Dois (BR, line 4)

    """
  with_dictionary(text, () => {
    expect run_command("lesson words --region SP") == CommandResult { stdout }
  })
}

test "a mistake in another region's entry stops a lesson too" with scenarios {
  stderr = "signs: line 7: expected a movement, but found \"puxa\"\n"
  with_dictionary(regional + "GATO | RJ | > | F.boca.puxa\n", () => {
    expect run_command("lesson words --region SP") == CommandResult { exit_code: 1, stderr }
  })
}

test "a dictionary with no contrasting pair has no lesson" with scenarios {
  text = each("", "VERDE | BR | > | V.queixo.frente\nverde | BR | > | V.queixo.torce\n")
  with_dictionary(text, () => {
    expect run_command("lesson words") == CommandResult { stdout: "no pairs\n" }
  })
}

test "a lesson's wrong option exits with 2" with scenarios {
  option = each(
    "--region XX",
    "--region sp",
    "--region=",
    "--region",
    "--by hand",
    "--by Place",
    "--count 0",
    "--count 00",
    "--count -1",
    "--count 1.5",
    "--count 1e3",
    "--count ten",
    "--count=",
    "--count +",
    "--count -99999999999999999999",
  )
  with_dictionary(regional, () => {
    refused = run_command("lesson words {option}")
    expect (refused.exit_code, refused.stdout) == (2, "")
  })
}

test "a lesson shows an unmarked left-handed entry's codes mirrored" with scenarios {
  text = """
    IR | BR | < | L.ombro<.reto>
    VIR | BR | < | L.ombro<.reto<
    ABRIR | BR | >! | = B.neutro>.toque
    LIVRO | BR | <! | = B.neutro<.toque

    """
  stdout = "1. IR (BR, line 1) and VIR (BR, line 2), by movement: reto< vs reto>\n"
  with_dictionary(text, () => {
    expect run_command("lesson words") == CommandResult { stdout }
  })
}
