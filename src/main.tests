// These tests run the real main on a simulated machine.
import shlex
import sim
import server/scenarios {
  CommandResult, check_all_or_nothing, check_concurrent, read_file, read_file_bytes, run_command,
  start_command, write_file,
}
import ./generated
import ./signs

const samples: [u8] = embed "../samples/dictionary.txt"

// Runs a test's commands on a machine where the file `words` holds this dictionary.
fn with_dictionary(contents: [u8], scene: fn()) {
  scenarios.run(main, autostart: false, () => {
    write_file("words", contents)
    scene()
  })
}

test "expand shows both hands in each step" with scenarios {
  text = "BICICLETA | BR | > | ~ S.neutro>.frente\nMÃE | RJ | < | D.nariz.toque\n"
  stdout = """
    BICICLETA (BR, line 1), right-handed
    step  right hand        left hand
    1     S.neutro>.frente  S.neutro<.parado
    2     S.neutro>.parado  S.neutro<.frente

    MÃE (RJ, line 2), left-handed
    step  right hand  left hand
    1     -           D.nariz.toque

    """
  with_dictionary(text, () => {
    expect run_command("expand words") == CommandResult { stdout }
  })
}

test "expand says when an entry's direction is fixed" with scenarios {
  stdout = """
    DIREITA (BR, line 1), left-handed, fixed direction
    step  right hand       left hand
    1     B.peito<.parado  L.neutro.reto>

    """
  with_dictionary("DIREITA | BR | <! | L.neutro.reto> / B.peito<\n", () => {
    expect run_command("expand words") == CommandResult { stdout }
  })
}

test "a gap before a mark is a mistake" with scenarios {
  text = "ESQUERDA | BR | >! | L.neutro.reto<\nDIREITA | BR | > ! | L.neutro.reto>\n"
  stderr = "signs: line 2: expected < or > for the dominant hand, "
    + "or <! or >! for a fixed direction, but found \"> !\"\n"
  with_dictionary(text, () => {
    expect run_command("expand words") == CommandResult { exit_code: 1, stderr }
  })
}

test "swapping the samples twice restores them" with scenarios {
  with_dictionary(samples, () => {
    once = run_command("swap words").stdout
    expect once.contains("FAMÍLIA   | BR | < | = F.neutro<.arco>\n")
    write_file("swapped", once)
    expect run_command("swap swapped").stdout.bytes == samples
  })
}

test "a swap changes only the hand of a marked entry" with scenarios {
  text = """
    ESQUERDA | BR | >! | L.neutro.reto<  # always <
    CORAÇÃO|BR|<!|C.peito<.toque *2
    OI! | BR | > | O.neutro>.circulo<  # not >!

    """
  stdout = """
    ESQUERDA | BR | <! | L.neutro.reto<  # always <
    CORAÇÃO|BR|>!|C.peito<.toque *2
    OI! | BR | < | O.neutro<.circulo>  # not >!

    """
  with_dictionary(text, () => { expect run_command("swap words") == CommandResult { stdout } })
}

test "swap --in-place saves the swap, with its layout and line endings" with scenarios {
  text = "CASA|BR|>|= B.neutro>.toque *2  # a < b\r\n\nESQUERDA | BR | >! | L.neutro.reto<\n"
    + "MÃE | RS | < | A.bochecha<.baixo"
  swapped = "CASA|BR|<|= B.neutro<.toque *2  # a < b\r\n\nESQUERDA | BR | <! | L.neutro.reto<\n"
    + "MÃE | RS | > | A.bochecha>.baixo"
  with_dictionary(text, () => {
    expect run_command("swap words --in-place") == CommandResult {}
    expect read_file("words") == swapped
    expect run_command("swap words") == CommandResult { stdout: text }
    expect read_file("words") == swapped
  })
}

test "in place, any dictionary becomes what swap prints, and a second swap restores it" (
  entries: List<generated.Sample>,
  has_byte_order_mark: Bool,
  has_open_last_line: Bool,
) with scenarios {
  start = if has_byte_order_mark { "\u{feff}" } else { "" }
  end = if has_open_last_line { "# the end >" } else { "" }
  text = start + generated.dictionary_text(entries) + end
  with_dictionary(text, () => {
    printed = run_command("swap words").stdout
    expect run_command("swap words --in-place") == CommandResult {}
    expect read_file("words") == printed
    expect run_command("swap words --in-place") == CommandResult {}
    expect read_file("words") == text
  })
}

test "the samples' duplicates leave out the regional variants" with scenarios {
  stdout = """
    homonyms: SÁBADO (BR, line 6) and LARANJA (BR, line 7)
    duplicates: CASA (BR, line 4) and Casa (BR, line 25)
    duplicates: AJUDAR (BR, line 10) and AJUDAR (BR, line 26)

    """
  with_dictionary(samples, () => {
    expect run_command("duplicates words") == CommandResult { stdout }
  })
}

test "the samples' near matches are listed by feature" with scenarios {
  stdout = """
    contrasting pair, by handshape: BICICLETA (BR, line 8) and TRABALHAR (BR, line 9)
    contrasting pair, by handshape: FAMÍLIA (BR, line 11) and REUNIÃO (BR, line 12)
    contrasting pair, by place: APRENDER (BR, line 5) and SÁBADO (BR, line 6)
    contrasting pair, by place: APRENDER (BR, line 5) and LARANJA (BR, line 7)
    contrasting pair, by movement: DESCULPA (BR, line 14) and TRISTE (SP, line 15)
    variants of one word, by movement: VERDE (SP, line 18) and VERDE (RJ, line 19)
    variants of one word, by movement: VERDE (RJ, line 19) and VERDE (PR, line 20)
    contrasting pair, by movement: ESQUERDA (BR, line 29) and DIREITA (BR, line 30)

    """
  with_dictionary(samples, () => {
    expect run_command("pairs words") == CommandResult { stdout }
  })
}

const directions = "ESQUERDA | BR | >! | L.neutro.reto<\nDIREITA | BR | <! | L.neutro.reto>\n"

test "ESQUERDA and a left-handed DIREITA are a contrasting pair once they're marked"
    with scenarios {
  stdout = "contrasting pair, by movement: ESQUERDA (BR, line 1) and DIREITA (BR, line 2)\n"
  with_dictionary(directions, () => {
    expect run_command("pairs words") == CommandResult { stdout }
  })
}

test "a marked entry can have the same sign as an unmarked one" with scenarios {
  unmarked = "Direita | BR | > | L.neutro.reto>\nPASSAR | BR | < | L.neutro.reto>\n"
  stdout = """
    duplicates: DIREITA (BR, line 2) and Direita (BR, line 3)
    homonyms: ESQUERDA (BR, line 1) and PASSAR (BR, line 4)

    """
  with_dictionary(directions + unmarked, () => {
    expect run_command("duplicates words") == CommandResult { stdout }
  })
}

const exchanged = """
  ABRIR | BR | >! | = B.neutro>.toque
  LIVRO | BR | <! | = B.neutro<.toque
  PORTA | BR | > | = B.ombro>.toque
  PASSAR | BR | > | 5.peito>.reto< & 5.peito<.reto<
  VENTO | BR | <! | 5.peito<.reto< & 5.peito>.reto<
  FRIO | BR | > | = S.olho>.torce
  ESCURO | BR | > | = S.olho<.torce
  ONDA | SP | >! | = C.orelha>.cima
  ONDA | SP | <! | = C.orelha<.cima

  """

test "a marked sign doesn't contrast with itself made by the other hands" with scenarios {
  stdout = """
    contrasting pair, by place: ABRIR (BR, line 1) and PORTA (BR, line 3)
    contrasting pair, by place: LIVRO (BR, line 2) and PORTA (BR, line 3)
    contrasting pair, by place: FRIO (BR, line 6) and ESCURO (BR, line 7)
    variants of one word, by place: ONDA (SP, line 8) and ONDA (SP, line 9)

    """
  with_dictionary(exchanged, () => {
    expect run_command("pairs words") == CommandResult { stdout }
    expect run_command("duplicates words") == CommandResult {}
  })
}

test "nor is that taught in a lesson, or counted as a candidate" with scenarios {
  stdout = """
    1. ABRIR (BR, line 1) and PORTA (BR, line 3), by place: neutro> vs ombro>
    2. FRIO (BR, line 6) and ESCURO (BR, line 7), by place: olho> vs olho<

    """
  with_dictionary(exchanged, () => {
    expect run_command("lesson words") == CommandResult { stdout }
    expect run_command("lesson words vento --each").stdout
      == "handshape:\nno pairs\nplace:\nno pairs\nmovement:\nno pairs\nleft out: vento\n"
  })
}

test "joining two files that have byte-order marks hides no duplicate" with scenarios {
  notebook = "\u{feff}CASA | BR | > | = B.peito.toque\n"
  stdout = "duplicates: CASA (BR, line 1) and \u{feff}CASA (BR, line 2)\n"
  with_dictionary(notebook + notebook, () => {
    expect run_command("duplicates words") == CommandResult { stdout }
  })
}

test "a phone's apostrophe or hyphen hides no duplicate" with scenarios {
  text = """
    CAIXA-D'ÁGUA | BR | > | C.neutro.baixo
    Caixa\u{2013}d’água | BR | > | C.neutro.baixo
    GUARDA-CHUVA | SP | > | S.testa.cima
    GUARDA CHUVA | SP | > | S.testa.cima
    GUARDA\u{2011}CHUVA | RJ | > | S.testa.cima

    """
  stdout = """
    duplicates: CAIXA-D'ÁGUA (BR, line 1) and Caixa\u{2013}d’água (BR, line 2)
    homonyms: GUARDA-CHUVA (SP, line 3) and GUARDA CHUVA (SP, line 4)

    """
  with_dictionary(text, () => {
    expect run_command("duplicates words") == CommandResult { stdout }
    expect run_command("write words --shorthand") == CommandResult { stdout: text }
  })
}

test "nor does it make a word contrast with itself" with scenarios {
  text = """
    COPO-D'ÁGUA | SP | > | C.boca.cima
    COPO-D´ÁGUA | BR | > | C.boca.tras
    COPO-DÁGUA | RJ | > | C.boca.cima

    """
  stdout = """
    variants of one word, by movement: COPO-D'ÁGUA (SP, line 1) and COPO-D´ÁGUA (BR, line 2)
    contrasting pair, by movement: COPO-D´ÁGUA (BR, line 2) and COPO-DÁGUA (RJ, line 3)

    """
  with_dictionary(text, () => {
    expect run_command("pairs words") == CommandResult { stdout }
  })
}

test "a lesson has the pairs with the fewest changes first, and then the shortest" with scenarios {
  text = """
    UM | BR | > | A.testa.toque ; B.testa.cima
    DOIS | BR | > | C.testa.toque ; D.testa.cima
    APRENDER | BR | > | C.testa.fecha *2
    SÁBADO | BR | > | C.boca.fecha ; C.boca.fecha
    PESO | BR | > | = 5.ombro>.baixo
    CHORAR | BR | < | = 5.olho<.baixo

    """
  stdout = """
    1. PESO (BR, line 5) and CHORAR (BR, line 6), by place: ombro> vs olho>
    2. ESQUERDA (BR, line 7) and DIREITA (BR, line 8), by movement: reto< vs reto>
    3. APRENDER (BR, line 3) and SÁBADO (BR, line 4), by place: testa vs boca
    4. UM (BR, line 1) and DOIS (BR, line 2), by handshape: A vs C, B vs D

    """
  with_dictionary(text + directions, () => {
    expect run_command("lesson words") == CommandResult { stdout }
    expect read_file("words") == text + directions
  })
}

const regional = """
  DESCULPA | BR | > | Y.queixo.toque
  TRISTE | BR | > | Y.queixo.baixo
  Triste | SP | > | Y.peito.baixo
  AZAR | RJ | > | Y.nariz.baixo
  MEDO | BR | > | 5.peito.baixo
  BOBO | SP | > | Y.queixo.torce

  """

test "a class uses its own sign for a word, or else the national one" with scenarios {
  stdout = """
    1. DESCULPA (BR, line 1) and BOBO (SP, line 6), by movement: toque vs torce
    2. Triste (SP, line 3) and MEDO (BR, line 5), by handshape: Y vs 5

    """
  national = "1. DESCULPA (BR, line 1) and TRISTE (BR, line 2), by movement: toque vs baixo\n"
  with_dictionary(regional, () => {
    expect run_command("lesson words --region SP") == CommandResult { stdout }
    expect run_command(each("lesson words", "lesson words --region BR", "lesson words --region TO"))
      == CommandResult { stdout: national }
  })
}

test "--by keeps one feature's pairs, before any is taken" with scenarios {
  text = """
    UM | BR | > | A.boca.abre
    DOIS | BR | > | B.boca.abre
    TRÊS | BR | > | A.nariz.abre
    QUATRO | BR | > | A.boca.fecha

    """
  (feature, stdout) = each(
    ("handshape", "1. UM (BR, line 1) and DOIS (BR, line 2), by handshape: A vs B\n"),
    ("place", "1. UM (BR, line 1) and TRÊS (BR, line 3), by place: boca vs nariz\n"),
    ("movement", "1. UM (BR, line 1) and QUATRO (BR, line 4), by movement: abre vs fecha\n"),
  )

  with_dictionary(text, () => {
    expect run_command("lesson words --by {feature}") == CommandResult { stdout }
  })
}

test "a lesson stops at ten pairs, or at any other count" with scenarios {
  (option, count) = each(
    ("", 10),
    ("--count 1", 1),
    ("--count 011", 11),
    ("--count +3", 3),
    ("--count 13", 12),
    ("--count 99999999999999999999999", 12),
  )

  text = signs.Handshape.all.map(shape => "{shape.code} | BR | > | {shape.code}.boca.abre\n")
  with_dictionary(text.join(""), () => {
    lines = run_command("lesson words {option}").stdout.lines().map(line => copy line)
    expect lines.size == count
    expect lines[count - 1].starts_with("{count}. ")
    expect run_command("lesson words --each {option}").stdout
      == "handshape:\n{lines.join("\n")}\nplace:\nno pairs\nmovement:\nno pairs\n"
  })
}

test "each named word that's in no pair is listed once, as it was first named" with scenarios {
  stdout = """
    1. DESCULPA (BR, line 1) and BOBO (SP, line 6), by movement: toque vs torce
    left out: medo
    no sign in SP: Azar

    """
  with_dictionary(regional, () => {
    expect run_command("lesson words medo Azar BOBO MEDO azar --region SP --count 1")
      == CommandResult { stdout }
  })
}

test "so are those of a lesson with no pairs" with scenarios {
  text = """
    VERDE | BR | > | V.queixo.frente
    verde | BR | > | V.queixo.torce
    TRISTE | SP | > | Y.queixo.frente

    """
  stdout = "no pairs\nleft out: VERDE\nno sign in BR: TRISTE\n"
  with_dictionary(text, () => {
    expect run_command("lesson words VERDE TRISTE") == CommandResult { stdout }
  })
}

test "each pair has a named word, however its case and apostrophe were typed" with scenarios {
  text = """
    BICICLETA | BR | > | ~ S.neutro>.frente *2
    TRABALHAR | BR | > | ~ L.neutro>.frente *2
    ESCADA | BR | > | ~ S.neutro>.cima *2
    CAIXA-D'ÁGUA | BR | > | B.neutro.frente / C.neutro
    TANQUE | BR | > | B.neutro.baixo & C.neutro.abre
    SIM | BR | > | S.neutro.cima
    NÃO | BR | > | S.neutro.torce

    """
  stdout = """
    1. BICICLETA (BR, line 1) and ESCADA (BR, line 3), by movement: frente vs cima
    2. CAIXA-D'ÁGUA (BR, line 4) and TANQUE (BR, line 5), by movement: frente vs baixo, parado vs abre

    """
  with_dictionary(text, () => {
    expect run_command("lesson words caixa-d’água bicicleta --by movement")
      == CommandResult { stdout }
  })
}

test "a lesson warns of a sign's other meanings, and uses no word up by that" with scenarios {
  text = """
    APRENDER | BR | > | C.testa.fecha
    SÁBADO | BR | > | C.boca.fecha
    LARANJA | BR | > | C.boca.fecha & -
    laranja | BR | < | C.boca.fecha
    OUVIR | BR | > | C.orelha>.fecha
    AULA | BR | > | C.testa.fecha
    SÁBADO | BR | > | S.barriga.torce
    FOME | BR | > | B.barriga.torce
    LARANJA | BR | > | O.barriga.torce
    DOMINGO | RJ | > | C.boca.fecha

    """
  stdout = """
    1. APRENDER (BR, line 1) and SÁBADO (BR, line 2), by place: testa vs boca
       same sign as APRENDER: AULA (BR, line 6)
       same sign as SÁBADO: LARANJA (BR, line 3)
    2. FOME (BR, line 8) and LARANJA (BR, line 9), by handshape: B vs O

    """
  with_dictionary(text, () => {
    expect run_command("lesson words") == CommandResult { stdout }
  })
}

test "a warning may name the pair's other word, but no sign that the class has replaced"
    with scenarios {
  text = """
    TRÊS | BR | > | A.olho>.abre
    UM | BR | > | A.olho>.abre
    DOIS | BR | > | B.olho>.abre
    Dois | BR | < | A.olho<.abre
    TRÊS | SP | > | C.boca.fecha

    """
  stdout = """
    1. UM (BR, line 2) and DOIS (BR, line 3), by handshape: A vs B
       same sign as UM: Dois (BR, line 4)

    """
  with_dictionary(text, () => {
    expect run_command("lesson words --region SP") == CommandResult { stdout }
  })
}

const all_features = """
  DESCULPA | BR | > | Y.queixo.toque
  TRISTE | BR | > | Y.queixo.baixo
  APRENDER | BR | > | C.testa.fecha *2
  SÁBADO | BR | > | C.boca.fecha *2
  LARANJA | BR | > | C.boca.fecha ; C.boca.fecha
  BICICLETA | BR | > | ~ S.neutro>.frente *2
  TRABALHAR | BR | > | ~ L.neutro>.frente *2
  FAMÍLIA | BR | > | = F.neutro>.arco<
  REUNIÃO | BR | < | = R.neutro<.arco>
  ESQUERDA | BR | >! | L.neutro.reto<
  DIREITA | BR | <! | L.neutro.reto>

  """

test "--each gives a part for each feature, and numbers the pairs straight through" with scenarios {
  stdout = """
    handshape:
    1. FAMÍLIA (BR, line 8) and REUNIÃO (BR, line 9), by handshape: F vs R
    2. BICICLETA (BR, line 6) and TRABALHAR (BR, line 7), by handshape: S vs L
    place:
    3. APRENDER (BR, line 3) and SÁBADO (BR, line 4), by place: testa vs boca
       same sign as SÁBADO: LARANJA (BR, line 5)
    movement:
    4. DESCULPA (BR, line 1) and TRISTE (BR, line 2), by movement: toque vs baixo
    5. ESQUERDA (BR, line 10) and DIREITA (BR, line 11), by movement: reto< vs reto>

    """
  with_dictionary(all_features, () => {
    expect run_command("lesson words --each") == CommandResult { stdout }
  })
}

test "--count limits each part" with scenarios {
  stdout = """
    handshape:
    1. FAMÍLIA (BR, line 8) and REUNIÃO (BR, line 9), by handshape: F vs R
    place:
    2. APRENDER (BR, line 3) and SÁBADO (BR, line 4), by place: testa vs boca
       same sign as SÁBADO: LARANJA (BR, line 5)
    movement:
    3. DESCULPA (BR, line 1) and TRISTE (BR, line 2), by movement: toque vs baixo

    """
  with_dictionary(all_features, () => {
    expect run_command("lesson words --each --count 1") == CommandResult { stdout }
  })
}

test "named words apply to every part, and those in no part are listed once at the end"
    with scenarios {
  stdout = """
    handshape:
    1. BICICLETA (BR, line 6) and TRABALHAR (BR, line 7), by handshape: S vs L
    place:
    no pairs
    movement:
    2. DESCULPA (BR, line 1) and TRISTE (BR, line 2), by movement: toque vs baixo
    no sign in BR: gato
    left out: direita

    """
  with_dictionary(all_features, () => {
    expect run_command("lesson words gato direita bicicleta Triste --each --count 1")
      == CommandResult { stdout }
  })
}

const no_place = """
  BICICLETA | BR | > | ~ S.neutro>.frente *2
  TRABALHAR | BR | > | ~ L.neutro>.frente *2
  DESCULPA | BR | > | Y.queixo.toque
  TRISTE | BR | > | Y.queixo.baixo

  """

test "a part with no pair says so" with scenarios {
  stdout = """
    handshape:
    1. BICICLETA (BR, line 1) and TRABALHAR (BR, line 2), by handshape: S vs L
    place:
    no pairs
    movement:
    2. DESCULPA (BR, line 3) and TRISTE (BR, line 4), by movement: toque vs baixo

    """
  with_dictionary(no_place, () => {
    expect run_command("lesson words --each") == CommandResult { stdout }
  })
}

test "so do all three, for a dictionary with no entries" with scenarios {
  stdout = """
    handshape:
    no pairs
    place:
    no pairs
    movement:
    no pairs
    no sign in BR: casa

    """
  with_dictionary("# no entries yet\n", () => {
    expect run_command("lesson words casa --each") == CommandResult { stdout }
  })
}

test "the region applies to every part" with scenarios {
  text = """
    DESCULPA | BR | > | Y.queixo.toque
    TRISTE | BR | > | Y.queixo.baixo
    Triste | SP | > | 5.peito.cima
    MEDO | BR | > | 5.barriga.cima
    FAMÍLIA | BR | > | = F.neutro>.arco<
    REUNIÃO | RJ | > | = R.neutro>.arco<
    VERDE | SP | > | V.nariz.frente
    VER | BR | > | V.nariz.torce

    """
  stdout = """
    handshape:
    no pairs
    place:
    1. Triste (SP, line 3) and MEDO (BR, line 4), by place: peito vs barriga
    movement:
    2. VERDE (SP, line 7) and VER (BR, line 8), by movement: frente vs torce

    """
  with_dictionary(text, () => {
    expect run_command("lesson words --each --region SP") == CommandResult { stdout }
  })
}

test "a short part makes no other longer" with scenarios {
  text = """
    FAMÍLIA | BR | > | = F.neutro>.arco<
    REUNIÃO | BR | > | = R.neutro>.arco<
    BICICLETA | BR | > | ~ S.neutro>.frente
    TRABALHAR | BR | > | ~ L.neutro>.frente
    UM | BR | > | A.testa.toque ; B.testa.cima
    DOIS | BR | > | C.testa.toque ; D.testa.cima

    """
  stdout = """
    handshape:
    1. FAMÍLIA (BR, line 1) and REUNIÃO (BR, line 2), by handshape: F vs R
    2. BICICLETA (BR, line 3) and TRABALHAR (BR, line 4), by handshape: S vs L
    place:
    no pairs
    movement:
    no pairs

    """
  with_dictionary(text, () => {
    expect run_command("lesson words --each --count 2") == CommandResult { stdout }
  })
}

test "a later part passes over a word that an earlier one has, even with another sign"
    with scenarios {
  text = """
    UM | BR | > | A.boca.abre
    DOIS | BR | > | B.boca.abre
    Um | BR | > | C.testa.toque
    TRÊS | BR | > | C.nariz.toque
    QUATRO | BR | > | D.peito.cima *2
    CINCO | BR | > | D.queixo.cima *2
    Dois | BR | > | E.barriga.torce
    SEIS | BR | > | E.barriga.tras

    """
  stdout = """
    handshape:
    1. UM (BR, line 1) and DOIS (BR, line 2), by handshape: A vs B
    place:
    2. QUATRO (BR, line 5) and CINCO (BR, line 6), by place: peito vs queixo
    movement:
    no pairs left: try --by movement

    """
  with_dictionary(text, () => {
    expect run_command("lesson words --each --count 1") == CommandResult { stdout }
  })
}

test "and over a sign that an earlier one has, even for another word or hand" with scenarios {
  text = """
    UM | BR | > | A.olho>.abre
    DOIS | BR | > | A.boca.abre
    TRÊS | BR | < | A.olho<.abre
    QUATRO | BR | > | A.olho>.fecha

    """
  stdout = """
    handshape:
    no pairs
    place:
    1. UM (BR, line 1) and DOIS (BR, line 2), by place: olho> vs boca
       same sign as UM: TRÊS (BR, line 3)
    movement:
    no pairs left: try --by movement
    left out: quatro

    """
  with_dictionary(text, () => {
    expect run_command("lesson words um quatro --each") == CommandResult { stdout }
  })
}

test "a pair that didn't fit in its part uses nothing up" with scenarios {
  text = """
    UM | BR | > | A.boca.abre
    DOIS | BR | > | B.boca.abre
    TRÊS | BR | > | C.testa.toque
    QUATRO | BR | > | D.testa.toque
    CINCO | BR | > | C.nariz.toque
    SEIS | BR | > | C.queixo.toque

    """
  stdout = """
    handshape:
    1. UM (BR, line 1) and DOIS (BR, line 2), by handshape: A vs B
    place:
    2. TRÊS (BR, line 3) and CINCO (BR, line 5), by place: testa vs nariz
    movement:
    no pairs

    """
  with_dictionary(text, () => {
    expect run_command("lesson words --each --count 1") == CommandResult { stdout }
  })
}

const contested = """
  CASA | BR | > | B.testa.toque
  MESA | BR | > | C.boca.cima
  GATO | BR | > | D.queixo.abre
  PAI | BR | > | L.testa.toque
  SOL | BR | > | S.boca.cima
  LUA | BR | > | V.queixo.abre
  RIO | BR | > | C.nariz.cima
  MAR | BR | > | D.queixo.fecha

  """

test "each part takes one pair before any takes a second" with scenarios {
  stdout = """
    handshape:
    1. CASA (BR, line 1) and PAI (BR, line 4), by handshape: B vs L
    place:
    2. MESA (BR, line 2) and RIO (BR, line 7), by place: boca vs nariz
    movement:
    3. GATO (BR, line 3) and MAR (BR, line 8), by movement: abre vs fecha

    """
  with_dictionary(contested, () => {
    expect run_command("lesson words casa mesa gato --each") == CommandResult { stdout }
  })
}

test "a part whose candidates were all used up says so" with scenarios {
  stdout = """
    handshape:
    1. MESA (BR, line 2) and SOL (BR, line 5), by handshape: C vs S
    place:
    no pairs left: try --by place
    movement:
    no pairs
    left out: rio

    """
  with_dictionary(contested, () => {
    expect run_command("lesson words mesa rio --each") == CommandResult { stdout }
  })
}

test "the parts with fewer candidates pick first" with scenarios {
  text = """
    AMIGO | BR | > | A.boca.toque
    BOLA | BR | > | B.boca.toque
    CHAVE | BR | > | A.testa.toque
    DOCE | BR | > | B.boca.baixo
    ESCOLA | BR | > | L.peito.cima
    FESTA | BR | > | S.peito.cima

    """
  stdout = """
    handshape:
    1. ESCOLA (BR, line 5) and FESTA (BR, line 6), by handshape: L vs S
    place:
    2. AMIGO (BR, line 1) and CHAVE (BR, line 3), by place: boca vs testa
    movement:
    3. BOLA (BR, line 2) and DOCE (BR, line 4), by movement: toque vs baixo

    """
  with_dictionary(text, () => {
    expect run_command("lesson words --each --count 1") == CommandResult { stdout }
  })
}

test "and they do in every round, though they're printed in the usual order" with scenarios {
  text = """
    PAI | BR | > | A.testa.toque
    MÃE | BR | > | A.boca.toque
    SOL | BR | > | C.nariz.cima
    LUA | BR | > | C.peito.cima
    MAR | BR | > | D.nariz.cima
    RIO | BR | > | V.queixo.abre
    TIO | BR | > | B.testa.toque
    CÉU | BR | > | L.queixo.abre

    """
  stdout = """
    handshape:
    1. SOL (BR, line 3) and MAR (BR, line 5), by handshape: C vs D
    2. RIO (BR, line 6) and CÉU (BR, line 8), by handshape: V vs L
    place:
    3. PAI (BR, line 1) and MÃE (BR, line 2), by place: testa vs boca
    movement:
    no pairs

    """
  with_dictionary(text, () => {
    expect run_command("lesson words --each") == CommandResult { stdout }
  })
}

test "--each with --by is a wrong command line" with scenarios {
  options = each("--each --by place", "--by handshape --each")
  with_dictionary(no_place, () => {
    refused = run_command("lesson words {options}")
    expect (refused.exit_code, refused.stdout) == (2, "")
    expect refused.stderr.contains("--each can't be used with --by")
  })
}

test "a mistake in another region's entry stops a lesson too" with scenarios {
  stderr = "signs: line 7: expected a movement, but found \"puxa\"\n"
  with_dictionary(regional + "GATO | RJ | > | F.boca.puxa\n", () => {
    expect run_command("lesson words --region SP") == CommandResult { exit_code: 1, stderr }
  })
}

test "a dictionary with no contrasting pair has no lesson" with scenarios {
  text = each("", "VERDE | BR | > | V.queixo.frente\nverde | BR | > | V.queixo.torce\n")
  with_dictionary(text, () => {
    expect run_command("lesson words") == CommandResult { stdout: "no pairs\n" }
  })
}

test "a lesson's wrong option exits with 2" with scenarios {
  option = each(
    "--region XX",
    "--region sp",
    "--region=",
    "--region",
    "--by hand",
    "--by Place",
    "--count 0",
    "--count 00",
    "--count -1",
    "--count 1.5",
    "--count 1e3",
    "--count ten",
    "--count=",
    "--count +",
    "--count -99999999999999999999",
  )
  with_dictionary(regional, () => {
    refused = run_command("lesson words {option}")
    expect (refused.exit_code, refused.stdout) == (2, "")
  })
}

test "the old reader agrees about the samples" with scenarios {
  with_dictionary(samples, () => {
    expect run_command("check words")
      == CommandResult { stdout: "Both readers agree on 21 entries.\n" }
  })
}

const short = "CASA | BR | > | = B.peito.toque  # note\n"
const long = "CASA | BR | > | B.peito.toque & B.peito.toque  # note\n"

test "write only changes the file when it's asked to" with scenarios {
  with_dictionary(short, () => {
    expect run_command("write words") == CommandResult { stdout: long }
    expect read_file("words") == short
    expect run_command("write words --in-place") == CommandResult {}
    expect read_file("words") == long
    expect run_command("write words --shorthand") == CommandResult { stdout: short }
    expect read_file("words") == long
    expect run_command("write words --in-place --shorthand") == CommandResult {}
    expect read_file("words") == short
  })
}

test "write keeps a mark, with or without shorthand" with scenarios {
  text = """
    DIREITA|BR|<!|L.neutro.reto> & - ; L.neutro.reto>  # kept
    CASA|BR|>|B.neutro.toque & B.neutro.toque

    """
  abbreviated = "DIREITA | BR | <! | L.neutro.reto> *2  # kept\nCASA | BR | > | = B.neutro.toque\n"
  spelled_out = """
    DIREITA | BR | <! | L.neutro.reto> & - ; L.neutro.reto> & -  # kept
    CASA | BR | > | B.neutro.toque & B.neutro.toque

    """
  with_dictionary(text, () => {
    expect run_command("write words --shorthand") == CommandResult { stdout: abbreviated }
    expect run_command("write words") == CommandResult { stdout: spelled_out }
  })
}

test "a disagreement is reported, and nothing is printed or written" with scenarios {
  stderr = """
    signs: line 1: the new reader finds CASA | BR | > | right B.peito.toque, left B.peito.toque
    signs: line 1: the old reader finds CASA | BR | > | right B.peito.toque, left -

    """
  with_dictionary(short, () => {
    command =
      each("check", "write", "write --in-place", "write --in-place --shorthand", "swap --in-place")
    Legacy.read.answer_next(Legacy.read("CASA | BR | > | B.peito.toque"))
    expect run_command("{command} words") == CommandResult { exit_code: 1, stderr }
    expect read_file("words") == short
  })
}

test "so is an entry that the old writer changes" with scenarios {
  stderr = "signs: the old writer changed an entry, so nothing was written\n"
  with_dictionary(short, () => {
    command = each("write", "write --in-place", "write --in-place --shorthand")
    Legacy.write.answer_next(["CASA | BR | > | B.peito.toque"])
    expect run_command("{command} words") == CommandResult { exit_code: 1, stderr }
    expect read_file("words") == short
  })
}

test "whatever fails, the file is the old one or the new one" with scenarios {
  with_dictionary(short, () => check_all_or_nothing("write words --in-place", reads: [
    "swap words",
  ]))
}

test "and so it is for a swap" with scenarios {
  with_dictionary(short, () => check_all_or_nothing("swap words --in-place", reads: ["swap words"]))
}

test "two commands at once act as if one ran after the other" with scenarios {
  first = each("write words --in-place", "swap words --in-place")
  other = each(
    "write words --in-place",
    "write words --in-place --shorthand",
    "swap words",
    "swap words --in-place",
  )
  with_dictionary("A|BR|>|=B.peito.toque", () => {
    check_concurrent(first, other, reads: ["swap words"], busy: ["changed"])
  })
}

test "a write or a swap gives way to an editor that saves before its last look at the file"
    with scenarios {
  command = each("write", "swap")
  saved = "# saved by an editor\n"
  with_dictionary(short, () => {
    var outcomes = List<(Int, Bool)>()
    for operation in 1..=40 {
      write_file("words", short)
      (write, save) = sim.pause_at_file_operation(
        operation,
        1m,
        () => run_command("{command} words --in-place"),
        _ => write_file("words", saved),
      )

      if save is not none {
        outcomes.push((Int(write.exit_code), read_file("words") == saved))
      }
    }

    // The editor saves before the read, before the last look, between that and the rename, or
    // after. An editor takes no lock, so nothing can rule out the third.
    outcomes.dedup()
    expect outcomes == [(0, true), (2, true), (0, false), (0, true)]
  })
}

test "a dictionary with mistakes gets a message for each, and no output" with scenarios {
  text = "A | BR | > | B.boca.abre\nB | XX | > | B.boca.abre\nC | BR | > | B.ombro.abre\n"
  stderr = """
    signs: line 2: expected BR or a state's two capital letters, but found "XX"
    signs: line 3: expected < or > after the code, but found "ombro"

    """
  with_dictionary(text, () => {
    command = each(
      "expand",
      "swap",
      "swap --in-place",
      "duplicates",
      "pairs",
      "lesson",
      "lesson --each",
      "check",
      "write",
      "write --in-place",
    )
    expect run_command("{command} words") == CommandResult { exit_code: 1, stderr }
    expect read_file("words") == text
  })
}

test "a message shows a pasted or joined-in character that can't be seen" with scenarios {
  text = "A | BR\u{200b} | > | B.boca.abre\n\u{feff}# a second notebook\nA|BR|>|B.boca.trás\u{a0}"
  stderr = """
    signs: line 1: expected BR or a state's two capital letters, but found "BR[U+200B]"
    signs: line 2: expected WORD | REGION | HAND | STEPS, but found "[U+FEFF]"
    signs: line 3: expected a movement, but found "trás[U+00A0]"

    """
  with_dictionary(text, () => {
    expect run_command("expand words") == CommandResult { exit_code: 1, stderr }
  })
}

test "wherever such a character spoils a line, its message names it" with scenarios {
  line = each("?", "A|B?R|>|B.boca.abre", "A|BR|>?|B.boca.abre", "A|BR|>|B.boca.abre *?2", "<?|||")
  unseen = generated.characters(["Default_Ignorable_Code_Point", "White_Space", "Cc"])
    .filter(c => c is not ' ' | '\t' | '\r' | '\n')
  with_dictionary(unseen.map(c => line.replace("?", "{c}")).join("\n"), () => {
    messages = run_command("expand words").stderr
    expect messages.lines().size == unseen.size
    for at, message in messages.lines() {
      expect message.is_ascii()
      expect message.lower_ascii().contains("[u+{Int(unseen[at]).hex(4)}]")
    }
  })
}

test "a file that can't be read exits with 2" with scenarios {
  with_dictionary([0xe3], () => {
    command = each("expand", "lesson", "lesson --each", "write --in-place", "swap --in-place")
    expect run_command("{command} x")
      == CommandResult { exit_code: 2, stderr: "signs: \"x\": no such file or folder\n" }
    expect run_command("{command} words").exit_code == 2
  })
}

const every_command: List<Text> = [
  "expand", "swap", "duplicates", "pairs", "lesson", "lesson --each", "check", "write",
  "write --shorthand", "write --in-place", "swap --in-place",
]

test "so does one with Latin-1 pasted in, and each such line is named" with scenarios {
  contents = concat([
    "A | XX | > | B.boca.abre\nM",
    [0xc3],
    "E | RJ | > | D.nariz.toque\n# s",
    [0xe1],
    "bado\n",
  ])
  stderr = "signs: line 2: it isn't UTF-8 text\nsigns: line 3: it isn't UTF-8 text\n"
  with_dictionary(contents, () => {
    expect run_command("{each(every_command)} words") == CommandResult { exit_code: 2, stderr }
    expect read_file_bytes("words") == contents
  })
}

// No piece begins with a continuation byte, so none can complete the one before it.
table Piece       | bytes: [u8]                    | is_text: Bool {
  line_feed       | "\n"                           | true
  windows_ending  | "\r\n"                         | true
  other_breaks    | "\r\u{85}\u{2028}"             | true
  comment         | "#"                            | true
  entry           | "MÃE | BR | > | D.nariz.toque" | true
  byte_order_mark | "\u{feff}"                     | true
  replacement     | "\u{fffd}"                     | true
  private_use     | "\u{10fee1}"                   | true
  latin_1         | [0xc3]                         | false
  cut_short       | [0xe2, 0x80]                   | false
  stray_end       | ['A', 0x80]                    | false
  overlong        | [0xc0, 0x8a]                   | false
  surrogate       | [0xed, 0xa0, 0x80]             | false
  past_unicode    | [0xf4, 0x90, 0x80, 0x80]       | false
  utf_16_mark     | [0xff, 0xfe]                   | false
}

test "every command names just the lines that aren't UTF-8, once each and in order" (
  pieces: List<Piece>,
) with scenarios {
  var contents = List<u8>(), line = 1, bad_lines = List<Int>()
  for piece in pieces {
    contents.extend(piece.bytes)
    if not piece.is_text { bad_lines.push_unique(line) }
    if piece is :line_feed | :windows_ending { line += 1 }
  }

  stderr = bad_lines.map(bad => "signs: line {bad}: it isn't UTF-8 text\n").join("")
  with_dictionary(contents, () => {
    for command in every_command {
      outcome = run_command("{command} words")
      if bad_lines.is_empty() {
        expect outcome.exit_code != 2 and not outcome.stderr.contains("UTF-8")
      } else {
        expect outcome == CommandResult { exit_code: 2, stderr }
        expect read_file_bytes("words") == contents
      }
    }
  })
}

test "named words are printed as typed, or else just those that aren't UTF-8 are refused" (
  words: List<List<Piece>>,
) with scenarios {
  var arguments = List<Text>(), stdout = "no pairs\n", stderr = ""
  for index, pieces in words {
    typed = concat(["word{index}:", pieces.flat_map(piece => copy piece.bytes)])
    arguments.push(system.decode_file_name(typed))  // The host escapes each argument like this.
    stdout.add("no sign in BR: {typed.utf8_lossy()}\n")
    if pieces.any(piece => not piece.is_text) {
      stderr.add("signs: named word {index + 1}: it isn't UTF-8 text\n")
    }
  }

  with_dictionary(short, () => {
    outcome = run_command("lesson words {shlex.join(arguments)}")
    if stderr.is_empty() {
      expect outcome == CommandResult { stdout }
    } else {
      expect outcome == CommandResult { exit_code: 2, stderr }

      // A wrong command line is refused before the file is looked at.
      expect run_command("lesson --each missing {shlex.join(arguments)}") == outcome
    }
  })
}

test "a wrong command line exits with 2" with scenarios {
  with_dictionary(short, () => {
    refused = run_command(
      each("", "write", "merge words", "pairs words --in-place", "swap words --shorthand")
    )
    expect (refused.exit_code, refused.stdout) == (2, "")
    expect read_file("words") == short
  })
}

test "a reader that goes away ends the tool with 141" with scenarios {
  with_dictionary(samples, () => {
    process = start_command("expand words")
    process.close_output()
    expect process.wait_for_exit(1m) == 141
  })
}
