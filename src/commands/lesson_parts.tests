// The parts of `lesson --each`, and how they take turns.
import server/scenarios { CommandResult, run_command }
import ../main { with_dictionary }

const all_features = """
  DESCULPA | BR | > | Y.queixo.toque
  TRISTE | BR | > | Y.queixo.baixo
  APRENDER | BR | > | C.testa.fecha *2
  SÁBADO | BR | > | C.boca.fecha *2
  LARANJA | BR | > | C.boca.fecha ; C.boca.fecha
  BICICLETA | BR | > | ~ S.neutro>.frente *2
  TRABALHAR | BR | > | ~ L.neutro>.frente *2
  FAMÍLIA | BR | > | = F.neutro>.arco<
  REUNIÃO | BR | < | = R.neutro<.arco>
  ESQUERDA | BR | >! | L.neutro.reto<
  DIREITA | BR | <! | L.neutro.reto>

  """

const no_place = """
  BICICLETA | BR | > | ~ S.neutro>.frente *2
  TRABALHAR | BR | > | ~ L.neutro>.frente *2
  DESCULPA | BR | > | Y.queixo.toque
  TRISTE | BR | > | Y.queixo.baixo

  """

const contested = """
  CASA | BR | > | B.testa.toque
  MESA | BR | > | C.boca.cima
  GATO | BR | > | D.queixo.abre
  PAI | BR | > | L.testa.toque
  SOL | BR | > | S.boca.cima
  LUA | BR | > | V.queixo.abre
  RIO | BR | > | C.nariz.cima
  MAR | BR | > | D.queixo.fecha

  """

test "--each gives a part for each feature, and numbers the pairs straight through" with scenarios {
  stdout = """
    handshape:
    1. FAMÍLIA (BR, line 8) and REUNIÃO (BR, line 9), by handshape: F vs R
    2. BICICLETA (BR, line 6) and TRABALHAR (BR, line 7), by handshape: S vs L
    place:
    3. APRENDER (BR, line 3) and SÁBADO (BR, line 4), by place: testa vs boca
       same sign as SÁBADO: LARANJA (BR, line 5)
    movement:
    4. DESCULPA (BR, line 1) and TRISTE (BR, line 2), by movement: toque vs baixo
    5. ESQUERDA (BR, line 10) and DIREITA (BR, line 11), by movement: reto< vs reto>

    """
  with_dictionary(all_features, () => {
    expect run_command("lesson words --each") == CommandResult { stdout }
  })
}

test "--count limits each part" with scenarios {
  stdout = """
    handshape:
    1. FAMÍLIA (BR, line 8) and REUNIÃO (BR, line 9), by handshape: F vs R
    place:
    2. APRENDER (BR, line 3) and SÁBADO (BR, line 4), by place: testa vs boca
       same sign as SÁBADO: LARANJA (BR, line 5)
    movement:
    3. DESCULPA (BR, line 1) and TRISTE (BR, line 2), by movement: toque vs baixo

    """
  with_dictionary(all_features, () => {
    expect run_command("lesson words --each --count 1") == CommandResult { stdout }
  })
}

test "named words apply to every part, and those in no part are listed once at the end"
    with scenarios {
  stdout = """
    handshape:
    1. BICICLETA (BR, line 6) and TRABALHAR (BR, line 7), by handshape: S vs L
    place:
    no pairs
    movement:
    2. DESCULPA (BR, line 1) and TRISTE (BR, line 2), by movement: toque vs baixo
    no sign in BR: gato
    left out: direita

    """
  with_dictionary(all_features, () => {
    expect run_command("lesson words gato direita bicicleta Triste --each --count 1")
      == CommandResult { stdout }
  })
}

test "a part with no pair says so" with scenarios {
  stdout = """
    handshape:
    1. BICICLETA (BR, line 1) and TRABALHAR (BR, line 2), by handshape: S vs L
    place:
    no pairs
    movement:
    2. DESCULPA (BR, line 3) and TRISTE (BR, line 4), by movement: toque vs baixo

    """
  with_dictionary(no_place, () => {
    expect run_command("lesson words --each") == CommandResult { stdout }
  })
}

test "all three parts say that they have no pairs if the dictionary has no entries" with scenarios {
  stdout = """
    handshape:
    no pairs
    place:
    no pairs
    movement:
    no pairs
    no sign in BR: casa

    """
  with_dictionary("# no entries yet\n", () => {
    expect run_command("lesson words casa --each") == CommandResult { stdout }
  })
}

test "the region applies to every part" with scenarios {
  text = """
    DESCULPA | BR | > | Y.queixo.toque
    TRISTE | BR | > | Y.queixo.baixo
    Triste | SP | > | 5.peito.cima
    MEDO | BR | > | 5.barriga.cima
    FAMÍLIA | BR | > | = F.neutro>.arco<
    REUNIÃO | RJ | > | = R.neutro>.arco<
    VERDE | SP | > | V.nariz.frente
    VER | BR | > | V.nariz.torce

    """
  stdout = """
    handshape:
    no pairs
    place:
    1. Triste (SP, line 3) and MEDO (BR, line 4), by place: peito vs barriga
    movement:
    2. VERDE (SP, line 7) and VER (BR, line 8), by movement: frente vs torce

    """
  with_dictionary(text, () => {
    expect run_command("lesson words --each --region SP") == CommandResult { stdout }
  })
}

test "a short part makes no other longer" with scenarios {
  text = """
    FAMÍLIA | BR | > | = F.neutro>.arco<
    REUNIÃO | BR | > | = R.neutro>.arco<
    BICICLETA | BR | > | ~ S.neutro>.frente
    TRABALHAR | BR | > | ~ L.neutro>.frente
    UM | BR | > | A.testa.toque ; B.testa.cima
    DOIS | BR | > | C.testa.toque ; D.testa.cima

    """
  stdout = """
    handshape:
    1. FAMÍLIA (BR, line 1) and REUNIÃO (BR, line 2), by handshape: F vs R
    2. BICICLETA (BR, line 3) and TRABALHAR (BR, line 4), by handshape: S vs L
    place:
    no pairs
    movement:
    no pairs

    """
  with_dictionary(text, () => {
    expect run_command("lesson words --each --count 2") == CommandResult { stdout }
  })
}

test "a part passes over a word that another part has taken, even with another sign"
    with scenarios {
  text = """
    UM | BR | > | A.boca.abre
    DOIS | BR | > | B.boca.abre
    Um | BR | > | C.testa.toque
    TRÊS | BR | > | C.nariz.toque
    QUATRO | BR | > | D.peito.cima *2
    CINCO | BR | > | D.queixo.cima *2
    Dois | BR | > | E.barriga.torce
    SEIS | BR | > | E.barriga.tras

    """
  stdout = """
    handshape:
    1. UM (BR, line 1) and DOIS (BR, line 2), by handshape: A vs B
    place:
    2. QUATRO (BR, line 5) and CINCO (BR, line 6), by place: peito vs queixo
    movement:
    no pairs left: try --by movement

    """
  with_dictionary(text, () => {
    expect run_command("lesson words --each --count 1") == CommandResult { stdout }
  })
}

test "a part passes over a sign that another part has taken, even for another word or hand"
    with scenarios {
  text = """
    UM | BR | > | A.olho>.abre
    DOIS | BR | > | A.boca.abre
    TRÊS | BR | < | A.olho<.abre
    QUATRO | BR | > | A.olho>.fecha

    """
  stdout = """
    handshape:
    no pairs
    place:
    1. UM (BR, line 1) and DOIS (BR, line 2), by place: olho> vs boca
       same sign as UM: TRÊS (BR, line 3)
    movement:
    no pairs left: try --by movement
    left out: quatro

    """
  with_dictionary(text, () => {
    expect run_command("lesson words um quatro --each") == CommandResult { stdout }
  })
}

test "a pair that didn't fit in its part uses nothing up" with scenarios {
  text = """
    UM | BR | > | A.boca.abre
    DOIS | BR | > | B.boca.abre
    TRÊS | BR | > | C.testa.toque
    QUATRO | BR | > | D.testa.toque
    CINCO | BR | > | C.nariz.toque
    SEIS | BR | > | C.queixo.toque

    """
  stdout = """
    handshape:
    1. UM (BR, line 1) and DOIS (BR, line 2), by handshape: A vs B
    place:
    2. TRÊS (BR, line 3) and CINCO (BR, line 5), by place: testa vs nariz
    movement:
    no pairs

    """
  with_dictionary(text, () => {
    expect run_command("lesson words --each --count 1") == CommandResult { stdout }
  })
}

test "each part takes one pair before any takes a second" with scenarios {
  stdout = """
    handshape:
    1. CASA (BR, line 1) and PAI (BR, line 4), by handshape: B vs L
    place:
    2. MESA (BR, line 2) and RIO (BR, line 7), by place: boca vs nariz
    movement:
    3. GATO (BR, line 3) and MAR (BR, line 8), by movement: abre vs fecha

    """
  with_dictionary(contested, () => {
    expect run_command("lesson words casa mesa gato --each") == CommandResult { stdout }
  })
}

test "a part whose candidates were all used up says so" with scenarios {
  stdout = """
    handshape:
    1. MESA (BR, line 2) and SOL (BR, line 5), by handshape: C vs S
    place:
    no pairs left: try --by place
    movement:
    no pairs
    left out: rio

    """
  with_dictionary(contested, () => {
    expect run_command("lesson words mesa rio --each") == CommandResult { stdout }
  })
}

test "the parts with fewer candidates pick first" with scenarios {
  text = """
    AMIGO | BR | > | A.boca.toque
    BOLA | BR | > | B.boca.toque
    CHAVE | BR | > | A.testa.toque
    DOCE | BR | > | B.boca.baixo
    ESCOLA | BR | > | L.peito.cima
    FESTA | BR | > | S.peito.cima

    """
  stdout = """
    handshape:
    1. ESCOLA (BR, line 5) and FESTA (BR, line 6), by handshape: L vs S
    place:
    2. AMIGO (BR, line 1) and CHAVE (BR, line 3), by place: boca vs testa
    movement:
    3. BOLA (BR, line 2) and DOCE (BR, line 4), by movement: toque vs baixo

    """
  with_dictionary(text, () => {
    expect run_command("lesson words --each --count 1") == CommandResult { stdout }
  })
}

test "parts with fewer candidates pick first in every round, but are printed in the usual order"
    with scenarios {
  text = """
    PAI | BR | > | A.testa.toque
    MÃE | BR | > | A.boca.toque
    SOL | BR | > | C.nariz.cima
    LUA | BR | > | C.peito.cima
    MAR | BR | > | D.nariz.cima
    RIO | BR | > | V.queixo.abre
    TIO | BR | > | B.testa.toque
    CÉU | BR | > | L.queixo.abre

    """
  stdout = """
    handshape:
    1. SOL (BR, line 3) and MAR (BR, line 5), by handshape: C vs D
    2. RIO (BR, line 6) and CÉU (BR, line 8), by handshape: V vs L
    place:
    3. PAI (BR, line 1) and MÃE (BR, line 2), by place: testa vs boca
    movement:
    no pairs

    """
  with_dictionary(text, () => {
    expect run_command("lesson words --each") == CommandResult { stdout }
  })
}

test "--each with --by is a wrong command line" with scenarios {
  options = each("--each --by place", "--by handshape --each")
  with_dictionary(no_place, () => {
    refused = run_command("lesson words {options}")
    expect (refused.exit_code, refused.stdout) == (2, "")
    expect refused.stderr.contains("--each can't be used with --by")
  })
}
