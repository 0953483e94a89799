// What `duplicates` and `pairs` find.
import server/scenarios { CommandResult, run_command }
import ../main { with_dictionary }
import ./dictionaries { directions, exchanged, samples }

test "the samples' duplicates leave out the regional variants" with scenarios {
  stdout = """
    homonyms: SÁBADO (BR, line 6) and LARANJA (BR, line 7)
    duplicates: CASA (BR, line 4) and Casa (BR, line 25)
    duplicates: AJUDAR (BR, line 10) and AJUDAR (BR, line 26)

    """
  with_dictionary(samples, () => {
    expect run_command("duplicates words") == CommandResult { stdout }
  })
}

test "the samples' near matches are listed by feature" with scenarios {
  stdout = """
    contrasting pair, by handshape: BICICLETA (BR, line 8) and TRABALHAR (BR, line 9)
    contrasting pair, by handshape: FAMÍLIA (BR, line 11) and REUNIÃO (BR, line 12)
    contrasting pair, by place: APRENDER (BR, line 5) and SÁBADO (BR, line 6)
    contrasting pair, by place: APRENDER (BR, line 5) and LARANJA (BR, line 7)
    contrasting pair, by movement: DESCULPA (BR, line 14) and TRISTE (SP, line 15)
    variants of one word, by movement: VERDE (SP, line 18) and VERDE (RJ, line 19)
    variants of one word, by movement: VERDE (RJ, line 19) and VERDE (PR, line 20)
    contrasting pair, by movement: ESQUERDA (BR, line 29) and DIREITA (BR, line 30)

    """
  with_dictionary(samples, () => {
    expect run_command("pairs words") == CommandResult { stdout }
  })
}

test "ESQUERDA and a left-handed DIREITA are a contrasting pair once they're marked"
    with scenarios {
  stdout = "contrasting pair, by movement: ESQUERDA (BR, line 1) and DIREITA (BR, line 2)\n"
  with_dictionary(directions, () => {
    expect run_command("pairs words") == CommandResult { stdout }
  })
}

test "a marked entry can have the same sign as an unmarked one" with scenarios {
  unmarked = "Direita | BR | > | L.neutro.reto>\nPASSAR | BR | < | L.neutro.reto>\n"
  stdout = """
    duplicates: DIREITA (BR, line 2) and Direita (BR, line 3)
    homonyms: ESQUERDA (BR, line 1) and PASSAR (BR, line 4)

    """
  with_dictionary(directions + unmarked, () => {
    expect run_command("duplicates words") == CommandResult { stdout }
  })
}

test "a marked sign doesn't contrast with itself made by the other hands" with scenarios {
  stdout = """
    contrasting pair, by place: ABRIR (BR, line 1) and PORTA (BR, line 3)
    contrasting pair, by place: LIVRO (BR, line 2) and PORTA (BR, line 3)
    contrasting pair, by place: FRIO (BR, line 6) and ESCURO (BR, line 7)
    variants of one word, by place: ONDA (SP, line 8) and ONDA (SP, line 9)

    """
  with_dictionary(exchanged, () => {
    expect run_command("pairs words") == CommandResult { stdout }
    expect run_command("duplicates words") == CommandResult {}
  })
}

test "joining two files that have byte-order marks hides no duplicate" with scenarios {
  notebook = "\u{feff}CASA | BR | > | = B.peito.toque\n"
  stdout = "duplicates: CASA (BR, line 1) and \u{feff}CASA (BR, line 2)\n"
  with_dictionary(notebook + notebook, () => {
    expect run_command("duplicates words") == CommandResult { stdout }
  })
}

test "a phone's apostrophe or hyphen hides no duplicate" with scenarios {
  text = """
    CAIXA-D'ÁGUA | BR | > | C.neutro.baixo
    Caixa\u{2013}d’água | BR | > | C.neutro.baixo
    GUARDA-CHUVA | SP | > | S.testa.cima
    GUARDA CHUVA | SP | > | S.testa.cima
    GUARDA\u{2011}CHUVA | RJ | > | S.testa.cima

    """
  stdout = """
    duplicates: CAIXA-D'ÁGUA (BR, line 1) and Caixa\u{2013}d’água (BR, line 2)
    homonyms: GUARDA-CHUVA (SP, line 3) and GUARDA CHUVA (SP, line 4)

    """
  with_dictionary(text, () => {
    expect run_command("duplicates words") == CommandResult { stdout }
    expect run_command("write words --shorthand") == CommandResult { stdout: text }
  })
}

test "a phone's apostrophe doesn't make a word contrast with itself" with scenarios {
  text = """
    COPO-D'ÁGUA | SP | > | C.boca.cima
    COPO-D´ÁGUA | BR | > | C.boca.tras
    COPO-DÁGUA | RJ | > | C.boca.cima

    """
  stdout = """
    variants of one word, by movement: COPO-D'ÁGUA (SP, line 1) and COPO-D´ÁGUA (BR, line 2)
    contrasting pair, by movement: COPO-D´ÁGUA (BR, line 2) and COPO-DÁGUA (RJ, line 3)

    """
  with_dictionary(text, () => {
    expect run_command("pairs words") == CommandResult { stdout }
  })
}

test "an ordinal sign and a degree sign make two words, but a soft hyphen doesn't" with scenarios {
  text = """
    1\u{ba} ANO | BR | > | 1.neutro.cima
    1\u{b0} ANO | BR | > | 1.neutro.cima
    ESCOLA | SP | > | = B.peito.toque
    es\u{ad}cola | SP | < | B.peito.toque & B.peito.toque

    """
  stdout = """
    homonyms: 1\u{ba} ANO (BR, line 1) and 1\u{b0} ANO (BR, line 2)
    duplicates: ESCOLA (SP, line 3) and es\u{ad}cola (SP, line 4)

    """
  with_dictionary(text, () => {
    expect run_command("duplicates words") == CommandResult { stdout }
  })
}
