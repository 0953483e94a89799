// What `expand` prints.
import server/scenarios { CommandResult, run_command }
import ../main { with_dictionary }

test "expand shows both hands in each step" with scenarios {
  text = "BICICLETA | BR | > | ~ S.neutro>.frente\nMÃE | RJ | < | D.nariz.toque\n"
  stdout = """
    BICICLETA (BR, line 1), right-handed
    step  right hand        left hand
    1     S.neutro>.frente  S.neutro<.parado
    2     S.neutro>.parado  S.neutro<.frente

    MÃE (RJ, line 2), left-handed
    step  right hand  left hand
    1     -           D.nariz.toque

    """
  with_dictionary(text, () => {
    expect run_command("expand words") == CommandResult { stdout }
  })
}

test "expand says when an entry's direction is fixed" with scenarios {
  stdout = """
    DIREITA (BR, line 1), left-handed, fixed direction
    step  right hand       left hand
    1     B.peito<.parado  L.neutro.reto>

    """
  with_dictionary("DIREITA | BR | <! | L.neutro.reto> / B.peito<\n", () => {
    expect run_command("expand words") == CommandResult { stdout }
  })
}

test "expand starts a left-handed alternation on the left, and shows a dominant hand at rest"
    with scenarios {
  text = "BICICLETA | BR | < | ~ S.neutro<.frente\nOI | RS | > | - & I.neutro<.arco> *2\n"
  stdout = """
    BICICLETA (BR, line 1), left-handed
    step  right hand        left hand
    1     S.neutro>.parado  S.neutro<.frente
    2     S.neutro>.frente  S.neutro<.parado

    OI (RS, line 2), right-handed
    step  right hand  left hand
    1     -           I.neutro<.arco>
    2     -           I.neutro<.arco>

    """
  with_dictionary(text, () => {
    expect run_command("expand words") == CommandResult { stdout }
  })
}
