// Dictionaries that the tests of several subjects use.

pub const samples: [u8] = embed "../../samples/dictionary.txt"

// One entry, in shorthand and spelled out.
pub const short = "CASA | BR | > | = B.peito.toque  # note\n"
pub const long = "CASA | BR | > | B.peito.toque & B.peito.toque  # note\n"

// Two marked entries that contrast, with different dominant hands.
pub const directions = "ESQUERDA | BR | >! | L.neutro.reto<\nDIREITA | BR | <! | L.neutro.reto>\n"

// Signs that are the same with their hands exchanged, marked and not.
pub const exchanged = """
  ABRIR | BR | >! | = B.neutro>.toque
  LIVRO | BR | <! | = B.neutro<.toque
  PORTA | BR | > | = B.ombro>.toque
  PASSAR | BR | > | 5.peito>.reto< & 5.peito<.reto<
  VENTO | BR | <! | 5.peito<.reto< & 5.peito>.reto<
  FRIO | BR | > | = S.olho>.torce
  ESCURO | BR | > | = S.olho<.torce
  ONDA | SP | >! | = C.orelha>.cima
  ONDA | SP | <! | = C.orelha<.cima

  """
