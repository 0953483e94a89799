# Sample entries. They are invented to show the notation, so don't learn Libras from them.
# WORD    | REGION | HAND | STEPS

CASA      | BR | > | = B.neutro.toque *2
APRENDER  | BR | > | C.testa.fecha *2
SÁBADO    | BR | > | C.boca.fecha *2
LARANJA   | BR | > | C.boca.fecha ; C.boca.fecha  # the same sign as SÁBADO
BICICLETA | BR | > | ~ S.neutro>.frente *2
TRABALHAR | BR | > | ~ L.neutro>.frente *2
AJUDAR    | BR | > | B.neutro.frente / B.neutro
FAMÍLIA   | BR | > | = F.neutro>.arco<
REUNIÃO   | BR | < | = R.neutro<.arco>            # recorded by a left-handed signer
BOM DIA   | BR | > | O.boca.abre ; D.neutro<.arco>
DESCULPA  | BR | > | Y.queixo.toque
TRISTE    | SP | > | Y.queixo.baixo

# Regional variants
VERDE     | SP | > | V.queixo.frente
VERDE     | RJ | > | V.queixo.torce
VERDE     | PR | > | V.queixo.frente
MÃE       | RS | > | A.bochecha>.baixo ; A.boca.toque
MÃE       | RJ | > | D.nariz.toque *2

# From a second volunteer's notebook
Casa      | BR | > | B.neutro.toque & B.neutro.toque ; = B.neutro.toque
AJUDAR    | BR | < | B.neutro.frente & B.neutro.parado

# Signs that keep their direction whichever hand makes them, so their HAND is marked with !
ESQUERDA  | BR | >! | L.neutro.reto<
DIREITA   | BR | <! | L.neutro.reto>
