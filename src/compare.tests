import ./notation

// Checks the relation in both orders, and returns it.
fn between(first: Str, second: Str) -> Relation? {
  a = notation.read_entry(1, first)
  b = notation.read_entry(2, second)
  expect relation(a, b) == relation(b, a)
  relation(a, b)
}

fn between_signs(first: Str, second: Str) -> Relation? {
  between("UM | BR | > | {first}", "DOIS | BR | > | {second}")
}

test "one feature makes a contrasting pair, however many hands and steps show it" {
  expect between_signs("C.testa.fecha *2", "C.boca.fecha *2") == :contrast(:place)
  expect between_signs("~ S.neutro>.frente", "~ L.neutro>.frente") == :contrast(:handshape)
  expect between_signs("B.peito.reto<", "B.peito.reto>") == :contrast(:movement)
  expect between_signs("= B.peito.toque", "B.peito.toque / B.peito") == :contrast(:movement)
}

test "signs that differ in two features aren't related, even in different hands or steps" {
  expect between_signs("C.testa.fecha", "B.boca.fecha") is none
  expect between_signs("C.testa.fecha / B.peito", "C.boca.fecha / A.peito") is none
  expect between_signs("C.testa.fecha ; C.boca.abre", "B.testa.fecha ; C.boca.toque") is none
}

test "a sign with an extra step or an extra hand isn't related" {
  expect between_signs(
    "C.testa.fecha",
    each("C.testa.fecha *2", "C.boca.fecha *2", "= C.boca.fecha"),
  ) is none
}

test "a duplicate may have other shorthand, the other hand, or another spelling" {
  expect between(
    "MÃE  SURDA | SP | > | = B.olho>.abre",
    "ma\u{303}e surda | SP | < | B.olho<.abre & B.olho>.abre",
  ) == :duplicates
  expect between("AVÔ | SP | > | S.queixo.toque", "AVÓ | SP | > | S.queixo.toque") == :homonyms
}

test "a marked entry is compared as written, in its places as well as its movements" {
  first = "UM | BR | {each(">", ">!", "<!")} | L.ombro>.reto< / B.peito<"
  expect between(first, "UM | BR | <! | L.ombro>.reto< / B.peito<") == :duplicates
  expect between(first, "DOIS | BR | <! | L.ombro>.reto> / B.peito<") == :contrast(:movement)
  expect between(first, "DOIS | BR | <! | L.ombro<.reto< / B.peito>") == :contrast(:place)
  expect between(first, "UM | BR | <! | L.ombro<.reto> / B.peito>") is none
}

test "an unmarked left-handed entry is still its mirror image beside a marked one" {
  marked = "UM | BR | {each(">!", "<!")} | L.neutro.reto<"
  expect between(marked, "UM | BR | < | L.neutro.reto>") == :duplicates
  expect between(marked, "UM | BR | < | L.neutro.reto<") == :variants(:movement)
}

test "a marked entry never contrasts with its steps in the other hands, whatever the HANDs" {
  marked = "UM | BR | {each(">!", "<!")} | A.olho>.abre & B.olho>.abre ; C.boca.cima & D.boca.cima"
  (hand, side) = each((">", ">"), (">!", ">"), ("<!", ">"), ("<", "<"))
  first_step = "{hand} | B.olho{side}.abre & A.olho{side}.abre"
  exchanged = "{first_step} ; D.boca.cima & C.boca.cima"
  expect between(marked, "DOIS | BR | {exchanged}") is none
  expect between(marked, "UM | BR | {exchanged}") == :variants(:handshape)
  expect between(marked, "DOIS | BR | {first_step} ; C.boca.cima & D.boca.cima")
    == :contrast(:handshape)
}

test "two unmarked entries contrast even if one has the other's steps in the other hands" {
  expect between_signs("= S.olho>.torce", "= S.olho<.torce") == :contrast(:place)
}

test "a gap makes another word, so its sign isn't a duplicate or a variant" {
  first = "POR QUE | BR | > | D.neutro.toque"
  expect between(first, "PORQUE | BR | > | D.neutro.toque") == :homonyms
  expect between(first, "PORQUE | BR | > | D.testa.toque") == :contrast(:place)
}

test "regional variants are neither duplicates nor a contrasting pair" {
  other = each("RJ", "BR")
  expect between("VERDE | SP | > | V.queixo.frente", "VERDE | {other} | > | V.queixo.frente")
    is none
  expect between("VERDE | SP | > | V.queixo.frente", "VERDE | {other} | > | V.queixo.torce")
    == :variants(:movement)
}

test "a regional sign contrasts with a national one, but not with another region's" {
  expect between("UM | SP | > | Y.queixo.baixo", "DOIS | BR | > | Y.queixo.toque")
    == :contrast(:movement)
  expect between("UM | SP | > | Y.queixo.baixo", "DOIS | RJ | > | Y.queixo.toque") is none
}
