import ./notation

// Each argument is an entry's HAND and STEPS, and the two have to be a contrasting pair.
fn listed(first: Str, second: Str) -> Text {
  a = notation.read_entry(1, "UM | BR | {first}")
  b = notation.read_entry(2, "DOIS | BR | {second}")
  some(:contrast(feature)) = compare.relation(a, b) else panic("they aren't a contrasting pair")
  between(a, b, feature).map(change => change.text()).join(", ")
}

test "changes go step by step, with the dominant hand first" {
  expect listed(
    "{each(">", "<")} | A.boca.abre & B.boca.abre ; X.boca.abre ; - & C.boca.abre",
    "> | 1.boca.abre & 4.boca.abre ; X.boca.abre ; - & 5.boca.abre",
  ) == "A vs 1, B vs 4, C vs 5"
}

test "a change that equals an earlier one, or its mirror image, is left out" {
  expect listed("> | C.testa.fecha *3", "> | C.boca.fecha *3") == "testa vs boca"
  expect listed("> | = 5.ombro>.baixo", "> | = 5.olho>.baixo") == "ombro> vs olho>"
  expect listed("> | = 5.peito.baixo", "> | = 5.peito<.baixo") == "peito vs peito<"
  expect listed("> | = 5.peito.reto<", "> | = 5.peito.reto>") == "reto< vs reto>"
  expect listed("> | ~ 5.peito.arco<", "> | ~ 5.peito.cima") == "arco< vs cima"
}

test "a change that's reversed, or only half mirrored, is listed again" {
  expect listed("> | A.boca.abre ; B.boca.abre", "> | B.boca.abre ; A.boca.abre")
    == "A vs B, B vs A"
  expect listed("> | = 5.ombro>.baixo", "> | 5.olho>.baixo & 5.olho>.baixo")
    == "ombro> vs olho>, ombro< vs olho>"
}

test "only an unmarked left-handed entry's codes are mirrored" {
  expect listed("< | 5.ombro<.baixo", "< | 5.olho>.baixo") == "ombro> vs olho<"
  expect listed("<! | 5.ombro<.baixo", "< | 5.olho>.baixo") == "ombro< vs olho<"
}
