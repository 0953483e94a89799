fn steps_of(text: Str) -> List<Step> { shorthand.expand(read_phrases(text)) }

test "every pose reads back from its code" (pose: Pose) { expect read_pose(pose.code()) == pose }

test "different shorthand for the same steps expands identically" {
  (short, long) = each(
    ("B.boca.abre", "B.boca.abre & -"),
    ("= L.ombro>.reto<", "L.ombro>.reto< & L.ombro<.reto>"),
    ("= B.peito.toque", "B.peito.toque & B.peito.toque"),
    ("= B.peito>.parado", "B.peito>.parado / B.peito<"),
    ("V.peito.toque / B.peito<", "V.peito.toque & B.peito<.parado"),
    ("~ S.neutro>.frente", "S.neutro>.frente / S.neutro< ; S.neutro>.parado & S.neutro<.frente"),
    ("~ 5.olho>.parado", "= 5.olho>.parado *2"),
    ("~1.boca.cima*3", "\t~ 1.boca.cima * 2 ; ~ 1.boca.cima "),
  )

  expect steps_of(short) == steps_of(long)
}

test "a mistake says what was expected, and where" {
  (text, expected, found) = each(
    ("", Expected.pose, ""),
    ("B.boca.abre ;", Expected.pose, ""),
    ("B.boca", Expected.pose, "B.boca"),
    ("-", Expected.pose, "-"),
    ("b.boca.abre", Expected.handshape, "b"),
    ("B. boca.abre", Expected.place, " boca"),
    ("B.boca.voa", Expected.movement, "voa"),
    ("B.ombro.abre", Expected.side, "ombro"),
    ("B.boca.reto", Expected.side, "reto"),
    ("B.boca>.abre", Expected.no_side, "boca>"),
    ("B.boca.abre<", Expected.no_side, "abre<"),
    ("B.boca.abre / B.boca.abre", Expected.held_hand, "B.boca.abre"),
    ("- & -", Expected.active_hand, "- & -"),
    ("B.boca.abre *1", Expected.times, "1"),
    ("B.boca.abre *10", Expected.times, "10"),
  )

  expect read_phrases(text) fails Mistake { expected, found }
}
