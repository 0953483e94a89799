const right_to_left = Pose {
  handshape: :l,
  place: Place { area: :shoulder, side: :right },
  movement: Movement { motion: :straight, toward: :left },
}

const left_to_right = Pose {
  handshape: :l,
  place: Place { area: :shoulder, side: :left },
  movement: Movement { motion: :straight, toward: :right },
}

test "a mirrored hand has the opposite side and direction" {
  expect expand([Phrase { form: :mirrored(right_to_left) }])
    == [Step { dominant: right_to_left, other: left_to_right }]
}

test "alternating hands take turns, and the dominant one starts" {
  still = Movement { motion: :still }
  first = Step { dominant: right_to_left, other: Pose { ..left_to_right, movement: still } }
  second = Step { dominant: Pose { ..right_to_left, movement: still }, other: left_to_right }
  expect expand([Phrase { form: :alternating(right_to_left), times: 2 }])
    == [first, second, first, second]
}

test "spelling out an expansion doesn't change it" (phrases: List<Phrase>) {
  steps = expand(phrases)
  expect expand(steps.map(step => Phrase { form: :spelled_out(step) })) == steps
}
