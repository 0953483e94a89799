part of swap

// Exchanging the sides in an entry's steps spells their mirror image, whatever the shorthand. And a
// text spells only one thing, as proofs/spelling.stet shows. So a swapped entry is compared as it
// was before.

proof fn swaps_read_entries(a: [u8], b: [u8], before: [Entry], swapped: [Entry]) {
  require is_swap(a, b), grammar.is_dictionary(a)
  require before.map(entry => entry.line) == dictionary.entry_lines(a, a.parts('\n').size)
  require swapped.map(entry => entry.line) == dictionary.entry_lines(b, b.parts('\n').size)
  require every entry in before { dictionary.is_written_in(a, entry) }
  require every entry in swapped { dictionary.is_written_in(b, entry) }
  claim before.size == swapped.size
  claim every at in 0..before.size { is_compared_alike(before[at], swapped[at]) }

  is_swap_when_split_into_lines(a, b)
  keeps_entry_lines(a, b, a.parts('\n').size)
  prove every at in 0..before.size { is_compared_alike(before[at], swapped[at]) } by {
    line = before[at].line - 1
    swaps_entry_on(a, b, line)
    swaps_spelled_entry(entry_on(a, line), entry_on(b, line), before[at], swapped[at])
  }
}

proof fn keeps_entry_lines(a: [u8], b: [u8], count: Int) {
  require is_swap(a, b), grammar.is_dictionary(a), 0 <= count <= a.parts('\n').size
  decreases count
  claim dictionary.entry_lines(a, count) == dictionary.entry_lines(b, count)

  if count > 0 {
    swaps_entry_on(a, b, count - 1)
    keeps_entry_lines(a, b, count - 1)
  }
}

proof fn swaps_spelled_entry(a: [u8], b: [u8], x: Entry, y: Entry) {
  require are_fields_swapped(a, b), spelling.spells_entry(a, x), spelling.spells_entry(b, y)
  require x.line == y.line
  claim is_compared_alike(x, y)

  is_mirror_when_trimmed(a.parts('|')[2], b.parts('|')[2])
  prove x.is_marked == a.parts('|')[2].has('!')
  steps = a.parts('|')[3].trim_chars(blanks)
  new_steps = b.parts('|')[3].trim_chars(blanks)
  prove every p: List<Phrase> {
    every q: List<Phrase> {
      if spelling.spells_phrases(steps, p) and spelling.spells_phrases(new_steps, q) {
        if x.is_marked {
          shorthand.meaning(p) == shorthand.meaning(q)
        } else {
          are_mirrored(shorthand.meaning(p), shorthand.meaning(q))
        }
      }
    }
  } by {
    if x.is_marked {
      spelling.spells_one_list_of_phrases(steps, p, q)
    } else {
      mirrors_phrases(steps, new_steps, p, q)
    }
  }

  prove if x.is_marked { x.steps == y.steps } else { are_mirrored(x.steps, y.steps) }
}

spec fn are_mirrored(x: [Step], y: [Step]) -> Bool {
  x.size == y.size and every at in 0..x.size {
    y[at].dominant == x[at].dominant?.mirror_image() and y[at].other == x[at].other?.mirror_image()
  }
}

spec fn mirrored_form(form: Form) -> Form {
  match form {
    :spelled_out(step) => :spelled_out(Step {
      dominant: step.dominant?.mirror_image(),
      other: step.other?.mirror_image(),
    })
    :one_handed(pose) => :one_handed(pose.mirror_image())
    :mirrored(pose) => :mirrored(pose.mirror_image())
    :alternating(pose) => :alternating(pose.mirror_image())
    :held(pose, handshape, place) =>
      :held(pose.mirror_image(), handshape, Place { ..place, side: place.side?.opposite() })
  }
}

proof fn mirrors_phrases(a: [u8], b: [u8], x: [Phrase], y: [Phrase]) {
  require is_mirror(a, b), spelling.spells_phrases(a, x), spelling.spells_phrases(b, y)
  claim are_mirrored(shorthand.meaning(x), shorthand.meaning(y))

  is_mirror_when_split(a, b, ';')
  prove every at in 0..x.size {
    y[at].form == mirrored_form(x[at].form) and y[at].times == x[at].times
  } by {
    mirrors_phrase(a.parts(';')[at], b.parts(';')[at], x[at], y[at])
  }

  mirrors_meaning(x, y)
}

proof fn mirrors_meaning(x: [Phrase], y: [Phrase]) {
  require x.size == y.size
  require every at in 0..x.size {
    y[at].form == mirrored_form(x[at].form) and y[at].times == x[at].times
  }

  decreases x.size
  claim are_mirrored(shorthand.meaning(x), shorthand.meaning(y))

  if x.size > 0 {
    last = x.size - 1
    mirrors_meaning(x[..last], y[..last])
    prove are_mirrored(shorthand.longhand(x[last].form), shorthand.longhand(y[last].form))
    mirrors_repeated(
      shorthand.longhand(x[last].form),
      shorthand.longhand(y[last].form),
      x[last].times,
    )
  }
}

proof fn mirrors_repeated(x: [Step], y: [Step], times: Int) {
  require are_mirrored(x, y), times >= 0
  decreases times
  claim are_mirrored(x.repeat(times), y.repeat(times))

  if times > 0 { mirrors_repeated(x, y, times - 1) }
}

proof fn mirrors_phrase(a: [u8], b: [u8], x: Phrase, y: Phrase) {
  require is_mirror(a, b), spelling.spells_phrase(a, x), spelling.spells_phrase(b, y)
  claim y.form == mirrored_form(x.form) and y.times == x.times

  is_mirror_when_cut(a, b, '*')
  is_mirror_when_trimmed(after(a, '*'), after(b, '*'))
  mirrors_form(a.cut('*').0.trim_chars(blanks), b.cut('*').0.trim_chars(blanks), x.form)
  spelling.spells_one_form(b.cut('*').0.trim_chars(blanks), y.form, mirrored_form(x.form))
}

proof fn mirrors_form(a: [u8], b: [u8], form: Form) {
  require is_mirror(a, b), spelling.spells_form(a, form)
  claim spelling.spells_form(b, mirrored_form(form))

  match form {
    :spelled_out(step) => {
      is_mirror_when_cut(a, b, '&')
      mirrors_hand(a.cut('&').0, b.cut('&').0, step.dominant)
      mirrors_hand(after(a, '&'), after(b, '&'), step.other)
    }
    :one_handed(pose) => mirrors_hand(a, b, pose)
    :mirrored(pose) | :alternating(pose) => mirrors_hand(a[1..], b[1..], pose)
    :held(pose, _, _) => {
      is_mirror_when_cut(a, b, '/')
      mirrors_hand(a.cut('/').0, b.cut('/').0, pose)
      is_mirror_when_trimmed(after(a, '/'), after(b, '/'))
      is_mirror_when_split(after(a, '/').trim_chars(blanks), after(b, '/').trim_chars(blanks), '.')
    }
  }
}

proof fn mirrors_hand(a: [u8], b: [u8], hand: Pose?) {
  require is_mirror(a, b), spelling.spells_hand(a, hand)
  claim spelling.spells_hand(b, hand?.mirror_image())

  is_mirror_when_trimmed(a, b)
  is_mirror_when_split(a.trim_chars(blanks), b.trim_chars(blanks), '.')
}
