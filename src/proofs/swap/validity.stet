part of swap

// Wherever the notation allows one side it allows the other. So a valid text stays valid however
// its sides are changed, and these lemmas, which follow the grammar downward, needn't know where
// the comments are.

proof fn stays_utf8(a: [u8], b: [u8]) {
  require differ_only_in_sides(a, b), is_utf8(a)
  claim is_utf8(b)
}

proof fn stays_dictionary(a: [u8], b: [u8]) {
  require differ_only_in_sides(a, b), grammar.is_dictionary(a)
  claim grammar.is_dictionary(b)

  differ_only_in_sides_when_split(a, b, '\n')
  prove every at, line in b.parts('\n') { grammar.is_line(grammar.content(line, at == 0)) } by {
    stays_line(grammar.content(a.parts('\n')[at], at == 0), grammar.content(line, at == 0))
  }
}

proof fn stays_line(a: [u8], b: [u8]) {
  require differ_only_in_sides(a, b), grammar.is_line(a)
  claim grammar.is_line(b)

  gains_no_line_break(a, b)
  differ_only_in_sides_when_trimmed(a.cut('#').0, b.cut('#').0)
  stays_entry(grammar.entry_part(a), grammar.entry_part(b))
}

proof fn gains_no_line_break(a: [u8], b: [u8]) {
  require differ_only_in_sides(a, b)
  claim if grammar.has_line_break(b) { grammar.has_line_break(a) }
}

proof fn stays_entry(a: [u8], b: [u8]) {
  require differ_only_in_sides(a, b)
  claim if grammar.is_entry(a) { grammar.is_entry(b) }

  differ_only_in_sides_when_split(a, b, '|')
  if a.parts('|').size == 4 {
    x = a.parts('|')
    y = b.parts('|')
    differ_only_in_sides_when_trimmed(x[2], y[2])

    // A word and a region hold no side, so they don't change at all.
    stays_word(x[0].trim_chars(blanks), y[0].trim_chars(blanks))
    stays_region(x[1].trim_chars(blanks), y[1].trim_chars(blanks))

    stays_steps(x[3].trim_chars(blanks), y[3].trim_chars(blanks))
  }
}

proof fn stays_word(a: [u8], b: [u8]) {
  require differ_only_in_sides(a, b)
  claim if grammar.is_word(a) { a == b }
}

proof fn stays_region(a: [u8], b: [u8]) {
  require differ_only_in_sides(a, b)
  claim if grammar.is_region(a) { a == b }
}

proof fn stays_steps(a: [u8], b: [u8]) {
  require differ_only_in_sides(a, b)
  claim if grammar.is_steps(a) { grammar.is_steps(b) }

  differ_only_in_sides_when_split(a, b, ';')
  prove every at, phrase in b.parts(';') {
    if grammar.is_phrase(a.parts(';')[at]) { grammar.is_phrase(phrase) }
  } by {
    stays_phrase(a.parts(';')[at], phrase)
  }
}

proof fn stays_phrase(a: [u8], b: [u8]) {
  require differ_only_in_sides(a, b)
  claim if grammar.is_phrase(a) { grammar.is_phrase(b) }

  differ_only_in_sides_when_cut(a, b, '*')
  differ_only_in_sides_when_trimmed(after(a, '*'), after(b, '*'))
  stays_form(a.cut('*').0.trim_chars(blanks), b.cut('*').0.trim_chars(blanks))
}

proof fn stays_form(a: [u8], b: [u8]) {
  require differ_only_in_sides(a, b)
  claim if grammar.is_form(a) { grammar.is_form(b) }

  if a.size > 0 { stays_hand(a[1..], b[1..]) }
  stays_hand(a.cut('/').0, b.cut('/').0)
  stays_hand(after(a, '/'), after(b, '/'))
  stays_hand(a.cut('&').0, b.cut('&').0)
  stays_hand(after(a, '&'), after(b, '&'))
}

proof fn stays_hand(a: [u8], b: [u8]) {
  require differ_only_in_sides(a, b)
  claim if grammar.is_pose(a) { grammar.is_pose(b) }
  claim if grammar.is_held_hand(a) { grammar.is_held_hand(b) }
  claim if grammar.is_at_rest(a) { grammar.is_at_rest(b) }

  differ_only_in_sides_when_split(a.trim_chars(blanks), b.trim_chars(blanks), '.')
}
