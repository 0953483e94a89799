part of swap

// A swap knows only bytes. These lemmas follow the text down to an entry's fields, to show that
// what it takes for a mark is just a mark in HAND.

proof fn swaps_entry_on(a: [u8], b: [u8], at: Size) {
  require is_swap(a, b), grammar.is_dictionary(a), at < a.parts('\n').size
  claim entry_on(a, at).size == entry_on(b, at).size
  claim if entry_on(a, at).size > 0 { are_fields_swapped(entry_on(a, at), entry_on(b, at)) }

  is_swap_when_split_into_lines(a, b)
  x = a.parts('\n')[at]
  y = b.parts('\n')[at]
  swaps_content(x, y, at == 0)
  swaps_entry_part(grammar.content(x, at == 0), grammar.content(y, at == 0))
  if entry_on(a, at).size > 0 { swaps_fields(entry_on(a, at), entry_on(b, at)) }
}

proof fn swaps_content(a: [u8], b: [u8], is_first: Bool) {
  require is_swap(a, b), not a.has('\n')
  claim is_swap(grammar.content(a, is_first), grammar.content(b, is_first))

  start = if is_first and a.starts_with("\u{feff}") { 3 } else { 0 }
  is_swap_when_sliced(a, b, start, start + grammar.content(a, is_first).size)
}

proof fn swaps_entry_part(a: [u8], b: [u8]) {
  require is_swap(a, b), not a.has('\n')
  claim is_swap(grammar.entry_part(a), grammar.entry_part(b))

  is_swap_when_trimmed(a.cut('#').0, b.cut('#').0)
}

proof fn swaps_fields(a: [u8], b: [u8]) {
  require is_swap(a, b), not a.has('\n'), not a.has('#'), grammar.is_entry(a)
  claim are_fields_swapped(a, b)

  differ_only_in_sides_when_split(a, b, '|')
  has_four_fields(a)
  has_four_fields(b)
  swaps_field(a, b)
  region = after(a, '|')
  new_region = after(b, '|')
  swaps_field(region, new_region)
  hand = after(region, '|')
  new_hand = after(new_region, '|')
  steps_have_no_mark(after(hand, '|').trim_chars(blanks))
  swaps_hand_and_steps(hand, new_hand)
}

proof fn has_four_fields(a: [u8]) {
  require a.parts('|').size == 4
  claim a.parts('|')[0] == a.cut('|').0 and a.parts('|')[1] == after(a, '|').cut('|').0
  claim a.parts('|')[2] == after(after(a, '|'), '|').cut('|').0
  claim a.parts('|')[3] == after(after(after(a, '|'), '|'), '|')
}

// The first field has no side, so it stays, and what follows is swapped as if it stood alone.
proof fn swaps_field(a: [u8], b: [u8]) {
  require is_swap(a, b), not a.has('\n'), not a.has('#'), a.has('|')
  require not a.cut('|').0.has('<'), not a.cut('|').0.has('>')
  claim b.has('|') and b.cut('|').0 == a.cut('|').0 and is_swap(after(a, '|'), after(b, '|'))

  start = a.find_or_end('|') + 1
  is_swap_when_sliced(a, b, start, a.size)
}

proof fn swaps_hand_and_steps(a: [u8], b: [u8]) {
  require is_swap(a, b), not a.has('\n'), not a.has('#'), a.has('|')
  require grammar.is_hand(a.cut('|').0.trim_chars(blanks)), not after(a, '|').has('!')
  claim b.has('|') and is_mirror(a.cut('|').0, b.cut('|').0)
  claim if a.cut('|').0.has('!') {
    after(b, '|') == after(a, '|')
  } else {
    is_mirror(after(a, '|'), after(b, '|'))
  }

  differ_only_in_sides_when_cut(a, b, '|')

  // The steps hold no !, so the only mark is the one straight after HAND's side.
  side = a.cut('|').0.skip(0, blanks)
  prove every at in 0..a.size { is_kept(a, at) == (a.cut('|').0.has('!') and at > side + 1) }
}

proof fn steps_have_no_mark(a: [u8]) {
  require grammar.is_steps(a)
  decreases a.size
  claim not a.has('!')

  phrase = a.cut(';').0
  form_has_no_mark(phrase.cut('*').0.trim_chars(blanks))
  if a.has(';') { steps_have_no_mark(after(a, ';')) }
}

proof fn form_has_no_mark(a: [u8]) {
  require grammar.is_form(a)
  claim not a.has('!')

  if a.size > 0 { hand_has_no_mark(a[1..]) }
  hand_has_no_mark(a.cut('/').0)
  hand_has_no_mark(after(a, '/'))
  hand_has_no_mark(a.cut('&').0)
  hand_has_no_mark(after(a, '&'))
}

proof fn hand_has_no_mark(a: [u8]) {
  claim if grammar.is_pose(a) or grammar.is_held_hand(a) or grammar.is_at_rest(a) { not a.has('!') }
}
