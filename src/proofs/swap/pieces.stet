part of swap

// A map of the swap's proofs, and the lemmas that they all use.
//
// A swap works on bytes, but its claims are about lines, fields and steps. So each proof follows
// the grammar down from a whole text to its pieces, and carries along one of three relations
// between the text before the swap and the text after it:
//
// - `is_swap`: it's exactly what a swap gives. What becomes of a byte depends on whether a # or a
//   mark comes before it, so this holds of a piece only if the piece starts outside those.
//   fields.stet carries it down to an entry, and shows that each field is then kept or mirrored.
// - `is_mirror`: every side is exchanged. That's what a swap does to a HAND and to unmarked steps,
//   and it holds of any piece of those. mirror.stet takes over from the fields with it, and shows
//   that a mirrored text spells the mirror image. It's defined in src/swap.stet, where a claim
//   names it.
// - `differ_only_in_sides`: any sides may have changed, and nothing else. Each of the other two
//   implies this one. It can't tell what a text means, but it holds of any piece without knowing
//   where the comments and marks are, and validity.stet needs no more to show that it stays valid.
//
// The lemmas below pass a relation on to a text's pieces, and each is named for the relation and
// the way that the text is taken apart. `after`, which gives the rest of a cut, is in grammar.stet.

spec fn differ_only_in_sides(a: [u8], b: [u8]) -> Bool {
  a.size == b.size and every at in 0..a.size {
    a[at] == b[at] or (a[at] is '<' | '>' and b[at] is '<' | '>')
  }
}

spec fn is_swap(a: [u8], b: [u8]) -> Bool {
  a.size == b.size and every at in 0..a.size { b[at] == swapped_byte(a, at) }
}

proof fn differ_only_in_sides_when_trimmed(a: [u8], b: [u8]) {
  require differ_only_in_sides(a, b)
  claim differ_only_in_sides(a.trim_chars(blanks), b.trim_chars(blanks))
}

proof fn differ_only_in_sides_when_cut(a: [u8], b: [u8], separator: u8) {
  require differ_only_in_sides(a, b), separator is not '<' | '>'
  claim a.find_or_end(separator) == b.find_or_end(separator)
  claim differ_only_in_sides(a.cut(separator).0, b.cut(separator).0)
  claim differ_only_in_sides(after(a, separator), after(b, separator))
}

proof fn differ_only_in_sides_when_split(a: [u8], b: [u8], separator: u8) {
  require differ_only_in_sides(a, b), separator is not '<' | '>'
  decreases a.size
  claim a.parts(separator).size == b.parts(separator).size
  claim every at, part in a.parts(separator) { differ_only_in_sides(part, b.parts(separator)[at]) }

  if a.has(separator) {
    differ_only_in_sides_when_split(after(a, separator), after(b, separator), separator)
  }
}

// A slice is swapped as if it stood alone, so long as no comment or mark reaches into it.
proof fn is_swap_when_sliced(a: [u8], b: [u8], start: Int, end: Int) {
  require is_swap(a, b), 0 <= start <= end <= a.size
  require not is_kept(a, start), start == 0 or a[start - 1] is not '<' | '>'
  claim is_swap(a[start..end], b[start..end])

  prove every at in 0..end - start { is_kept(a[start..end], at) == is_kept(a, start + at) }
}

proof fn is_swap_when_trimmed(a: [u8], b: [u8]) {
  require is_swap(a, b), not a.has('\n')
  claim is_swap(a.trim_chars(blanks), b.trim_chars(blanks))

  start = a.skip(0, blanks)
  is_swap_when_sliced(a, b, start, start + a.trim_chars(blanks).size)
}

proof fn is_swap_when_split_into_lines(a: [u8], b: [u8]) {
  require is_swap(a, b)
  decreases a.size
  claim a.parts('\n').size == b.parts('\n').size
  claim every at, line in a.parts('\n') { is_swap(line, b.parts('\n')[at]) }

  end = a.find_or_end('\n')

  // The first line is such a slice, and so is the rest, since a line feed ends any comment or mark.
  is_swap_when_sliced(a, b, 0, end)
  if end < a.size {
    is_swap_when_sliced(a, b, end + 1, a.size)
    is_swap_when_split_into_lines(after(a, '\n'), after(b, '\n'))
  }
}

proof fn is_mirror_when_trimmed(a: [u8], b: [u8]) {
  require is_mirror(a, b)
  claim is_mirror(a.trim_chars(blanks), b.trim_chars(blanks))
}

proof fn is_mirror_when_cut(a: [u8], b: [u8], separator: u8) {
  require is_mirror(a, b), separator is not '<' | '>'
  claim a.has(separator) == b.has(separator)
  claim is_mirror(a.cut(separator).0, b.cut(separator).0)
  claim is_mirror(after(a, separator), after(b, separator))
}

proof fn is_mirror_when_split(a: [u8], b: [u8], separator: u8) {
  require is_mirror(a, b), separator is not '<' | '>'
  decreases a.size
  claim a.parts(separator).size == b.parts(separator).size
  claim every at, part in a.parts(separator) { is_mirror(part, b.parts(separator)[at]) }

  if a.has(separator) {
    is_mirror_when_split(after(a, separator), after(b, separator), separator)
  }
}
