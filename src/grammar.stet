// Which texts NOTATION.md allows, for claims. This spells out every code and shares nothing with
// the reader, so that a slip in one can't change the other.
import unicode

pub const blanks = ascii_set(" \t")

// What follows the first separator, or nothing if there's none. The lemmas about texts use this.
pub spec fn after(text: [u8], separator: u8) -> [u8] { text.cut(separator).1 else [] }

pub spec fn is_dictionary(text: [u8]) -> Bool {
  every at, line in text.parts('\n') { is_line(content(line, is_first: at == 0)) }
}

// A line without a byte-order mark that begins the file, or the CR of a CR LF.
pub spec fn content(line: [u8], is_first: Bool) -> [u8] {
  body = if is_first and line.starts_with("\u{feff}") { line[3..] } else { line }
  if body.ends_with("\r") { body[..body.size - 1] } else { body }
}

pub spec fn is_line(text: [u8]) -> Bool {
  not has_line_break(text) and (entry_part(text).size == 0 or is_entry(entry_part(text)))
}

// Unicode's mandatory breaks, apart from the line feed that lines are split at.
pub spec fn has_line_break(text: [u8]) -> Bool {
  text.contains("\r")
    or text.contains("\u{b}")
    or text.contains("\u{c}")
    or text.contains("\u{85}")
    or text.contains("\u{2028}")
    or text.contains("\u{2029}")
}

pub spec fn entry_part(line: [u8]) -> [u8] { line.cut('#').0.trim_chars(blanks) }

pub spec fn is_entry(text: [u8]) -> Bool {
  text.parts('|') is [word, region, hand, steps]
    and is_word(word.trim_chars(blanks))
    and is_region(region.trim_chars(blanks))
    and is_hand(hand.trim_chars(blanks))
    and is_steps(steps.trim_chars(blanks))
}

pub spec fn is_word(text: [u8]) -> Bool {
  (any c in utf8_chars(text) { is_visible(c) })
    and not text.has('<')
    and not text.has('>')
    and every c in utf8_chars(text) { c >= 0x20 and not (0x7f <= c <= 0x9f) }
}

spec fn is_visible(c: Int) -> Bool {
  c is not 0x9..=0xd | 0x20 | 0x85 | 0xa0 | 0x1680 | 0x2000..=0x200a | 0x2028 | 0x2029 | 0x202f
      | 0x205f | 0x3000
    and not unicode.is_default_ignorable_spec(c)
}

pub spec fn is_region(code: [u8]) -> Bool {
  code is "BR" | "AC" | "AL" | "AM" | "AP" | "BA" | "CE" | "DF" | "ES" | "GO" | "MA" | "MG" | "MS"
      | "MT"
    or code is "PA" | "PB" | "PE" | "PI" | "PR" | "RJ" | "RN" | "RO" | "RR" | "RS" | "SC" | "SE"
      | "SP" | "TO"
}

pub spec fn is_hand(code: [u8]) -> Bool { code is "<" | ">" | "<!" | ">!" }

pub spec fn is_steps(text: [u8]) -> Bool {
  every phrase in text.parts(';') { is_phrase(phrase) }
}

pub spec fn is_phrase(text: [u8]) -> Bool {
  (form, times) = text.cut('*')
  is_form(form.trim_chars(blanks)) and if times is some(count) { is_count(count) } else { true }
}

pub spec fn is_count(text: [u8]) -> Bool {
  text.trim_chars(blanks) is [digit] and '2' <= digit <= '9'
}

pub spec fn is_form(text: [u8]) -> Bool {
  if text.size > 0 and text[0] is '=' | '~' { return is_pose(text[1..]) }
  if text.cut('/') is (moving, some(held)) { return is_pose(moving) and is_held_hand(held) }
  if text.cut('&') is (dominant, some(other)) {
    return (is_pose(dominant) and (is_pose(other) or is_at_rest(other)))
      or (is_at_rest(dominant) and is_pose(other))
  }

  is_pose(text)
}

pub spec fn is_at_rest(text: [u8]) -> Bool { text.trim_chars(blanks) == "-" }

pub spec fn is_held_hand(text: [u8]) -> Bool {
  text.trim_chars(blanks).parts('.') is [handshape, place]
    and is_handshape(handshape)
    and is_place(place)
}

pub spec fn is_pose(text: [u8]) -> Bool {
  text.trim_chars(blanks).parts('.') is [handshape, place, movement]
    and is_handshape(handshape)
    and is_place(place)
    and is_movement(movement)
}

pub spec fn is_handshape(code: [u8]) -> Bool {
  code is [letter] and letter is 'A'..='G' | 'I' | 'L'..='P' | 'R'..='Y' | '1' | '4' | '5'
}

pub spec fn is_place(text: [u8]) -> Bool {
  if before_side(text) is some(code) {
    code is "olho" | "orelha" | "bochecha" | "ombro" | "peito" | "neutro"
  } else {
    text is "testa" | "nariz" | "boca" | "queixo" | "barriga" | "peito" | "neutro"
  }
}

pub spec fn is_movement(text: [u8]) -> Bool {
  if before_side(text) is some(code) {
    code is "reto" | "arco" | "circulo"
  } else {
    text is "parado" | "toque" | "cima" | "baixo" | "frente" | "tras" | "abre" | "fecha" | "torce"
  }
}

// The text without its last character, if that's < or >.
pub spec fn before_side(text: [u8]) -> [u8]? {
  if text.size > 0 and text[text.size - 1] is '<' | '>' { text[..text.size - 1] } else { none }
}
