// Rewrites a dictionary for a signer whose other hand is dominant.
//
// Outside comments, the notation uses < and > for sides and for nothing else. So this works on the
// text and not on the entries, which keeps the volunteers' shorthand, layout and comments.
// A word can't hold a side, so a ! that follows one is HAND's mark, and the steps come after that.
part proofs/swap

import ./dictionary
import ./grammar { blanks }

// Refuses a dictionary that has a mistake, since < and > might not be sides in that line.
pub fn dictionary_text(text: Str) -> Text {
  claim succeeds == grammar.is_dictionary(text)
  claim if succeeds {
    result.bytes == dominant_hand(text) and grammar.is_dictionary(result)
  }

  _ = dictionary.read(text)
  swapped = dominant_hand(text)
  proof stays_dictionary(text, swapped)

  // So the panic can't happen.
  prove is_utf8(swapped) by { stays_utf8(text, swapped) }
  swapped.into_text() else panic("a swap only exchanges ASCII characters")
}

// Neither swap is refused.
pub proof fn swapping_twice_restores_a_dictionary(text: Str) {
  claim if dictionary.read(text) succeeds { dictionary_text(dictionary_text(text)) == text }
}

pub fn dominant_hand(text: [u8]) -> List<u8> {
  claim result.size == text.size
  claim every at in 0..text.size { result[at] == swapped_byte(text, at) }

  var swapped = List<u8>(), keeps_rest = false
  for at, byte in text {
    invariant keeps_rest == is_kept(text, at)

    swapped.push(if keeps_rest { byte } else { other_side(byte) })
    is_mark = byte == '!' and at > 0 and text[at - 1] is '<' | '>'
    if byte == '#' or is_mark { keeps_rest = true } else if byte == '\n' { keeps_rest = false }
  }

  swapped
}

table other_side(byte: u8) -> u8 {
  '<'  => '>'
  '>'  => '<'
  else => byte
}

spec fn swapped_byte(text: [u8], at: Int) -> u8 {
  require 0 <= at < text.size

  if is_kept(text, at) { return text[at] }
  if text[at] == '<' { '>' } else if text[at] == '>' { '<' } else { text[at] }
}

// Whether a # or a mark comes before this position on its line.
spec fn is_kept(text: [u8], at: Int) -> Bool {
  if at <= 0 or at > text.size or text[at - 1] == '\n' { return false }
  text[at - 1] == '#'
    or (text[at - 1] == '!' and at >= 2 and text[at - 2] is '<' | '>')
    or is_kept(text, at - 1)
}

// Only sides change, and they stay sides, so the second swap sees the same comments and marks.
pub proof fn swapping_twice_restores_the_text(text: [u8]) {
  claim dominant_hand(dominant_hand(text)) == text
}
