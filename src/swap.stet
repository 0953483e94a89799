// Rewrites a dictionary for a signer whose other hand is dominant.
//
// Outside comments, the notation uses < and > for sides and for nothing else. So this works on the
// text and not on the entries, which keeps the volunteers' shorthand, layout and comments.
// A word can't hold a side, so a ! that follows one is HAND's mark, and the steps come after that.
//
// proofs/swap/pieces.stet begins with a map of the proofs.
part proofs/swap/pieces, proofs/swap/validity, proofs/swap/fields, proofs/swap/mirror

import ./classes
import ./compare { is_compared_alike, relation }
import ./dictionary
import ./entries { Entry }
import ./grammar { after, blanks }
import ./handout
import ./requests { Request }
import ./shorthand { Form, Phrase }
import ./signs { Place, Pose, Step }
import ./spelling

// Refuses a dictionary that has a mistake, since < and > might not be sides in that line.
pub fn dictionary_text(text: Str) -> Text {
  claim succeeds == grammar.is_dictionary(text)
  claim if succeeds {
    result.bytes == with_sides_swapped(text) and grammar.is_dictionary(result)
  }

  _ = dictionary.read(text)
  swapped = with_sides_swapped(text)
  proof stays_dictionary(text, swapped)

  // So the panic can't happen.
  prove is_utf8(swapped) by { stays_utf8(text, swapped) }
  swapped.into_text() else panic("a swap only exchanges ASCII characters")
}

// Neither swap is refused.
pub proof fn swapping_twice_restores_a_dictionary(text: Str) {
  claim if dictionary.read(text) succeeds { dictionary_text(dictionary_text(text)) == text }
}

pub fn with_sides_swapped(text: [u8]) -> List<u8> {
  claim result.size == text.size
  claim every at in 0..text.size { result[at] == swapped_byte(text, at) }

  var swapped = List<u8>(), keeps_rest = false
  for at, byte in text {
    invariant keeps_rest == is_kept(text, at)

    swapped.push(if keeps_rest { byte } else { other_side(byte) })
    is_mark = byte == '!' and at > 0 and text[at - 1] is '<' | '>'
    if byte == '#' or is_mark { keeps_rest = true } else if byte == '\n' { keeps_rest = false }
  }

  swapped
}

table other_side(byte: u8) -> u8 {
  '<'  => '>'
  '>'  => '<'
  else => byte
}

spec fn swapped_byte(text: [u8], at: Int) -> u8 {
  require 0 <= at < text.size

  if is_kept(text, at) { return text[at] }
  if text[at] == '<' { '>' } else if text[at] == '>' { '<' } else { text[at] }
}

// Whether a # or a mark comes before this position on its line.
spec fn is_kept(text: [u8], at: Int) -> Bool {
  if at <= 0 or at > text.size or text[at - 1] == '\n' { return false }
  text[at - 1] == '#'
    or (text[at - 1] == '!' and at >= 2 and text[at - 2] is '<' | '>')
    or is_kept(text, at - 1)
}

// Only sides change, and they stay sides, so the second swap sees the same comments and marks.
pub proof fn swapping_twice_restores_the_text(text: [u8]) {
  claim with_sides_swapped(with_sides_swapped(text)) == text
}

// So a swap never changes the steps that are written in a marked entry, and mirrors all others.
pub proof fn each_entry_is_swapped(text: [u8], at: Size) {
  require grammar.is_dictionary(text), at < text.parts('\n').size
  claim if entry_on(text, at).size > 0 {
    are_fields_swapped(entry_on(text, at), entry_on(with_sides_swapped(text), at))
  }

  swaps_entry_on(text, with_sides_swapped(text), at)
}

spec fn entry_on(text: [u8], at: Int) -> [u8] {
  grammar.entry_part(grammar.content(text.parts('\n').get(at) else [], is_first: at == 0))
}

// The word and region stay, and the hand changes. The steps stay if it's marked, or are mirrored.
spec fn are_fields_swapped(a: [u8], b: [u8]) -> Bool {
  a.parts('|') is [word, region, hand, steps]
    and b.parts('|') is [new_word, new_region, new_hand, new_steps]
    and new_word == word
    and new_region == region
    and is_mirror(hand, new_hand)
    and if hand.has('!') { new_steps == steps } else { is_mirror(steps, new_steps) }
}

spec fn is_mirror(a: [u8], b: [u8]) -> Bool {
  a.size == b.size and every at in 0..a.size {
    b[at] == if a[at] == '<' { '>' } else if a[at] == '>' { '<' } else { a[at] }
  }
}

// So `duplicates` and `pairs`, which list just the related entries, find the same after a swap.
pub proof fn a_swap_changes_no_relation(text: Str, found: [Entry], swapped: [Entry]) {
  require dictionary.read(text) succeeds, found == dictionary.read(text)
  require swapped == dictionary.read(dictionary_text(text))
  claim found.size == swapped.size
  claim every at in 0..found.size { is_compared_alike(found[at], swapped[at]) }
  claim every first in 0..found.size {
    every second in 0..found.size {
      relation(swapped[first], swapped[second]) == relation(found[first], found[second])
    }
  }

  swaps_read_entries(text, dictionary_text(text), found, swapped)
  prove every first in 0..found.size {
    every second in 0..found.size {
      relation(swapped[first], swapped[second]) == relation(found[first], found[second])
    }
  } by {
    compare.relates_alike(found[first], found[second], swapped[first], swapped[second])
  }
}

pub proof fn a_swap_changes_no_lesson(
  text: Str,
  found: [Entry],
  swapped: [Entry],
  request: Request,
) {
  require dictionary.read(text) succeeds, found == dictionary.read(text)
  require swapped == dictionary.read(dictionary_text(text))
  claim handout.lesson(swapped, request) == handout.lesson(found, request)

  a_swap_changes_no_relation(text, found, swapped)
  classes.gives_same_class(found, swapped, request.region)
}
