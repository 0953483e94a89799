// Which text stands for which steps, for claims. The grammar says whether a line is allowed, and
// this says that what was read from it is what was written there.
part proofs/spelling

import ./entries { Entry }
import ./grammar { after, blanks }
import ./shorthand { Form, Phrase }
import ./signs { Handshape, Place, Pose, Side }

pub spec fn spells_entry(text: [u8], entry: Entry) -> Bool {
  text.parts('|') is [word, region, hand, steps]
    and entry.word == word.trim_chars(blanks)
    and entry.word_key == entries.word_key(entry.word)
    and entry.region.code == region.trim_chars(blanks)
    and spells_dominant(hand.trim_chars(blanks), entry.dominant, entry.is_marked)
    and any phrases: List<Phrase> {
      spells_phrases(steps.trim_chars(blanks), phrases)
        and entry.steps == shorthand.meaning(phrases)
    }
}

spec fn spells_dominant(text: [u8], dominant: Side, is_marked: Bool) -> Bool {
  match dominant {
    :left => if is_marked { text == "<!" } else { text == "<" }
    :right => if is_marked { text == ">!" } else { text == ">" }
  }
}

pub spec fn spells_phrases(text: [u8], phrases: [Phrase]) -> Bool {
  phrases.size == text.parts(';').size
    and every at, phrase in phrases { spells_phrase(text.parts(';')[at], phrase) }
}

pub spec fn spells_phrase(text: [u8], phrase: Phrase) -> Bool {
  (form, times) = text.cut('*')
  spells_form(form.trim_chars(blanks), phrase.form) and match times {
    none => phrase.times == 1
    some(count) => count.trim_chars(blanks) is [digit] and Int(digit) == '0' + phrase.times
  }
}

pub spec fn spells_form(text: [u8], form: Form) -> Bool {
  match form {
    :spelled_out(step) => text.cut('&') is (dominant, some(other))
      and spells_hand(dominant, step.dominant)
      and spells_hand(other, step.other)
    :one_handed(pose) => spells_pose(text, pose)
    :mirrored(pose) => text.starts_with("=") and spells_pose(text[1..], pose)
    :alternating(pose) => text.starts_with("~") and spells_pose(text[1..], pose)
    :held(pose, handshape, place) => text.cut('/') is (moving, some(held))
      and spells_pose(moving, pose)
      and spells_held_hand(held, handshape, place)
  }
}

pub spec fn spells_hand(text: [u8], hand: Pose?) -> Bool {
  if hand is some(pose) { spells_pose(text, pose) } else { grammar.is_at_rest(text) }
}

pub spec fn spells_held_hand(text: [u8], handshape: Handshape, place: Place) -> Bool {
  text.trim_chars(blanks).parts('.') is [first, second]
    and first == handshape.code
    and spells_code(second, place.area.code, place.side)
}

pub spec fn spells_pose(text: [u8], pose: Pose) -> Bool {
  text.trim_chars(blanks).parts('.') is [handshape, place, movement]
    and handshape == pose.handshape.code
    and spells_code(place, pose.place.area.code, pose.place.side)
    and spells_code(movement, pose.movement.motion.code, pose.movement.toward)
}

pub spec fn spells_code(text: [u8], code: [u8], side: Side?) -> Bool {
  match side {
    none => text == code
    some(:left) => text == code + "<".bytes
    some(:right) => text == code + ">".bytes
  }
}
