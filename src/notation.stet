// Reads one entry, in the notation that NOTATION.md describes.
import unicode
import ./entries { Entry, Region }
import ./grammar
import ./shorthand { Form, Phrase, Times }
import ./signs { Area, Handshape, Motion, Movement, Place, Pose, Side, Step }
import ./spelling

pub const blanks = ascii_set(" \t")

pub table Expected | description: Str {
  line_end         | "LF or CR LF to end a line"
  fields           | "WORD | REGION | HAND | STEPS"
  word             | "a word, with no <, > or control character"
  region           | "BR or a state's two capital letters"
  dominant_hand    | "< or > for the dominant hand, or <! or >! for a fixed direction"
  pose             | "a pose, as HANDSHAPE.PLACE.MOVEMENT"
  held_hand        | "a held hand, as HANDSHAPE.PLACE"
  handshape        | "a handshape"
  place            | "a place"
  movement         | "a movement"
  side             | "< or > after the code"
  no_side          | "no < or > after the code"
  times            | "2 to 9 after *"
  active_hand      | "a hand that isn't at rest"
}

pub data Mistake { expected: Expected, found: Text }

pub fn Mistake.message(self) -> Text { "expected {@expected.description}, but found \"{@found}\"" }

pub fn read_entry(line: Int, text: Str) -> Entry {
  claim succeeds == grammar.is_entry(text)
  claim if succeeds { result.line == line and spelling.spells_entry(text, result) }

  [word, region, hand, steps] = text.split('|').map(field => field.trim_chars(blanks))
    else fail Mistake { expected: :fields, found: text }
  Entry {
    line,
    word: read_word(word),
    word_key: entries.word_key(word),
    region: read_region(region),
    dominant: read_dominant(hand),
    is_marked: hand.ends_with("!"),
    steps: shorthand.expand(read_phrases(steps)),
  }
}

// A word can't hold a side, so swapping the dominant hand can't change it.
fn read_word(found: Str) -> Str {
  claim succeeds == grammar.is_word(found)

  prove found.chars.remaining().map(c => Int(c)) == utf8_chars(found) by {
    prove found.char_list() == found.chars.remaining()
  }

  looks_blank = found.chars.all(c => c.is_space() or unicode.is_default_ignorable(c))
  has_control = found.chars.any(c => Int(c) is 0..=0x1f | 0x7f..=0x9f)
  if looks_blank or found.has('<') or found.has('>') or has_control {
    fail Mistake { expected: :word, found }
  }

  found
}

fn read_region(found: Str) -> Region {
  claim succeeds == grammar.is_region(found)

  Region.read(found) else fail Mistake { expected: :region, found }
}

fn read_dominant(found: Str) -> Side {
  claim succeeds == grammar.is_hand(found)

  Side.all.first_where(side => side.code == found.trim_suffix("!"))
    else fail Mistake { expected: :dominant_hand, found }
}

fn read_phrases(text: Str) -> List<Phrase> {
  claim succeeds == grammar.is_steps(text)
  claim if succeeds { spelling.spells_phrases(text, result) }

  text.split(';').map(phrase => read_phrase(phrase))
}

fn read_phrase(text: Str) -> Phrase {
  claim succeeds == grammar.is_phrase(text)
  claim if succeeds { spelling.spells_phrase(text, result) }

  (form, times) = text.cut('*')
  Phrase { form: read_form(form.trim_chars(blanks)), times: read_times(times) }
}

fn read_times(after_star: Str?) -> Times {
  found = (after_star else return 1).trim_chars(blanks)
  if found.size != 1 or found[0] is not '2'..='9' { fail Mistake { expected: :times, found } }
  Int(found[0] - '0')
}

fn read_form(text: Str) -> Form {
  claim succeeds == grammar.is_form(text)
  claim if succeeds { spelling.spells_form(text, result) }

  if text.strip_prefix("=") is some(pose) { return :mirrored(read_pose(pose)) }
  if text.strip_prefix("~") is some(pose) { return :alternating(read_pose(pose)) }

  if text.cut('/') is (moving, some(held)) {
    found = held.trim_chars(blanks)
    [handshape, place] = found.split('.').list() else fail Mistake { expected: :held_hand, found }
    return :held(read_pose(moving), read_handshape(handshape), read_place(place))
  }

  if text.cut('&') is (dominant, some(other)) {
    step = Step { dominant: read_hand(dominant), other: read_hand(other) }
    if step.dominant is none and step.other is none {
      fail Mistake { expected: :active_hand, found: text }
    }

    return :spelled_out(step)
  }

  :one_handed(read_pose(text))
}

fn read_hand(text: Str) -> Pose? {
  if text.trim_chars(blanks) == "-" { none } else { read_pose(text) }
}

fn read_pose(text: Str) -> Pose {
  claim succeeds == grammar.is_pose(text)
  claim if succeeds { spelling.spells_pose(text, result) }

  found = text.trim_chars(blanks)
  [handshape, place, movement] = found.split('.').list()
    else fail Mistake { expected: :pose, found }
  Pose {
    handshape: read_handshape(handshape),
    place: read_place(place),
    movement: read_movement(movement),
  }
}

fn read_handshape(found: Str) -> Handshape {
  claim succeeds == grammar.is_handshape(found)
  claim if succeeds { found == result.code }

  Handshape.all.first_where(handshape => handshape.code == found)
    else fail Mistake { expected: :handshape, found }
}

fn read_place(found: Str) -> Place {
  claim succeeds == grammar.is_place(found)
  claim if succeeds { spelling.spells_code(found, result.area.code, result.side) }

  (code, side) = cut_side(found)
  area = Area.all.first_where(area => area.code == code)
    else fail Mistake { expected: :place, found }
  if not area.side_rule.allows(side) { fail wrong_side(found, side) }
  Place { area, side }
}

fn read_movement(found: Str) -> Movement {
  claim succeeds == grammar.is_movement(found)
  claim if succeeds {
    spelling.spells_code(found, result.motion.code, result.toward)
  }

  (code, toward) = cut_side(found)
  motion = Motion.all.first_where(motion => motion.code == code)
    else fail Mistake { expected: :movement, found }
  if not motion.side_rule.allows(toward) { fail wrong_side(found, toward) }
  Movement { motion, toward }
}

fn cut_side(text: Str) -> (Str, Side?) {
  for side in Side.all {
    if text.strip_suffix(side.code) is some(code) { return (code, side) }
  }

  (text, none)
}

fn wrong_side(found: Str, side: Side?) -> Mistake {
  Mistake { expected: if side is none { :side } else { :no_side }, found }
}
