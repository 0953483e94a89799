// Generates entries in the notation, and odd characters, for other modules' tests.
import unicode
import ./entries { Region }
import ./shorthand { Form, Phrase }
import ./signs { Side, hand_code }

// The notation has no empty entry, and no step with both hands at rest.
type Written = Phrase where it.form is not :spelled_out(signs.Step { dominant: none, other: none })

pub data Sample {
  region: Region,
  dominant: Side,
  is_marked: Bool,
  is_exclaimed: Bool,
  first: Written,
  rest: List<Written>,
  has_comment: Bool,
}

fn form_text(form: Form) -> Text {
  match form {
    :spelled_out(step) => "{hand_code(step.dominant)} & {hand_code(step.other)}"
    :one_handed(pose) => pose.code()
    :mirrored(pose) => "= {pose.code()}"
    :alternating(pose) => "~{pose.code()}"
    :held(pose, handshape, place) => "{pose.code()} / {handshape.code}.{place.code()}"
  }
}

fn phrase_text(phrase: Phrase) -> Text {
  form_text(phrase.form) + if phrase.times == 1 { "" } else { " *{phrase.times}" }
}

pub fn Sample.line(self) -> Text {
  word = if @is_exclaimed { "AVÓ!" } else { "AVÓ" }
  hand = @dominant.code + if @is_marked { "!" } else { "" }
  var line = "{word}  | {@region.code} | {hand} | {phrase_text(@first)}"
  for phrase in @rest { line.add("; {phrase_text(phrase)}") }
  line + if @has_comment { "  # see <AVÔ>!\r\n" } else { "\n" }
}

pub fn dictionary_text(samples: [Sample]) -> Text { samples.map(sample => sample.line()).join("") }

// Every character that has one of these Unicode properties.
pub fn characters(properties: [Str]) -> List<Char> {
  var found = List<Char>()
  for property in properties {
    ranges = unicode.property_ranges(property) else panic("Unicode has no {property}")
    for range in ranges.chunks(2) {
      for code in range[0]..=range[1] { found.push(Char(u32(code))) }
    }
  }

  found
}
