// An entry of the dictionary, with its shorthand expanded.
import unicode
import ./signs { Pose, Side, Step }

// Brazil's states, and br for a sign that's used in the whole country.
pub table Region | code: Str {
  br             | "BR"
  ac             | "AC"
  al             | "AL"
  am             | "AM"
  ap             | "AP"
  ba             | "BA"
  ce             | "CE"
  df             | "DF"
  es             | "ES"
  go             | "GO"
  ma             | "MA"
  mg             | "MG"
  ms             | "MS"
  mt             | "MT"
  pa             | "PA"
  pb             | "PB"
  pe             | "PE"
  pi             | "PI"
  pr             | "PR"
  rj             | "RJ"
  rn             | "RN"
  ro             | "RO"
  rr             | "RR"
  rs             | "RS"
  sc             | "SC"
  se             | "SE"
  sp             | "SP"
  to             | "TO"
}

pub Region is Shown {
  fn text(self) -> Text { @code }
}

pub Region is FromText {
  misfit = "must be BR or a state's two capital letters"
  fn read(text: Str) -> Region? { Region.all.first_where(region => region.code == text) }
}

pub data Entry {
  line: Int,
  word: Text,
  word_key: Text,
  region: Region,
  dominant: Side,
  is_marked: Bool,  // The sign keeps its direction, whichever hand makes it.
  steps: List<Step>,
}

// Words are the same whatever their case, and however wide the gaps in them are. Accents count, and
// so does having a gap: AVÔ isn't AVÓ, and POR QUE isn't PORQUE.
pub fn word_key(word: Str) -> Text {
  var key = ""
  for c in unicode.name_key(unicode.words(visible(word)).join(" ")).chars {
    key.push_char(plain_form(c))
  }

  key
}

// Phones and word processors each have their own apostrophe and hyphen.
fn plain_form(c: Char) -> Char {
  match c {
    '`' | '\u{b4}' | '\u{2bc}' | '\u{2018}' | '\u{2019}' => '\''
    '\u{2010}' | '\u{2011}' | '\u{2013}' | '\u{2014}' | '\u{2212}' => '-'
    else => c
  }
}

// Leaves out what nobody can see, such as a soft hyphen in pasted text, or the byte-order mark that
// stays in the middle when two files are joined.
fn visible(word: Str) -> Text {
  if word.is_ascii() { return word }
  unicode.split_where(word, c => unicode.is_default_ignorable(c)).join("")
}

// A step as a right-handed signer makes it, which is how entries are compared. A marked entry's is
// the same for either signer.
pub fn Entry.compared_step(self, at: Size) -> Step {
  require at < @steps.size
  claim if @dominant == :right or @is_marked { result == @steps[at] }
  claim if @dominant == :left and not @is_marked {
    result.dominant == @steps[at].dominant?.mirror_image()
      and result.other == @steps[at].other?.mirror_image()
  }

  step = @steps[at]
  if @is_marked or @dominant == :right { return step }
  Step { dominant: step.dominant?.mirror_image(), other: step.other?.mirror_image() }
}

// The same word, sign and mark, with the steps that are compared. Such entries have the same sign
// just when their steps are equal.
//
// Use the result only for comparing. Its `dominant` is always :right, so that its steps aren't
// mirrored again. But a marked left-handed entry's steps weren't mirrored at all, so the result's
// `hands()` would give each of its poses to the wrong hand.
pub fn Entry.as_compared(self) -> Entry {
  claim result.line == @line and result.word == @word and result.word_key == @word_key
  claim result.region == @region and result.dominant == :right and result.is_marked == @is_marked
  claim result.steps.size == @steps.size
  claim every at in 0..@steps.size { result.steps[at] == @compared_step(at) }

  Entry {
    line: @line,
    word: @word,
    word_key: @word_key,
    region: @region,
    dominant: :right,
    is_marked: @is_marked,
    steps: List.filled_by(@steps.size, at => @compared_step(at)),
  }
}

pub data Hands { right: Pose?, left: Pose? }

pub fn Entry.hands(self) -> List<Hands> {
  @steps.map(step => match @dominant {
    :right => Hands { right: step.dominant, left: step.other }
    :left => Hands { right: step.other, left: step.dominant }
  })
}
