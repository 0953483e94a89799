import ./generated

test "case, the kind of space and the way that an accent is typed don't make another word" {
  spelling =
    each("por quê", "Por  Quê", "POR\u{a0}QUÊ", "\u{a0}POR \u{2003}QUÊ\u{a0}", "POR QUE\u{302}")

  expect word_key(spelling) == word_key("POR QUÊ")
}

test "a character that can't be seen doesn't make another word" {
  expect word_key(each("\u{feff}MÃE", "MÃE\u{200b}", "MA\u{2060}\u{303}E")) == word_key("MÃE")
}

test "a gap, an accent, a hyphen, a number or another order makes another word" {
  words = [
    "POR QUE", "PORQUE", "POR QUÊ", "PORQUÊ", "POR-QUE", "PO RQUE", "QUE POR", "POR", "POR POR",
    "MAÇÃ", "MAÇA", "MACA", "MANGA", "MANGA 1", "MANGA 2", "MANGA (fruta)",
  ]

  expect Set.of(words.map(word => word_key(word))).size == words.size
}

// The signs that can stand in for this one inside a word.
fn same_as(sign: Char) -> List<Char> {
  key = word_key("D{sign}A")
  generated.characters(["P", "S", "Lm", "Z", "Cf"]).filter(c => word_key("D{c}A") == key).sorted()
}

test "just the listed apostrophes are one, and so are the listed hyphens" {
  // Unicode defines U+1FEF and U+1FFD as other codes for U+0060 and U+00B4.
  expect same_as('\'').map(c => Int(c)) == [0x27, 0x60, 0xb4, 0x2bc, 0x1fef, 0x1ffd, 0x2018, 0x2019]
  expect same_as('-').map(c => Int(c)) == [0x2d, 0x2010, 0x2011, 0x2013, 0x2014, 0x2212]
}

// A piece of a word, and the letter that a reader sees in it.
table Piece      | typed: Str | seen: Str {
  small          | "a"        | "A"
  capital        | "A"        | "A"
  accented       | "ã"        | "Ã"
  accent_apart   | "A\u{303}" | "Ã"
  hyphen         | "-"        | "-"
  dash           | "\u{2013}" | "-"
  apostrophe     | "'"        | "'"
  backtick       | "`"        | "'"
  curly          | "\u{2019}" | "'"
  space          | " "        | " "
  soft_hyphen    | "\u{ad}"   | ""
  no_break_space | "\u{a0}"   | " "
}

fn typed(pieces: [Piece]) -> Text { pieces.map(piece => piece.typed).join("") }

fn seen(pieces: [Piece]) -> List<Text> {
  letters = pieces.map(piece => piece.seen).join("")
  letters.words().map(part => copy part)
}

test "two spellings of up to four pieces are one word just when a reader sees the same parts" {
  var spellings: List<List<Piece>> = [[]]
  var by_key = Map<Text, List<Text>>(), by_parts = Map<List<Text>, Text>()
  for _ in 0..4 {
    spellings = spellings.flat_map(start => Piece.all.map(piece => start + [piece]))
    for pieces in spellings {
      key = word_key(typed(pieces))
      expect by_key.get_or_insert(key, seen(pieces)) == seen(pieces)
      expect by_parts.get_or_insert(seen(pieces), key) == key
    }
  }
}
