import ./notation { Expected }
import ./signs

fn mistakes_in(text: Str) -> List<(Int, Expected)> {
  _ = read(text) catch e {
    return e.bad_lines.map(bad => (bad.line, bad.mistake.expected))
  }

  []
}

test "an entry is found among comments, blank lines and Windows line endings" {
  [entry] = read("\u{feff}# first\r\n\r\n BOM DIA|RJ|<|D.nariz.toque # a | note\r\n")
    else panic("one entry")
  expect (entry.line, entry.word, entry.region) == (3, "BOM DIA", :rj)
  expect entry.hands().map(hands => "{signs.hand_code(hands.right)} {signs.hand_code(hands.left)}")
    == ["- D.nariz.toque"]
}

test "only a ! in HAND marks an entry" {
  found = read("A|BR|>!|B.boca.abre\nA | BR |\t<! | B.boca.abre\n!OI! | BR | < | B.boca.abre # >!")
  expect found.map(entry => (entry.dominant, entry.is_marked))
    == [(:right, true), (:left, true), (:left, false)]
}

test "a mark comes once, straight after the side" {
  expect mistakes_in("A | BR | {each("> !", "<\t!", "!", "!>", ">!!", "<>!")} | B.boca.abre")
    == [(1, :dominant_hand)]
  expect mistakes_in("A | BR | > | B.boca.reto<!") == [(1, :movement)]
}

test "an empty dictionary has no entries" { expect read(each("", "\n", " \t# note")).is_empty() }

test "every bad line is reported" {
  text = """
    A | BR | > | B.boca.abre
    A | BR | B.boca.abre
      | BR | > | B.boca.abre
    A> | BR | > | B.boca.abre
    A | br | > | B.boca.abre
    A | BR | D | B.boca.abre
    A | BR | > |
    """
  expect mistakes_in(text)
    == [(2, :fields), (3, :word), (4, :word), (5, :region), (6, :dominant_hand), (7, :pose)]
}

test "a word that looks blank is a mistake" {
  expect mistakes_in("\u{a0} | BR | > | B.boca.abre\n\u{feff} | BR | > | B.boca.abre")
    == [(1, :word), (2, :word)]
}

test "a comment can't hide entries behind a lone carriage return" {
  expect mistakes_in("# old Mac\rA | BR | > | B.boca.abre\r") == [(1, :line_end)]
}

test "a comment can't hide an entry behind a line separator, which some editors type" {
  entry = "CASA | BR | > | = B.peito.toque"
  expect mistakes_in("{entry} # mine\u{2028}{entry}\n") == [(1, :line_end)]
}

table Piece       | text: Str {
  mark            | "\u{feff}"
  space           | " "
  tab             | "\t"
  letter          | "ã"
  comment         | "#"
  carriage_return | "\r"
  line_feed       | "\n"
}

test "the lines hold all of the text" (pieces: List<Piece>) {
  text = pieces.map(piece => piece.text).join("")
  expect lines(text).map(line => line.before + line.code + line.after).join("\n") == text
}
