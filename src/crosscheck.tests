import ./generated { Sample }

test "the readers agree on generated dictionaries" (samples: List<Sample>) {
  expect read(generated.dictionary_text(samples)).size == samples.size
}

// What each reader finds, or none if it refuses the text.
fn expect_same_verdict(text: Str) {
  ours: List<OldEntry>? = in_old_form(dictionary.read(text)) catch _ { none }
  theirs: List<OldEntry>? = Legacy.read(text) catch _ { none }
  expect (text, ours) == (text, theirs)
}

test "the readers agree after any one slip of the keyboard" {
  original = each(
    "É|SP|<|=B.olho>.arco<*2;~1.boca.cima #a\r\n",
    "A | BR | > | -&C.peito.abre; C.peito<.tras / B.neutro",
    "OI! | BR | <! | B.olho>.reto< # >!",
  ).char_list()
  for at in 0..original.size {
    before = original[..at].map(c => "{c}").join("")
    after = original[at + 1..].map(c => "{c}").join("")
    expect_same_verdict(before + after)
    for typed in " \t\r\n\u{0}\u{c}\u{85}\u{a0}\u{2028}\u{feff}|#;*&/=~-.<>!019٢AHQa".chars {
      expect_same_verdict("{before}{typed}{after}")
      expect_same_verdict("{before}{typed}{original[at]}{after}")
    }
  }
}

test "both readers refuse a stray line break, and allow any other odd character in a comment" {
  breaks = generated.characters(["Zl", "Zp"]) + ['\r', '\u{b}', '\u{c}', '\u{85}']
  for c in generated.characters(["White_Space", "Cc", "Cf"]) {
    in_comment = "# note{c}A | BR | > | B.boca.abre"
    if breaks.has(c) {
      for text in [in_comment, "A{c}B | BR | > | B.boca.abre"] {
        expect dictionary.read(text) fails _
        expect Legacy.read(text) fails _
      }
    } else {
      expect read(in_comment).size == if c == '\n' { 1 } else { 0 }
    }
  }
}

test "both readers accept a word just when comparing it would leave something" {
  for c in generated.characters(["White_Space", "Default_Ignorable_Code_Point", "Cf", "Mn"]) {
    text = "\n{c} {c} | BR | > | B.boca.abre"
    expect_same_verdict(text)
    is_accepted = (dictionary.read(text).size == 1) catch _ { false }
    expect (c, is_accepted) == (c, not entries.word_key("{c}").is_empty())
  }
}

const two_entries = "A | BR | > | B.boca.abre\nB | BR | > | B.olho<.abre"

test "a step that the old reader expands differently is shown both ways" {
  var wrong = Legacy.read(two_entries)
  wrong[1].steps[0].left = wrong[0].steps[0].right
  Legacy.read.answer_next(wrong)
  expect read(two_entries) fails Disagreement {
    messages: [
      "line 2: the new reader finds B | BR | > | right B.olho<.abre, left -",
      "line 2: the old reader finds B | BR | > | right B.olho<.abre, left B.boca.abre",
    ],
  }
}

test "a mark that only one reader finds is shown both ways" {
  (ours, theirs) = each((">!", ">"), (">", ">!"))
  Legacy.read.answer_next(Legacy.read("A | BR | {theirs} | B.boca.abre"))
  expect read("A | BR | {ours} | B.boca.abre") fails Disagreement {
    messages: [
      "line 1: the new reader finds A | BR | {ours} | right B.boca.abre, left -",
      "line 1: the old reader finds A | BR | {theirs} | right B.boca.abre, left -",
    ],
  }
}

test "an entry that the old reader skips is the only one reported" {
  Legacy.read.answer_next(copy Legacy.read(two_entries)[1..])
  expect read(two_entries) fails Disagreement {
    messages: [
      "line 1: the new reader finds A | BR | > | right B.boca.abre, left -",
      "line 1: the old reader finds nothing",
    ],
  }
}

test "the right entries in the wrong order are a disagreement" {
  Legacy.read.answer_next(Legacy.read(two_entries).reversed())
  expect read(two_entries) fails Disagreement {
    messages: ["the old reader finds the entries in another order"],
  }
}

type RefusingLegacy {}

RefusingLegacy is Legacy {
  fn read(self, _text: Str) -> List<OldEntry> fails legacy.Refused {
    fail legacy.Refused { reason: "line 1: bad pose" }
  }

  fn write(self, _entries: [OldEntry], _use_shorthand: Bool) -> List<Text> { panic("not called") }
}

test "a line that only the old reader refuses is a disagreement" with Legacy = RefusingLegacy {} {
  expect read(two_entries) fails Disagreement {
    messages: ["only the old reader refuses line 1: bad pose"],
  }
}
