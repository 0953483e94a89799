import ./crosscheck
import ./generated { Sample }
import ./report
import ./signs { Side }

test "a swap keeps the shorthand, the layout and the comments" {
  expect with_sides_swapped(
    "# <a>\nOI  | SP | > | ~ I.neutro>.arco< *2 # b>\r\nÉ|BR|<|B.olho<.abre"
  ) == "# <a>\nOI  | SP | < | ~ I.neutro<.arco> *2 # b>\r\nÉ|BR|>|B.olho>.abre".bytes
}

test "a mark keeps the steps on its own line, and no other ! keeps anything" {
  expect with_sides_swapped(
    "!A!|BR|>|B.olho>.abre #>!\nB|BR|<!|=B.olho>.arco<;~1.olho<.cima\n!|BR|<|B.olho<.abre"
  ) == "!A!|BR|<|B.olho<.abre #>!\nB|BR|>!|=B.olho>.arco<;~1.olho<.cima\n!|BR|>|B.olho>.abre".bytes
}

test "after a swap, each hand does what the other did, mirrored unless it's marked" (
  sample: Sample,
) {
  before = dictionary.read(sample.line())[0]
  after = dictionary.read(with_sides_swapped(sample.line()).into_text() else panic("not UTF-8"))[0]
  expect (after.word, after.region) == (before.word, before.region)
  expect after.dominant != before.dominant
  expect after.is_marked == sample.is_marked
  expect after.hands().map(hands => (hands.right, hands.left))
    == before.hands().map(hands => if sample.is_marked {
      (hands.left, hands.right)
    } else {
      (hands.left?.mirror_image(), hands.right?.mirror_image())
    })
}

// Each entry comes with both hands, marked and not, so that there's plenty to find.
test "a swap changes no duplicate or pair" (samples: List<Sample>) {
  var text = ""
  for sample in samples {
    for dominant in Side.all {
      for is_marked in [false, true] { text.add(Sample { ..sample, dominant, is_marked }.line()) }
    }
  }

  before = dictionary.read(text)
  after = dictionary.read(dictionary_text(text))
  expect report.duplicates(after) == report.duplicates(before)
  expect report.near_matches(after) == report.near_matches(before)
}

test "a swapped dictionary is read alike by both readers, and swaps back" (samples: List<Sample>) {
  text = generated.dictionary_text(samples)
  once = dictionary_text(text)
  expect crosscheck.read(once).size == samples.size
  expect dictionary_text(once) == text
}
