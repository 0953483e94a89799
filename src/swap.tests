import ./crosscheck
import ./generated { Sample }

test "a swap keeps the shorthand, the layout and the comments" {
  expect dominant_hand("# <a>\nOI  | SP | > | ~ I.neutro>.arco< *2 # b>\r\nÉ|BR|<|B.olho<.abre")
    == "# <a>\nOI  | SP | < | ~ I.neutro<.arco> *2 # b>\r\nÉ|BR|>|B.olho>.abre".bytes
}

test "after a swap, each hand does the mirror image of what the other did" (sample: Sample) {
  before = dictionary.read(sample.line())[0]
  after = dictionary.read(dominant_hand(sample.line()).into_text() else panic("not UTF-8"))[0]
  expect (after.word, after.region) == (before.word, before.region)
  expect after.dominant != before.dominant
  expect after.hands().map(hands => (hands.right, hands.left))
    == before.hands().map(hands => (hands.left?.mirror_image(), hands.right?.mirror_image()))
}

test "a swapped dictionary is read alike by both readers, and swaps back" (samples: List<Sample>) {
  text = generated.dictionary_text(samples)
  once = dictionary_text(text)
  expect crosscheck.read(once).size == samples.size
  expect dictionary_text(once) == text
}
