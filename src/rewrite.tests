import ./generated { Sample }

test "comments, blank lines and line endings are kept" {
  text = "\u{feff}# first\r\n\r\n  OI|SP|<|=I.olho<.abre*2  # note\r\n# last"
  long = "I.olho<.abre & I.olho>.abre"
  expect dictionary_text(text, use_shorthand: false)
    == "\u{feff}# first\r\n\r\n  OI | SP | < | {long} ; {long}  # note\r\n# last"
}

test "the same steps are written alike, whatever shorthand they had" (samples: List<Sample>) {
  text = generated.dictionary_text(samples)
  long = dictionary_text(text, use_shorthand: false)
  short = dictionary_text(text, use_shorthand: true)
  expect dictionary_text(long, use_shorthand: true) == short
  expect dictionary_text(short, use_shorthand: false) == long
  expect short.count("# see <AVÔ>!\r\n") == samples.count(sample => sample.has_comment)
  for written in [long, short] {
    expect dictionary.read(written).map(entry => entry.is_marked)
      == samples.map(sample => sample.is_marked)
  }
}

test "a writer that loses, merges or changes an entry is caught" {
  first = "VERDE | SP | > | V.queixo.frente"
  second = "VERDE | RJ | > | V.queixo.frente"
  written = each(
    "{first}",
    "{first},",
    "{first},{first}",
    "{second},{first}",
    "{first},{second} *2",
    "{first},nonsense",
  )

  Legacy.write.answer_next(written.split(',').map(line => copy line))
  expect dictionary_text("{first}\n{second}\n", use_shorthand: false) fails Miswritten {}
}

test "a writer that adds or loses a mark is caught" {
  (given, written) = each((">!", ">"), ("<", "<!"))
  Legacy.write.answer_next(["A | BR | {written} | B.boca.abre"])
  expect dictionary_text("A | BR | {given} | B.boca.abre", each(false, true)) fails Miswritten {}
}

test "a writer that would change a comment, or move it to another line, is caught" {
  entry = "A | BR | > | B.boca.abre"
  Legacy.write.answer_next([entry + each(" # and", "#", "\n")])
  expect dictionary_text("{entry} # note", use_shorthand: false) fails Miswritten {}
}

test "nothing is written if the old reader disagrees" {
  Legacy.read.answer_next([])
  expect dictionary_text(
    "A | BR | > | B.boca.abre",
    use_shorthand: false,
  ) fails crosscheck.Disagreement { .. }
  expect Legacy.write never called
}
