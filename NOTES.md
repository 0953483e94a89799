# Notes

## Open questions about the spec
- Should `swap --in-place` ask the old reader? The ticket doesn't list that among its precautions, but
  rule 7 says that nothing is written after a disagreement. For now it asks, and refuses as `write`
  does, so it needs Python. A `swap` that only prints doesn't ask.

## Rules that must always hold
1. However I abbreviate the same steps, they expand to the same thing.
2. If I swap the dominant hand twice, I get my dictionary back exactly, marks and all.
3. Two entries are called a contrasting pair only when exactly one feature differs.
4. Regional variants are never merged, or called duplicates of each other.
5. No duplicate or contrasting pair in the dictionary is missed.
6. Writing back never changes what an entry means, and never loses an entry or a comment.
7. If the old reader understands an entry differently, I'm told, and nothing is written.
8. A swap never changes what `duplicates` and `pairs` find, and never changes the steps written in a
   marked entry.
9. Writing back never adds or loses a mark.
10. No word and no sign is in two of a lesson's pairs, even in different parts.
11. Each pair in a lesson is a contrasting pair of my class's own signs, and a lesson, or a part of
    one, is short only when no candidate could be added.
12. Swapping my dictionary, or writing it back, never changes a lesson.
13. Each part of an `--each` lesson has only pairs of its own feature, and never more than `--count`.
14. An in-place swap leaves my whole dictionary, old or swapped, and two of them restore it exactly.
15. Raising `--count` never takes a pair out of a lesson.
16. Two marked entries with the same table in `expand` are never a contrasting pair.

## Other rules
- Words are the same whatever their case, and however wide the gaps in them are. Accents count, and
  so does having a gap: AVÔ isn't AVÓ, and POR QUE isn't PORQUE.
- When words are compared, U+0027, U+0060, U+00B4, U+02BC, U+2018 and U+2019 are one apostrophe, and
  U+002D, U+2010, U+2011, U+2013, U+2014 and U+2212 are one hyphen. Having one counts: GUARDA-CHUVA
  is neither GUARDA CHUVA nor GUARDACHUVA. Words are printed and written as they were typed.
- Characters that can't be seen, such as a soft hyphen or a byte-order mark, don't make another
  word. They stay in the file.
- One feature is one kind of feature: handshape, place or movement, in however many steps and hands.
- Signs with different numbers of steps, or different hands at rest, are never a near match.
- Entries are compared by dominant and other hand, so the HAND field matters even if both hands
  are spelled out.
- An unmarked left-handed entry is compared as its mirror image.
- An entry whose HAND is `>!` or `<!` is *marked*: it keeps its direction whichever hand makes it.
  It's compared as written, and never as a mirror image. The mark itself isn't a feature, so a marked
  entry can be a duplicate of an unmarked one.
- Two left-handed entries with the same steps, of which only one is marked, have different signs
  unless those steps are their own mirror image.
- If either of two entries is marked, and exchanging the dominant and other hand in each compared step
  of one gives the other's, they aren't a contrasting pair, whatever their HANDs. They're still two
  signs, so they can be variants of one word, and can be in different pairs of one lesson.
- `swap` exchanges only the `<` or `>` in a marked entry's HAND. `expand` ends its heading with
  `, fixed direction`. A `!` in a word or a comment marks nothing.
- Each two entries with one sign get a line. A word that has no sign yet belongs in a comment, and
  not under a placeholder.
- One word with the same sign in two regions isn't listed at all, even if one of them is BR.
- A byte-order mark is allowed only at the start of the file, or in a word or a comment. So one that
  lands before a comment or a blank line when files are joined is a mistake. If the first file ends
  in a comment with no line ending, the next file's first line becomes part of that comment.
- If any line has a mistake, every command reports one mistake for each such line, and does
  nothing else.
- If a file isn't UTF-8, every command names each line that isn't, comments included, counting by
  line feeds. It exits with 2, reports no other mistakes and does nothing else.
- A message names each character that can't be seen by its code, as in `BR[U+200B]`.
- Finding duplicates or pairs isn't a failure: the exit code is still 0.
- `write` prints the dictionary with its expansions, and replaces the file only with `--in-place`.
- `write` keeps comments, blank lines and line endings, but not the spacing inside an entry. It fails
  if the old writer adds a comment or a line of its own.
- `swap --in-place` and `write --in-place` fail if someone saves the file while they work. An editor's
  save in the last instant before the file is replaced can't be noticed, so close the dictionary first.
- A class uses its region's entries, and the BR entries of each word that has none in that region.
  No other entry plays any part in its lesson, not even in a warning.
- A lesson's *candidates* are the contrasting pairs among the class's signs. `--by` keeps one
  feature's, and if words are named, a candidate has at least one of them.
- A pair's *changes* are the codes that differ, step by step and with the dominant hand first. The
  earlier entry's code comes first, and both are shown as they're compared. A change is left out if
  it equals an earlier one or its mirror image, but `B vs A` isn't `A vs B`.
- Candidates are ordered by fewest changes, fewest expanded steps, the earlier entry's line and then
  the later one's. Each is taken unless a pair already taken has one of its words or signs, until
  there are `--count` pairs. A lesson with none says `no pairs`.
- With `--each`, a lesson has a *part* for each feature, and the parts pick in up to `--count` rounds.
  In a round, each part takes its first candidate, in the order above, that has no word or sign of a
  pair already taken by any part. It passes if it has none. A short part makes no other longer.
- In every round, the parts with fewer candidates pick first. Those are counted once, before any is
  taken, with the region and named words applied. Ties go in the order handshape, place, movement.
- Parts are printed in the order handshape, place, movement, each after its feature and a colon, and
  pairs are numbered straight through the lesson. An empty part says `no pairs` if it had no
  candidate, and otherwise `no pairs left: try --by` and its feature. `--each` with `--by` is a wrong
  command line.
- Under a pair is a warning for each other word of the class that has one of its signs, even if that
  word is in the lesson. It names the word's first entry with that sign. The earlier entry's
  warnings come first, each entry's are in file order, and a warning doesn't use a word up.
- Each named word that's in no pair of any part gets one line at the lesson's end, in the order and
  the first spelling in which it was named: `left out` if the class has a sign for it, and otherwise
  `no sign in` the class's region. Neither is a failure.
- `--region` takes a code as the notation has it, so `sp` is refused. `--count` has no upper limit.
- A named word that's UTF-8 is printed as it was typed, even one that no entry could have, such as an
  empty one. A word that starts with a dash goes after `--`.
- A named word that isn't UTF-8 is a wrong command line, so the dictionary isn't read. Each such word
  gets a message, in order, with its number among the named words. A file's name needn't be UTF-8.
