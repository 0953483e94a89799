# Notes

## Rules that must always hold
1. However I abbreviate the same steps, they expand to the same thing.
2. If I swap the dominant hand twice, I get my dictionary back exactly, marks and all. That holds
   in place too, where a swap always leaves my whole dictionary, old or swapped.
3. A swap never changes what `duplicates`, `pairs` and `lesson` find, and never changes the steps
   written in a marked entry.
4. Writing back never changes what an entry means or what a lesson holds, never adds or loses a mark,
   and never loses an entry or a comment.
5. If the old reader understands an entry differently, I'm told, and nothing is written, whether by
   `write` or by `swap --in-place`.
6. Two entries are called a contrasting pair only when exactly one feature differs, and never when
   both are marked and have the same table in `expand`.
7. Regional variants are never merged, or called duplicates of each other.
8. No duplicate or contrasting pair in the dictionary is missed.
9. Each pair in a lesson is a contrasting pair of my class's own signs, and each part of an `--each`
   lesson has only pairs of its own feature.
10. No word and no sign is in two of a lesson's pairs, even in different parts.
11. A lesson, or each part of one, never has more than `--count` pairs, and has fewer only when no
    candidate could be added. Raising `--count` never takes a pair out.

## Other rules
These are the rules that SPEC.md, README.md and NOTATION.md don't give.

### Words
- Words are the same whatever their case, and however wide the gaps in them are. Accents count, and
  so does having a gap: AVÔ isn't AVÓ, and POR QUE isn't PORQUE.
- When words are compared, U+0027, U+0060, U+00B4, U+02BC, U+2018 and U+2019 are one apostrophe, and
  U+002D, U+2010, U+2011, U+2013, U+2014 and U+2212 are one hyphen. Having one counts: GUARDA-CHUVA
  is neither GUARDA CHUVA nor GUARDACHUVA.
- Characters that can't be seen, such as a soft hyphen or a byte-order mark, don't make another word.
- However a word is compared, it's printed and written as it was typed.

### Signs
- One feature is one kind of feature: handshape, place or movement, in however many steps and hands.
- Entries are compared by dominant and other hand, so the HAND field matters even if both hands
  are spelled out.
- The mark isn't a feature, so a marked entry can be a duplicate of an unmarked one. But two
  left-handed entries with the same steps, of which only one is marked, have different signs unless
  those steps are their own mirror image.
- `expand` ends a marked entry's heading with `, fixed direction`.
- Each two entries with one sign get a line, so a word that has no sign yet belongs in a comment, and
  not under a placeholder. But one word with the same sign in two regions isn't listed at all, even
  if one of them is BR.

### Lessons
- An entry that isn't one of the class's signs plays no part in its lesson, not even in a warning.
- A lesson's *candidates* are the contrasting pairs among the class's signs that fit `--by` and the
  named words.
- A pair's *changes* are the codes that differ, step by step and with the dominant hand first. The
  earlier entry's code comes first. A change is left out if it equals an earlier one or its mirror
  image, but `B vs A` isn't `A vs B`.
- Candidates are ordered by fewest changes, fewest expanded steps, the earlier entry's line and then
  the later one's. In each of up to `--count` rounds, the lesson, or each part of it, takes its first
  candidate that has no word or sign of a pair already taken. It passes if it has none.
- The parts' candidates are counted once, before any is taken, to decide which part goes first in
  every round. Ties go in the order handshape, place, movement.
- A lesson or a part that had no candidate says `no pairs`.
- Under a pair is a warning for each other word of the class that has one of its signs, even if that
  word is in the lesson. It names the word's first entry with that sign. The earlier entry's
  warnings come first, each entry's are in file order, and a warning doesn't use a word up.
- Each named word that's in no pair of any part gets one line, in the order and the first spelling in
  which it was named: `left out` if the class has a sign for it, and otherwise `no sign in` the
  class's region. That holds even for a word that no entry could have, such as an empty one.
- `--region` takes a code as the notation has it, so `sp` is refused. `--count` has no upper limit.
  `--each` with `--by` is a wrong command line. A named word that starts with a dash goes after `--`.

### Files and messages
- `write` doesn't keep the spacing inside an entry.
- `swap --in-place` and `write --in-place` fail if someone saves the file while they work. An editor's
  save in the last instant before the file is replaced can't be noticed, so close the dictionary first.
- A byte-order mark is allowed only at the start of the file, or in a word or a comment. So one that
  lands before a comment or a blank line when files are joined is a mistake. If the first file ends
  in a comment with no line ending, the next file's first line becomes part of that comment.
- If any line has a mistake, every command reports one mistake for each such line, and does
  nothing else. A message names each character that can't be seen by its code, as in `BR[U+200B]`.
- If a file isn't UTF-8, its other mistakes aren't reported. Comments have to be UTF-8 too, and lines
  are counted by line feeds. A file's name needn't be UTF-8.
- A named word that isn't UTF-8 is refused before the dictionary is read. The messages come in order,
  each with the word's number among the named words.
- Finding duplicates or pairs, or leaving out a named word, isn't a failure: the exit code is 0.
