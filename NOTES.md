# Notes

## Open questions about the spec
- **What is "one feature"?** We take it to be one kind of feature: handshape, place or movement,
  in however many steps and hands. Otherwise two mirrored signs could never be a contrasting pair,
  since both hands change. But it also pairs signs that have other handshapes in every step, which
  a teacher may not call a near match. We could instead allow only one code to be exchanged.
- **What is written back?** We write each entry's expansion into the dictionary, through the old
  writer. The file is only replaced when the user asks for that.
- **Is a left-handed entry another sign?** We say no: it's compared as its mirror image. That is
  wrong for the few signs that keep their direction whichever hand makes them, such as ESQUERDA.
  The notation can't mark those, so record them right-handed, and check them after a swap.
  It also means that `> | A.peito.toque & B.peito.toque` and `< | B.peito.toque & A.peito.toque`
  contrast by handshape, though `expand` shows the same right and left hands for both. We could
  instead compare the hands as recorded, and miss the duplicates of left-handed volunteers.
- **Will many entries share one sign, such as a placeholder?** We assume not, and print a line for
  each two. 3,000 such entries give 250 MB of homonyms, which are held in memory, and `pairs`
  compares each two of them too. We could instead list each group once.
- **Will files be joined?** We only allow a byte-order mark at the start of the file, or in a word or
  a comment. So one that lands before a comment or a blank line is a mistake, which we could allow.
  If the first file ends in a comment with no line ending, that swallows the next line unnoticed.
- **Does the kind of hyphen or apostrophe make another word?** We say yes, so D'ÁGUA and D’ÁGUA with
  one sign are homonyms and not duplicates. We could treat such look-alikes as one.

## Rules that must always hold
1. However I abbreviate the same steps, they expand to the same thing.
2. If I swap the dominant hand twice, I get my entry back exactly.
3. Two entries are called a contrasting pair only when exactly one feature differs.
4. Regional variants are never merged, or called duplicates of each other.
5. No duplicate or contrasting pair in the dictionary is missed.
6. Writing back never changes what an entry means, and never loses an entry or a comment.
7. If the old reader understands an entry differently, I'm told, and nothing is written.

## Other rules
- Words are the same whatever their case, and however wide the gaps in them are. Accents count, and
  so does having a gap: AVÔ isn't AVÓ, and POR QUE isn't PORQUE.
- Characters that can't be seen, such as a soft hyphen or a byte-order mark, don't make another
  word. They stay in the file.
- Signs with different numbers of steps, or different hands at rest, are never a near match.
- Entries are compared by dominant and other hand, so the HAND field matters even if both hands
  are spelled out.
- One word with the same sign in two regions isn't listed at all, even if one of them is BR.
- If any line has a mistake, every command reports one mistake for each such line, and does
  nothing else.
- A message names each character that can't be seen by its code, as in `BR[U+200B]`.
- Finding duplicates or pairs isn't a failure: the exit code is still 0.
- `write` keeps comments, blank lines and line endings, but not the spacing inside an entry. It fails
  if the old writer adds a comment or a line of its own.
- `write --in-place` fails if someone saves the file while it works. An editor's save in the last
  instant before the file is replaced can't be noticed, so close the dictionary first.
