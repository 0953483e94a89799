# Reviews

## 2027-01-07, at 75cad36
**No bug was found.**

### What I tried
- 600 small, crowded dictionaries, against a new model that shares no code with either reader:
  `expand`, `duplicates`, `pairs`, and lessons that are plain, `--by` or `--each`. They mixed every
  shorthand, marks, regions, line endings, spellings of one word, and words and comments that look
  like notation or output. Each was also swapped twice, and 120 were written back in both styles.
- About 127,000 characters, each as a word. The old reader agreed on all that the new one accepted.
- Odd counts, repeated and clashing options, and odd named words.
- An empty file, one cut short, two joined, the same content twice, a folder, links and a pipe.
- A save during `write --in-place`, which was kept, and two such writes at once, of which one gave way.
- 15,000 entries. Each command took about a second or less, even a lesson with every word named. When
  they shared only 720 signs, `pairs` took 2 s and 0.9 GB. With 18 steps each, `write` took 6 s.

### For the owner to decide
Each of these follows NOTES.md or README.md, but could hurt a user. The worst is first.

1. **`--each` can leave out a feature that the lesson could have covered.** Here, `--each --count 1`
   gives A and B for handshape, and `no pairs` for place and for movement. E and F, A and C, and B and
   D would cover all three with no repeat. Nothing tells the teacher that the pairs were used up, and
   not missing. This is the open question in NOTES.md.

       A | BR | > | A.boca.toque
       B | BR | > | B.boca.toque
       C | BR | > | A.testa.toque
       D | BR | > | B.boca.baixo
       E | BR | > | L.peito.cima
       F | BR | > | S.peito.cima

2. **Two marked signs that look the same can be taught as a contrast.** `expand` shows the same table
   for both of these. But `pairs` and `lesson` call them a contrasting pair by place, since marked
   entries are compared by dominant and other hand.

       A | BR | >! | = B.neutro>.toque
       B | BR | <! | = B.neutro<.toque

3. **Joining two files can hide an entry.** If the first ends in `# fim` with no line ending, the
   second's first entry becomes part of that comment. `check` succeeds, and `pairs` misses its pair.
4. **`pairs` can list a contrast that no class uses.** It pairs a BR VERDE with an SP AZUL even when SP
   has its own, quite different VERDE. `lesson --region SP` leaves that pair out.
5. **A forgotten `*2` or `=` hides a near match.** Neither `duplicates` nor `pairs` relates
   `A.boca.toque` to `A.boca.toque *2`, or to `= A.boca.toque`.
6. **An editor's save in the last instant of `write --in-place` can be lost,** as NOTES.md says. My
   save came earlier, so I didn't see this one.

## 2027-01-07, a second review, at 5611933
**One small bug was found.**

### The bug: a named word that isn't UTF-8 is garbled, and said to have no sign
A teacher can get such words from a list saved as Latin-1, as in `lesson FILE $(cat list)`.

    tmp/main lesson samples/dictionary.txt "$(printf 's\341bado')"

- **The right answer.** NOTES.md says that a named word "is printed as it was typed, even one that no
  entry could have", so the byte E1 should come back. Refusing the word with exit code 2, as a
  Latin-1 dictionary is refused, would help the teacher more, but would need a new line in NOTES.md.
- **What it did.** It printed `no pairs` and `no sign in BR: s?bado`, where the `?` is the bytes
  F4 8F BB A1, a private-use character that nobody typed. It exited with 0, and said nothing of the
  encoding, although SÁBADO is on line 6 and has a pair. From a list, only the accented words drop
  out of the lesson.

### What I tried
I looked where the review above didn't. Nothing else broke a rule.
- 300,000 lines with one to four typing mistakes. Both readers accepted the same ones. The 15,227
  entries among them survived two swaps and both styles of `write`. Writing twice changed nothing,
  and swapping before or after a write gave the same text.
- 100,000 pairs of spellings that mix case, stacked accents, ligatures, gaps and unseen characters.
  They were one word just when a separate model, built on Python's Unicode tables, said so.
- `write --in-place` with 90 signals sent at random moments, a limit on file size, the Python process
  killed, and the file moved, relinked or given another mode meanwhile. The file was always whole.
- Other locales, no environment, decoy Python modules, the program moved or linked, odd file names,
  closed streams, and files in UTF-16 or with only CR to end their lines.
- 112,000 entries over all 28 regions, where `write` took 14 s, `check` 7 s and the rest under 3 s.
  Also 3,000 words under one placeholder sign, entries of 90,000 steps, and 100,000 bad lines.
- The 24 cases in examples.jsonl and ticket.jsonl, for their output and exit code.

### For the owner to decide
These are besides the six above. None breaks a rule, but each could hurt a user. The worst is first.

1. **`swap words.txt > words.txt` empties the dictionary, and exits with 0.** The shell empties it
   before the program starts, and so it does for `write`. But `swap` has no `--in-place`, so this is
   an easy thing to try, and README.md doesn't warn of it.
2. **`write --in-place` leaves behind whatever still has the old file.** A program that had it open
   for appending, as `cat >> words.txt` does, added an entry after the write, and that entry was lost
   with no message. A hard link keeps the old text. NOTES.md does say to close the dictionary first.
3. **A lesson's codes can be the reverse of what a left-handed entry says.** These give
   `A … and B …, by movement: reto< vs reto>`, while the file and `expand` have A moving right. The
   ticket asked for that, but nothing in the lesson says that it's mirrored.

       A | BR | < | L.ombro<.reto>
       B | BR | < | L.ombro<.reto<

4. **A sign that starts on the dominant side, and has a fixed direction, can't be recorded rightly.**
   This is the limit of the mark that README.md gives. Unmarked, these two are called homonyms.
   Marked, they aren't related at all. Either way, their contrast is never taught.

       ESQUERDA | BR | > | L.ombro>.reto<
       DIREITA  | BR | < | L.ombro<.reto>

5. **`1º ANO` and `1° ANO` are two words.** The ordinal sign and the degree sign look alike, and
   Brazilian keyboards have both. With one sign they're called homonyms, and with signs that differ in
   one feature, `lesson` teaches the word against itself, as a phone's apostrophe once made `pairs` do.
