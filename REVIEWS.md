# Reviews

## 2027-01-07, at 75cad36
**No bug was found.**

### What I tried
- 600 small, crowded dictionaries, against a new model that shares no code with either reader:
  `expand`, `duplicates`, `pairs`, and lessons that are plain, `--by` or `--each`. They mixed every
  shorthand, marks, regions, line endings, spellings of one word, and words and comments that look
  like notation or output. Each was also swapped twice, and 120 were written back in both styles.
- About 127,000 characters, each as a word. The old reader agreed on all that the new one accepted.
- Odd counts, repeated and clashing options, and odd named words.
- An empty file, one cut short, two joined, the same content twice, a folder, links and a pipe.
- A save during `write --in-place`, which was kept, and two such writes at once, of which one gave way.
- 15,000 entries. Each command took about a second or less, even a lesson with every word named. When
  they shared only 720 signs, `pairs` took 2 s and 0.9 GB. With 18 steps each, `write` took 6 s.

### For the owner to decide
Each of these follows NOTES.md or README.md, but could hurt a user. The worst is first.

1. **`--each` can leave out a feature that the lesson could have covered.** Here, `--each --count 1`
   gives A and B for handshape, and `no pairs` for place and for movement. E and F, A and C, and B and
   D would cover all three with no repeat. Nothing tells the teacher that the pairs were used up, and
   not missing. This is the open question in NOTES.md.

       A | BR | > | A.boca.toque
       B | BR | > | B.boca.toque
       C | BR | > | A.testa.toque
       D | BR | > | B.boca.baixo
       E | BR | > | L.peito.cima
       F | BR | > | S.peito.cima

2. **Two marked signs that look the same can be taught as a contrast.** `expand` shows the same table
   for both of these. But `pairs` and `lesson` call them a contrasting pair by place, since marked
   entries are compared by dominant and other hand.

       A | BR | >! | = B.neutro>.toque
       B | BR | <! | = B.neutro<.toque

3. **Joining two files can hide an entry.** If the first ends in `# fim` with no line ending, the
   second's first entry becomes part of that comment. `check` succeeds, and `pairs` misses its pair.
4. **`pairs` can list a contrast that no class uses.** It pairs a BR VERDE with an SP AZUL even when SP
   has its own, quite different VERDE. `lesson --region SP` leaves that pair out.
5. **A forgotten `*2` or `=` hides a near match.** Neither `duplicates` nor `pairs` relates
   `A.boca.toque` to `A.boca.toque *2`, or to `= A.boca.toque`.
6. **An editor's save in the last instant of `write --in-place` can be lost,** as NOTES.md says. My
   save came earlier, so I didn't see this one.
