# Notes

## Open questions about the spec
- **What is "one feature"?** We take it to be one kind of feature: handshape, place or movement,
  in however many steps and hands. Otherwise two mirrored signs could never be a contrasting pair,
  since both hands change.
- **What is written back?** We write each entry's expansion into the dictionary, through the old
  writer. The file is only replaced when the user asks for that.
- **Is a left-handed entry another sign?** We say no: it's compared as its mirror image. That is
  wrong for the few signs that keep their direction whichever hand makes them, such as ESQUERDA.
  The notation can't mark those, so record them right-handed, and check them after a swap.

## Rules that must always hold
1. However I abbreviate the same steps, they expand to the same thing.
2. If I swap the dominant hand twice, I get my entry back exactly.
3. Two entries are called a contrasting pair only when exactly one feature differs.
4. Regional variants are never merged, or called duplicates of each other.
5. No duplicate or contrasting pair in the dictionary is missed.
6. Writing back never changes what an entry means, and never loses an entry or a comment.
7. If the old reader understands an entry differently, I'm told, and nothing is written.
