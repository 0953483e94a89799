# signs
Reads a dictionary of Brazilian Sign Language (Libras) in the private notation that
[NOTATION.md](NOTATION.md) describes. It expands the shorthand for mirrored, alternating and held
hands, and finds duplicates and contrasting pairs for teaching. It replaces the reader in
legacy/libras.py, and still calls that Python code to check its expansions and to write them back.

## Running it
Build it with `stet build`, which needs Python 3.11 or later and a C compiler. Keep the folder
tmp/main.foreign beside the program.

    cp samples/dictionary.txt tmp/words.txt
    tmp/main expand tmp/words.txt             # each entry's steps, for the right and left hands
    tmp/main duplicates tmp/words.txt         # entries that have the same sign
    tmp/main pairs tmp/words.txt              # entries that differ in just one feature
    tmp/main lesson tmp/words.txt             # ten contrasting pairs to teach
    tmp/main lesson tmp/words.txt --each      # up to ten for each feature
    tmp/main swap tmp/words.txt               # prints it with each dominant hand swapped
    tmp/main swap tmp/words.txt --in-place    # replaces the file with that
    tmp/main check tmp/words.txt              # compares the expansions with the old reader's
    tmp/main write tmp/words.txt              # prints it with the expansions, by the old writer
    tmp/main write tmp/words.txt --shorthand  # the same, abbreviated in one standard way
    tmp/main write tmp/words.txt --in-place   # replaces the file

**Never send a command's output to the file that it reads,** as in `swap words.txt > words.txt`. The
shell empties the file before the command starts, and the dictionary is lost. Use `--in-place`.

`duplicates` and `pairs` print a line for each two related entries, such as:

    contrasting pair, by place: APRENDER (BR, line 5) and SÁBADO (BR, line 6)

| Called | Sign | Word | Region |
|-|-|-|-|
| duplicates | the same | the same | the same |
| homonyms | the same | different | the same, or one is BR |
| contrasting pair | one feature differs, with the exception below | different | the same, or one is BR |
| variants of one word | one feature differs | the same | any |

The features are handshape, place and movement. Nothing is ever merged or removed for you.

A left-handed entry is compared as its mirror image, and `swap` mirrors an entry's steps. For a sign
that keeps its direction whichever hand makes it, such as ESQUERDA, mark its HAND as `>!` or `<!`.
Its steps are then compared as written, and `swap` changes only its hand. The mark covers a whole
entry, both places and movements, so it can't fix a movement's direction while the place changes
sides with the hand.

Two entries are never a contrasting pair if either is marked, and exchanging the dominant and other
hand in every step of one, as it's compared, gives the other's steps. These two look the same:

    ABRIR | BR | >! | = B.neutro>.toque
    LIVRO | BR | <! | = B.neutro<.toque

They still count as two signs, so **`duplicates` doesn't find these,** and `pairs` lists two such
entries of one word as variants.

`lesson FILE [WORD ...] [--region REGION] [--by FEATURE] [--count N]` picks contrasting pairs for a
class, with the fewest changes first, and uses each word and sign only once. The class's signs are
those of REGION, which is BR unless given, and the BR ones of each word that has none there. Name
some words to get only pairs that have one of them, and give `--by handshape`, `--by place` or
`--by movement` to get only that feature's. It stops at N pairs, or at 10.

    $ tmp/main lesson tmp/words.txt sábado triste casa gato --region SP
    1. DESCULPA (BR, line 14) and TRISTE (SP, line 15), by movement: toque vs baixo
    2. APRENDER (BR, line 5) and SÁBADO (BR, line 6), by place: testa vs boca
       same sign as SÁBADO: LARANJA (BR, line 7)
    left out: casa
    no sign in SP: gato

An indented line warns of a sign's other meaning, and the last lines are for the named words that
are in no pair.

To cover all three features, give `--each` in place of `--by`. The lesson then has a part for each
feature, with up to N pairs in each, and REGION and the named words apply to every part.

    $ tmp/main lesson tmp/words.txt --each --count 1
    handshape:
    1. FAMÍLIA (BR, line 11) and REUNIÃO (BR, line 12), by handshape: F vs R
    place:
    2. APRENDER (BR, line 5) and SÁBADO (BR, line 6), by place: testa vs boca
       same sign as SÁBADO: LARANJA (BR, line 7)
    movement:
    3. ESQUERDA (BR, line 29) and DIREITA (BR, line 30), by movement: reto< vs reto>

It's still one lesson, so no word or sign is in two parts. The parts take turns, one pair each in a
round, and the one with the fewest pairs to choose from goes first. A part can therefore be shorter
than `--by` would make it. If the others have used up all its pairs, it says
`no pairs left: try --by place`, with its own feature. A part never gives back a pair to make room
for another's, so **a lesson can still miss a way to cover all three features.**
[NOTES.md](NOTES.md) has the exact rules.

It exits with 1 for mistakes in the dictionary, a disagreement with the old reader or a bad line
from the old writer, with 2 for a wrong command line or a file that can't be read or saved, and with
3 if output was lost. A file or a named word that isn't UTF-8 also gives 2, with a message for each
such line or word. If the Python code crashes, it exits with 101, and nothing is written.

## What's proved
- **Reading.** A dictionary is accepted just when it follows the notation, as src/grammar.stet
  restates it. Each line that has more than a comment gives one entry, in order, with the word,
  region, hand, mark and steps that are written on it (src/spelling.stet).
- **Encoding.** Decoding a file fails just when it isn't UTF-8, and finds just the lines that aren't,
  once each and in order. The command then exits with 2, with no output and no change to the file.
  Printing a message for each of those lines is only tested. Decoding the named words also fails
  just when one isn't UTF-8, with that exit code and no output, and otherwise gives them as they were
  typed. Which words its messages name is only tested.
- **Shorthand.** Each form expands to the steps that the notation defines, so two ways of writing
  the same steps expand identically, wherever they are in an entry.
- **Swapping.** A swap exchanges the `<` or `>` in each HAND, and those in an unmarked entry's steps,
  and changes nothing else. So a marked entry's steps stay as written, and any other's become their
  mirror image. Any two entries are related afterwards just as they were before, so `duplicates` and
  `pairs` find the same, and `lesson` prints the same. Every valid dictionary can be swapped, the
  result is valid too, and swapping that restores the text byte for byte.
- **Comparing.** Two entries are a contrasting pair only if exactly one feature differs, and entries
  of different regions are never duplicates. Each row of the table above holds exactly, with its
  exception, and with only the unmarked left-handed entries mirrored. Signs with different numbers
  of steps, or different hands at rest, are never related. Two marked entries whose right and left
  hands do the same, as `expand` lists them, are never a contrasting pair.
- **Searching.** The search finds every two entries that the table relates, and no others, and
  `duplicates` and `pairs` print a line for each.
- **Lessons.** A class's signs are just the ones described above. Each pair that's picked is a
  contrasting pair of those signs, fits any feature and words that were asked for, and gets a line.
  No word or sign is in two pairs of the whole lesson. There are at most N pairs, or N for each
  feature with `--each`, and fewer only if every other such pair would repeat a word or a sign.
  The parts pick in rounds, and raising N never takes a pair out.
  The order is only tested: that the easiest pairs come first, that the part with the fewest
  candidates picks first, and that the parts are printed in order, each with only its own feature's
  pairs. So are the warnings, an empty part's message and the lines for named words.
- **Checking.** `check` succeeds only if the old reader was given the file's text and found the same
  entries. After a disagreement or a bad rewrite, the command reports a problem and exits with 1,
  with no output and no change to the file. Putting the entries in the old reader's form, to compare
  them, is only tested.
- **Writing.** `write` keeps every comment unchanged and on its line, whatever the old writer
  returns. No file is changed except by `--in-place`, which replaces the file that it read:
  for `write`, with a rewrite that passed the checks below, and for `swap`, with just what `swap`
  would print. So two in-place swaps that succeed restore it.
- **Crashes.** No index or sum in this program's Stet code goes out of range, whatever the file
  holds. That leaves out a counter's overflow, running out of memory, and crashes in libraries or in
  the Python code. That `lesson` never crashes when it looks up a sign's other meanings is only
  tested.

Several of those rules depend on three things that are only tested:
- Deciding whether two spellings are one word, whatever their case, apostrophes and hyphens.
- Choosing the right command and options from the command line, including a lesson's region, words,
  feature, N and `--each`.
- What the line for two related entries says, and that no line is extra or repeated.

## What's checked on every run
`write` stops unless both readers agree on the dictionary, the old writer's lines hold no `#` or
line feed, and both readers then find those same entries in the rewrite. That's how it never changes
or loses an entry, adds or loses a mark, or changes a lesson. `swap --in-place` also stops unless
both readers agree on the dictionary. Nothing is proved about the Python code, so it's only tested
that `check`, `write` and `swap --in-place` succeed on a valid dictionary.

## What's only tested
Besides the limits above:
- Both readers' regions, handshapes, places and movements are the ones in NOTATION.md. That test
  reads the page itself.
- The two readers agree on generated and mistyped entries, stray line breaks and blank-looking words.
- `check` reports a mark that only one reader finds.
- `expand` prints the right heading and steps, and each mistake gets the right message, which names
  any character that can't be seen.
- The old writer spells out both hands, or abbreviates them with `--shorthand`.
- `write` keeps blank lines, line endings and the layout around an entry.
- A crash or a failing disk leaves either the old file or the new one, and `--in-place` gives
  way to an editor's save, apart from the last instant that NOTES.md describes.
- Every command works on 15,000 entries, where the matches and lessons are compared with a separate
  model's. So are the lessons of 200 small, crowded dictionaries, with and without `--each`.
