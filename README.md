# signs
This command is for the volunteers who keep a dictionary of Brazilian Sign Language (Libras), and for
those who teach from it. The dictionary is a text file in a private notation, which
[NOTATION.md](NOTATION.md) describes. Each entry records a sign's three *features*: its handshape,
place and movement.

The command expands the notation's shorthand into steps for both hands. It also finds duplicates,
and pairs of signs that differ in just one feature, and it picks lessons from those pairs. It replaces
the older reader in legacy/libras.py, and still calls that Python code to check its expansions and
to write them back.

## A first example
Build the program with `stet build`, which needs Python 3.11 or later and a C compiler. That makes
tmp/main and the folder tmp/main.foreign, which has to stay beside it.

An entry has a word, a region, the dominant hand and the steps. In this one, `BR` is the whole
country, `>` is the signer's right, `<` is the left, and `~` says that the hands take turns.

    $ echo 'BICICLETA | BR | > | ~ S.neutro>.frente' > tmp/one.txt
    $ tmp/main expand tmp/one.txt
    BICICLETA (BR, line 1), right-handed
    step  right hand        left hand
    1     S.neutro>.frente  S.neutro<.parado
    2     S.neutro>.parado  S.neutro<.frente

Both hands have the shape S, in the space in front of the signer. First the right one moves away
while the left one waits, and then they change roles.

## The commands
You can try them all on a copy of the sample dictionary, which the examples below use too.

    $ cp samples/dictionary.txt tmp/words.txt

| Command | What it does |
|-|-|
| `tmp/main expand FILE` | It shows each entry's steps, for the right and left hands. |
| `tmp/main duplicates FILE` | It lists the entries that have the same sign. |
| `tmp/main pairs FILE` | It lists the entries that differ in just one feature. |
| `tmp/main lesson FILE` | It picks up to ten contrasting pairs to teach. |
| `tmp/main swap FILE` | It prints the dictionary with each dominant hand swapped. |
| `tmp/main check FILE` | It compares the expansions with the old reader's. |
| `tmp/main write FILE` | It prints the dictionary with its expansions, by the old writer. |

`write` keeps comments, blank lines and line endings. With `--shorthand`, it abbreviates the steps in
one standard way. With `--in-place`, `swap` and `write` replace the file and print nothing.

**Never send a command's output to the file that it reads,** as in `swap words.txt > words.txt`. The
shell empties the file before the command starts, and the dictionary is lost. Use `--in-place`.

The program exits with 1 for mistakes in the dictionary, a disagreement with the old reader or a bad
line from the old writer. It exits with 2 for a wrong command line or a file that can't be read or
saved, and with 3 if output was lost. A file or a named word that isn't UTF-8 also gives 2, with a
message for each such line or word. If the Python code crashes, the program exits with 101, and
nothing is written.

## Duplicates and pairs
`duplicates` and `pairs` print a line for each two related entries. Nothing is ever merged or
removed for you.

    $ tmp/main duplicates tmp/words.txt
    homonyms: SÁBADO (BR, line 6) and LARANJA (BR, line 7)
    duplicates: CASA (BR, line 4) and Casa (BR, line 25)
    duplicates: AJUDAR (BR, line 10) and AJUDAR (BR, line 26)

| Called | Sign | Word | Region |
|-|-|-|-|
| duplicates | the same | the same | the same |
| homonyms | the same | different | the same, or one is BR |
| contrasting pair | one feature differs, with the exception below | different | the same, or one is BR |
| variants of one word | one feature differs | the same | any |

Signs with different numbers of steps, or with different hands at rest, are never related.

A left-handed entry is compared as its mirror image, and `swap` mirrors an entry's steps. For a sign
that keeps its direction whichever hand makes it, such as ESQUERDA, *mark* its HAND as `>!` or `<!`.
Its steps are then compared as written, and `swap` changes only its hand.

Two entries are never a contrasting pair if either is marked, and exchanging the dominant and other
hand in every step of one, as it's compared, gives the other's steps. These two look the same:

    ABRIR | BR | >! | = B.neutro>.toque
    LIVRO | BR | <! | = B.neutro<.toque

## Lessons
`lesson FILE [WORD ...] [--region REGION] [--by FEATURE] [--count N]` picks contrasting pairs for a
class, with the fewest changes first, and uses each word and sign only once. The class's signs are
those of REGION, which is BR unless given, and the BR ones of each word that has none there. Name
some words to get only pairs that have one of them, and give `--by handshape`, `--by place` or
`--by movement` to get only that feature's. It stops at N pairs, or at 10.

    $ tmp/main lesson tmp/words.txt sábado triste casa gato --region SP
    1. DESCULPA (BR, line 14) and TRISTE (SP, line 15), by movement: toque vs baixo
    2. APRENDER (BR, line 5) and SÁBADO (BR, line 6), by place: testa vs boca
       same sign as SÁBADO: LARANJA (BR, line 7)
    left out: casa
    no sign in SP: gato

An indented line warns of a sign's other meaning, and the last lines are for the named words that
are in no pair.

To cover all three features, give `--each` in place of `--by`. The lesson then has a *part* for each
feature, with up to N pairs in each, and REGION and the named words apply to every part. The parts
are always printed in this order, and the pairs are numbered straight through.

    $ tmp/main lesson tmp/words.txt --each --count 1
    handshape:
    1. FAMÍLIA (BR, line 11) and REUNIÃO (BR, line 12), by handshape: F vs R
    place:
    2. APRENDER (BR, line 5) and SÁBADO (BR, line 6), by place: testa vs boca
       same sign as SÁBADO: LARANJA (BR, line 7)
    movement:
    3. ESQUERDA (BR, line 29) and DIREITA (BR, line 30), by movement: reto< vs reto>

It's still one lesson, so no word or sign is in two parts. The parts take turns, one pair each in a
round, and the one with the fewest pairs to choose from goes first. A part can therefore be shorter
than `--by` would make it. If the others have used up all its pairs, it says
`no pairs left: try --by place`, with its own feature. [NOTES.md](NOTES.md) has the exact rules.

## Limits
- **A mark covers a whole entry,** both its places and its movements. So it can't fix a movement's
  direction while the place changes sides with the hand.
- **`duplicates` doesn't find marked signs that only look the same,** such as ABRIR and LIVRO above.
  They still count as two signs, so `pairs` lists two such entries of one word as variants, and a
  lesson can have both in different pairs.
- **An `--each` lesson can miss a way to cover all three features,** because a part never gives back
  a pair to make room for another's.
- **A lesson shows codes as they're compared,** so an unmarked left-handed entry's are mirrored. For
  `IR | BR | < | L.ombro<.reto>`, a lesson says `reto<`, while the file and `expand` say `reto>`.
- **Only apostrophes and hyphens have their look-alikes treated as one.** Others make different
  words, so `1º ANO`, with an ordinal sign, isn't `1° ANO`, with a degree sign.

## What's proved
The compiler proves these rules for every input. Some of them rely on jobs that are only tested, and
the last section names those.

- **Reading.** A dictionary is accepted just when it follows the notation, as src/grammar.stet
  restates it. Each line that has more than a comment gives one entry, in order, with the word,
  region, hand, mark and steps that are written on it.
- **Encoding.** Decoding a file fails just when it isn't UTF-8, and finds just the lines that aren't,
  once each and in order. Decoding the named words fails just when one isn't UTF-8, and otherwise
  gives them as they were typed. After either failure, the command exits with 2, with no output and
  no change to the file.
- **Shorthand.** Each form expands to the steps that the notation defines, so two ways of writing
  the same steps expand identically, wherever they are in an entry.
- **Swapping.** A swap exchanges the `<` or `>` in each HAND, and those in an unmarked entry's steps,
  and changes nothing else. So a marked entry's steps stay as written, and any other's become their
  mirror image. Any two entries are related afterwards just as they were before, so `duplicates` and
  `pairs` find the same, and `lesson` prints the same. Every valid dictionary can be swapped, the
  result is valid too, and swapping that restores the text byte for byte.
- **Comparing.** Two entries are a contrasting pair only if exactly one feature differs, and entries
  of different regions are never duplicates. The table of related entries holds exactly, with its
  exception, and with only the unmarked left-handed entries mirrored. Two marked entries whose right
  and left hands do the same, as `expand` lists them, are never a contrasting pair.
- **Searching.** The search finds every two entries that the table relates, and no others, and
  `duplicates` and `pairs` print a line for each.
- **Lessons.** A class's signs are just the ones described above. Each pair that's picked is a
  contrasting pair of those signs, fits any named words and its part's feature or `--by`, and gets a
  line. No word or sign is in two pairs of the whole lesson. There are at most N pairs, or N for each
  feature with `--each`, and fewer only if every other such pair would repeat a word or a sign.
  The parts pick in rounds, and raising N never takes a pair out.
- **Checking.** `check` succeeds only if the old reader was given the file's text and found the same
  entries. After a disagreement or a bad rewrite, the command reports a problem and exits with 1,
  with no output and no change to the file.
- **Writing.** `write` keeps every comment unchanged and on its line, whatever the old writer
  returns. No file is changed except by `--in-place`, which replaces the file that it read. For
  `write`, it saves a rewrite that passed the checks below, and for `swap`, just what `swap` would
  print. So two in-place swaps that succeed restore the file.
- **Crashes.** No index or sum in this program's Stet code goes out of range, whatever the file
  holds. That leaves out a counter's overflow, running out of memory, and crashes in libraries or in
  the Python code.

## What's checked on every run
Nothing is proved about the Python code, so its work is checked each time. `write` stops unless both
readers agree on the dictionary, the old writer's lines hold no `#` or line feed, and both readers
then find those same entries in the rewrite. That's how it never changes or loses an entry, adds or
loses a mark, or changes a lesson. `swap --in-place` also stops unless both readers agree on the
dictionary.

## What's only tested
The proved rules rely on these jobs, which are only tested:
- The program decides whether two spellings are one word, whatever their case, apostrophes and hyphens.
- It chooses the right command and options from the command line, including a lesson's region, words,
  feature, N and `--each`.
- The line for two related entries says the right thing, and no line is extra or repeated.
- The entries are put in the old reader's form correctly before they're compared with its own.

These are only tested too:
- Both readers' regions, handshapes, places and movements are the ones in NOTATION.md. That test
  reads the page itself.
- The two readers agree on generated and mistyped entries, stray line breaks and blank-looking words,
  and `check` reports a mark that only one of them finds.
- `check`, `write` and `swap --in-place` succeed on a valid dictionary.
- `expand` prints the right heading and steps.
- Each mistake gets the right message, which names any character that can't be seen. Each line or
  named word that isn't UTF-8 gets a message too.
- A lesson has the easiest pairs first, and the part with the fewest pairs to choose from picks
  first. The parts are printed in order, each with only its own feature's pairs.
- A lesson's warnings, an empty part's message and the lines for named words are right, and `lesson`
  never crashes when it looks up a sign's other meanings.
- The old writer spells out both hands, or abbreviates them with `--shorthand`.
- `write` keeps blank lines, line endings and the layout around an entry.
- A crash or a failing disk leaves either the old file or the new one, and `--in-place` gives
  way to an editor's save, apart from the last instant that NOTES.md describes.
- Every command works on 15,000 entries, where the matches and lessons are compared with a separate
  model's. The lessons of 200 small, crowded dictionaries are compared too, with and without `--each`.

`stet prove` checks the proofs, and `stet test --scripts` runs all the tests.
