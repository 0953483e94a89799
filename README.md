# signs
Reads a dictionary of Brazilian Sign Language (Libras) in the private notation that
[NOTATION.md](NOTATION.md) describes. It expands the shorthand for mirrored, alternating and held
hands, and finds duplicates and contrasting pairs for teaching. It replaces the reader in
legacy/libras.py, and still calls that Python code to check its expansions and to write them back.

## Running it
Build it with `stet build`, which needs Python 3.11 or later and a C compiler. Keep the folder
tmp/main.foreign beside the program.

    cp samples/dictionary.txt tmp/words.txt
    tmp/main expand tmp/words.txt             # each entry's steps, for the right and left hands
    tmp/main duplicates tmp/words.txt         # entries that have the same sign
    tmp/main pairs tmp/words.txt              # entries that differ in just one feature
    tmp/main swap tmp/words.txt               # prints it with each dominant hand swapped
    tmp/main check tmp/words.txt              # compares the expansions with the old reader's
    tmp/main write tmp/words.txt              # prints it with the expansions, by the old writer
    tmp/main write tmp/words.txt --shorthand  # the same, abbreviated in one standard way
    tmp/main write tmp/words.txt --in-place   # replaces the file

`duplicates` and `pairs` print a line for each two related entries, such as:

    contrasting pair, by place: APRENDER (BR, line 5) and SÁBADO (BR, line 6)

| Called | Sign | Word | Region |
|-|-|-|-|
| duplicates | the same | the same | the same |
| homonyms | the same | different | the same, or one is BR |
| contrasting pair | one feature differs | different | the same, or one is BR |
| variants of one word | one feature differs | the same | any |

The features are handshape, place and movement. Nothing is ever merged or removed for you.

It exits with 1 for mistakes in the dictionary or a disagreement with the old code, with 2 for a
wrong command line or a file that can't be read or saved, and with 3 if output was lost.

## What's proved
- Each form of shorthand expands to the steps that the notation defines, so two ways of writing the
  same steps expand identically, wherever they are in an entry.
- Swapping the dominant hand twice restores the text byte for byte.
- Two entries are a contrasting pair only if exactly one feature differs, and entries of different
  regions are never duplicates. Each row of the table above holds exactly.
- The search finds every two entries that the table relates, and no others.
- No file is changed except by saving a rewrite that passed the check below.

## What's checked on every run
`write` stops unless both readers agree on the dictionary, and then find those same entries in what
the old writer produced. Nothing is proved about the Python code.

## What's only tested
Reading the text, deciding that two spellings are one word, and printing the results. So are that
one swap gives the mirror image, that `write` keeps comments, and that a crash leaves either the old
file or the new one. The two readers are compared on generated and mistyped entries, and every
command is run on 15,000 entries.
