#!/bin/sh
# Tests the output and exit codes of the built program, $PROGRAM. It runs in an empty folder.
set -eu

# Runs a command, saves what it prints in the files out and err, and checks its exit code.
expect_exit() {
  expected_code=$1
  shift
  code=0
  "$@" > out 2> err || code=$?
  if [ "$code" != "$expected_code" ]; then
    echo "$*: expected exit code $expected_code, but got $code: $(cat err)"
    exit 1
  fi
}

expect_text() {
  grep -qF -- "$2" "$1" || { echo "expected '$2' in $1, but got: $(cat "$1")"; exit 1; }
}

cp "$(dirname "$0")/../samples/dictionary.txt" dictionary.txt

expect_exit 0 "$PROGRAM" expand dictionary.txt
expect_text out 'REUNIÃO (BR, line 12), left-handed'

expect_exit 0 "$PROGRAM" check dictionary.txt
expect_text out 'Both readers agree on 21 entries.'

# Writing back changes the text, and none of the expansions.
"$PROGRAM" expand dictionary.txt > before
expect_exit 0 "$PROGRAM" write dictionary.txt --in-place
expect_text dictionary.txt 'DESCULPA | BR | > | Y.queixo.toque & -'
"$PROGRAM" expand dictionary.txt > after
cmp before after

expect_exit 0 "$PROGRAM" swap --help
expect_text out --in-place

expect_exit 2 "$PROGRAM" expand missing
expect_text err 'no such file or folder'

# A word from a list that was saved as Latin-1 is refused, but a file may have such a name.
latin_1=$(printf 's\341bado')
expect_exit 2 "$PROGRAM" lesson dictionary.txt casa "$latin_1"
test ! -s out
echo "signs: named word 2: it isn't UTF-8 text" | cmp - err

private_use=$(printf 's\364\217\273\241bado')  # U+10FEE1
cp dictionary.txt "$latin_1"
expect_exit 0 "$PROGRAM" lesson "$latin_1" "$private_use"
printf 'no pairs\nno sign in BR: %s\n' "$private_use" | cmp - out

# Output that's lost to a full disk isn't taken for a whole dictionary.
if [ -w /dev/full ]; then
  expect_exit 3 sh -c '"$PROGRAM" write dictionary.txt > /dev/full'
  expect_text err 'the output is incomplete'
  expect_exit 3 sh -c '"$PROGRAM" lesson dictionary.txt > /dev/full'
  expect_text err 'the output is incomplete'
fi

expect_exit 0 "$PROGRAM" --help
expect_text out usage
expect_text out --in-place
expect_text out 'lesson FILE [WORD...]'

expect_exit 0 "$PROGRAM" lesson --help
expect_text out --each
