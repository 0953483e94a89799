// Takes a file's bytes or the named words as text, or says which lines or words aren't UTF-8.
import system

pub data NotUtf8 { lines: List<Int> } where lines.size > 0

pub fn NotUtf8.messages(self) -> List<Text> {
  @lines.map(line => "line {line}: it isn't UTF-8 text")
}

pub fn decode(contents: [u8]) -> Str {
  claim succeeds == is_utf8(contents)
  claim if succeeds { result.bytes == contents }
  claim if fails NotUtf8 { lines } { are_bad_lines(contents, lines) }

  if contents.utf8() is some(text) { return text }
  proof is_text_if_each_line_is(contents)
  fail NotUtf8 { lines: bad_lines(contents) }
}

fn bad_lines(contents: [u8]) -> List<Int> {
  claim are_bad_lines(contents, result)

  var found = List<Int>()
  for index, line in contents.split('\n').list() {
    if line.utf8() is none { found.push(index + 1) }
  }

  found
}

// Just the lines that aren't UTF-8, once each and in order.
spec fn are_bad_lines(contents: [u8], numbers: [Int]) -> Bool {
  lines = contents.parts('\n')
  numbers
    == range_list(1, lines.size + 1).filter(number => not is_utf8(lines.get(number - 1) else []))
}

// So a file that's refused always has a line to name.
proof fn is_text_if_each_line_is(contents: [u8]) {
  decreases contents.size
  claim is_utf8(contents) or any line in contents.parts('\n') { not is_utf8(line) }

  if contents.cut('\n') is (_, some(rest)) { is_text_if_each_line_is(rest) }
}

pub data WordsNotUtf8 { numbers: List<Int> } where numbers.size > 0

pub fn WordsNotUtf8.messages(self) -> List<Text> {
  @numbers.map(number => "named word {number}: it isn't UTF-8 text")
}

// An argument comes with its bad bytes escaped as private-use characters, and with any real ones of
// those escaped too. This gives back what was typed.
pub fn decode_words(arguments: [Text]) -> List<Text> {
  claim succeeds == every argument in arguments { is_utf8(system.raw_name_bytes(argument)) }
  claim if succeeds {
    result.size == arguments.size
      and every at, word in result { word.bytes == system.raw_name_bytes(arguments[at]) }
  }

  var words = List<Text>(), numbers = List<Int>()
  for index, argument in arguments {
    match system.raw_name_bytes(argument).into_text() {
      some(word) => words.push(word)
      none => numbers.push(index + 1)
    }
  }

  if not numbers.is_empty() { fail WordsNotUtf8 { numbers } }
  words
}
