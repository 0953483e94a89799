// Reads a whole dictionary: its lines, comments and entries.
import ./entries { Entry }
import ./grammar
import ./notation { Mistake }
import ./spelling

const byte_order_mark = "\u{feff}"

// An editor may start a new line at any of these, so a comment would hide the entry after one.
const line_breaks: List<Text> = ["\r", "\u{b}", "\u{c}", "\u{85}", "\u{2028}", "\u{2029}"]

// A line without its line feed. The code is its entry, or is empty if it has none, and `before` and
// `after` hold the layout and the comment around that. Any other line break in it is a mistake.
pub data Line { before: Str, code: Str, after: Str, stray_break: Str? }

pub fn lines(text: Str) -> List<Line> {
  claim result.size == text.bytes.parts('\n').size
  claim every at, line in result { line.is_split_from(text.bytes.parts('\n')[at], at == 0) }

  var found = List<Line>()
  for index, line in text.split('\n').list() { found.push(split_line(line, is_first: index == 0)) }

  found
}

fn split_line(line: Str, is_first: Bool) -> Line {
  claim result.is_split_from(line, is_first)

  body = if is_first { line.trim_prefix(byte_order_mark) } else { line }
  content = body.trim_suffix("\r")
  (padded, _) = content.cut('#')
  code = padded.trim_chars(notation.blanks)
  start = line.size - body.size + padded.skip(0, notation.blanks)
  Line {
    before: line[..start],
    code,
    after: line[start + code.size..],
    stray_break: find_break(content),
  }
}

fn find_break(content: Str) -> Str? {
  claim (result is not none) == grammar.has_line_break(content)

  for each in line_breaks {
    if content.contains(each) { return each }
  }

  none
}

// The parts hold all of the line, and any comment is in the last one.
pub spec fn Line.is_split_from(self, line: [u8], is_first: Bool) -> Bool {
  content = grammar.content(line, is_first)
  @before + @code + @after == line
    and not @before.has('#')
    and not @code.has('#')
    and @code == grammar.entry_part(content)
    and (@stray_break is not none) == grammar.has_line_break(content)
}

pub data BadLine { line: Int, mistake: Mistake }
pub data Unreadable { bad_lines: List<BadLine> } where bad_lines.size > 0

pub fn BadLine.message(self) -> Text { "line {@line}: {@mistake.message()}" }

// Fails with every bad line, so that a volunteer can mend them all at once.
pub fn read(text: Str) -> List<Entry> {
  claim succeeds == grammar.is_dictionary(text)

  // Each line that has more than a comment gives one entry, in order.
  claim if succeeds {
    result.map(entry => entry.line) == entry_lines(text, text.bytes.parts('\n').size)
  }

  claim if succeeds {
    every entry in result { is_written_in(text, entry) }
  }

  var found = List<Entry>(), bad_lines = List<BadLine>()
  for index, line in lines(text) {
    invariant bad_lines.is_empty() == every at in 0..index {
      grammar.is_line(grammar.content(text.bytes.parts('\n')[at], at == 0))
    }

    invariant if bad_lines.is_empty() { found.map(entry => entry.line) == entry_lines(text, index) }

    invariant every each in found { is_written_in(text, each) }

    entry = read_line(index + 1, line) catch mistake {
      bad_lines.push(BadLine { line: index + 1, mistake })
      continue
    }

    if entry is some(read) { found.push(read) }
  }

  if not bad_lines.is_empty() { fail Unreadable { bad_lines } }
  found
}

// The entry has the word, region, hand and steps that are on its line.
pub spec fn is_written_in(text: [u8], entry: Entry) -> Bool {
  1 <= entry.line <= text.parts('\n').size
    and spelling.spells_entry(
      grammar.entry_part(grammar.content(text.parts('\n')[entry.line - 1], entry.line == 1)),
      entry,
    )
}

// The numbers of the lines that hold an entry, among the first `count`.
pub spec fn entry_lines(text: [u8], count: Int) -> [Int] {
  if count <= 0 { return [] }
  line = text.parts('\n').get(count - 1) else []
  is_blank = grammar.entry_part(grammar.content(line, count == 1)).size == 0
  entry_lines(text, count - 1) + if is_blank { [] } else { [count] }
}

fn read_line(number: Int, line: Line) -> Entry? {
  if line.stray_break is some(found) { fail Mistake { expected: :line_end, found } }

  if line.code.is_empty() { none } else { notation.read_entry(number, line.code) }
}
