// Reads a whole dictionary: its lines, comments and entries.
import ./entries { Entry }
import ./notation { Mistake }

const byte_order_mark = "\u{feff}"

// A line without its line feed. The code is its entry, or is empty if it has none, and the other
// two parts hold the layout and the comment around that.
pub data Line { before: Str, code: Str, after: Str }

pub fn lines(text: Str) -> List<Line> {
  claim result.size == text.bytes.parts('\n').size
  claim every at, line in result { line.is_split_from(text.bytes.parts('\n')[at]) }

  var found = List<Line>()
  for index, line in text.split('\n').list() {
    invariant found.size == index
    invariant every at, done in found { done.is_split_from(text.bytes.parts('\n')[at]) }

    found.push(split_line(line, is_first: index == 0))
  }

  found
}

fn split_line(line: Str, is_first: Bool) -> Line {
  claim result.is_split_from(line)

  body = if is_first { line.trim_prefix(byte_order_mark) } else { line }
  (padded, _) = body.trim_suffix("\r").cut('#')
  code = padded.trim_chars(notation.blanks)
  start = line.size - body.size + padded.skip(0, notation.blanks)
  Line { before: line[..start], code, after: line[start + code.size..] }
}

// The parts hold all of the line, and any comment is in the last one.
pub spec fn Line.is_split_from(self, line: [u8]) -> Bool {
  @before + @code + @after == line and not @before.has('#') and not @code.has('#')
}

pub data BadLine { line: Int, mistake: Mistake }
pub data Unreadable { bad_lines: List<BadLine> } where bad_lines.size > 0

pub fn BadLine.message(self) -> Text { "line {@line}: {@mistake.message()}" }

// Fails with every bad line, so that a volunteer can mend them all at once.
pub fn read(text: Str) -> List<Entry> {
  var found = List<Entry>(), bad_lines = List<BadLine>()
  for index, line in lines(text) {
    entry = read_line(index + 1, line) catch mistake {
      bad_lines.push(BadLine { line: index + 1, mistake })
      continue
    }

    if entry is some(read) { found.push(read) }
  }

  if not bad_lines.is_empty() { fail Unreadable { bad_lines } }
  found
}

fn read_line(number: Int, line: Line) -> Entry? {
  // In a file whose lines end with CR alone, the first comment would hide all the entries after it.
  if line.after.trim_suffix("\r").has('\r') { fail Mistake { expected: :line_end, found: "\r" } }

  if line.code.is_empty() { none } else { notation.read_entry(number, line.code) }
}
