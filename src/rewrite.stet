// Writes the expansions back into a dictionary's text, through the old writer.
import ./crosscheck
import ./dictionary
import ./entries { Entry }
import ./legacy { Legacy }

// The old writer's lines don't read back as the entries that it was given, or hold more than those.
pub data Miswritten {}

// Replaces each entry with the old writer's line for it, and keeps all that's around the entries.
pub fn dictionary_text(text: Str, use_shorthand: Bool) -> Text {
  claim if succeeds { dictionary.read(result) == dictionary.read(text) }
  claim if succeeds { crosscheck.read(text) returned _ }
  claim if succeeds { comments(result) == comments(text) }

  found = crosscheck.read(text)
  written = Legacy.write(crosscheck.in_old_form(found), use_shorthand)
  if written.size != found.size { fail Miswritten {} }

  // Reading back can't see these, but they would change a comment or move it to another line.
  if written.any(code => code.has('#') or code.has('\n')) { fail Miswritten {} }

  new_text = with_entries_replaced(text, found, written)
  read_back = crosscheck.read(new_text) catch _ { fail Miswritten {} }
  if read_back != found { fail Miswritten {} }
  new_text
}

// What follows the first # on each line, or none if the line has no comment.
spec fn comments(text: [u8]) -> [[u8]?] { text.parts('\n').map(line => line.cut('#').1) }

fn with_entries_replaced(text: Str, found: [Entry], written: [Text]) -> Text {
  require written.size == found.size
  proved require every entry in found { 1 <= entry.line <= text.bytes.parts('\n').size }
  proved require every code in written { not code.has('#') and not code.has('\n') }
  claim comments(result) == comments(text)

  spec original = text.bytes.parts('\n')

  var lines = dictionary.lines(text)
  prove every at, line in lines { has_comment_of(line, original[at]) }

  for index, entry in found {
    invariant every at, line in lines { has_comment_of(line, original[at]) }

    lines[entry.line - 1].code = written[index]
  }

  new_lines = lines.map(line => line.before + line.code + line.after)
  prove every at, line in new_lines {
    not line.bytes.has('\n') and line.bytes.cut('#').1 == original[at].cut('#').1
  } by {
    comment_is_in_rest(lines[at].before + lines[at].code, lines[at].after)
  }

  new_lines.join("\n")
}

// The line is still one line, and all of its comment is the original's, after the code.
spec fn has_comment_of(line: dictionary.Line, original: [u8]) -> Bool {
  not line.before.has('#')
    and not line.code.has('#')
    and not line.before.has('\n')
    and not line.code.has('\n')
    and not line.after.has('\n')
    and line.after.bytes.cut('#').1 == original.cut('#').1
}

proof fn comment_is_in_rest(start: [u8], rest: [u8]) {
  require not start.has('#')
  claim (start + rest).cut('#').1 == rest.cut('#').1
}
