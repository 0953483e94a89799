// Writes the expansions back into a dictionary's text, through the old writer.
import ./crosscheck
import ./dictionary
import ./entries { Entry }
import ./legacy { Legacy }

// The old writer's lines don't read back as the entries that it was given.
pub data Miswritten {}

// Replaces each entry with the old writer's line for it, and keeps all that's around the entries.
pub fn dictionary_text(text: Str, use_shorthand: Bool) -> Text {
  claim if succeeds { dictionary.read(result) == dictionary.read(text) }
  claim if succeeds { crosscheck.read(text) returned _ }

  found = crosscheck.read(text)
  written = Legacy.write(crosscheck.in_old_form(found), use_shorthand)
  if written.size != found.size { fail Miswritten {} }
  new_text = with_entries_replaced(text, found, written)
  read_back = crosscheck.read(new_text) catch _ { fail Miswritten {} }
  if read_back != found { fail Miswritten {} }
  new_text
}

fn with_entries_replaced(text: Str, found: [Entry], written: [Text]) -> Text {
  require written.size == found.size

  var lines = dictionary.lines(text)
  for index, entry in found { lines[entry.line - 1].code = written[index] }
  lines.map(line => line.before + line.code + line.after).join("\n")
}
