// What the commands print.
import unicode
import ./entries { Entry }
import ./signs

// The region is always shown, so that one variant can't be taken for another.
fn label(entry: Entry) -> Text { "{entry.word} ({entry.region.code()}, line {entry.line})" }

pub fn expansions(entries: [Entry]) -> Text { entries.map(entry => expansion(entry)).join("\n") }

fn expansion(entry: Entry) -> Text {
  var rows: List<List<Text>> = [["step", "right hand", "left hand"]]
  for index, hands in entry.hands() {
    rows.push(["{index + 1}", signs.hand_code(hands.right), signs.hand_code(hands.left)])
  }

  "{label(entry)}, {entry.dominant.name}-handed\n" + unicode.format_table(rows, [])
}
