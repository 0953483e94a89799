// What the commands print.
import unicode
import ./compare { Feature, Relation }
import ./entries { Entry }
import ./matches { Match }
import ./signs

// The region is always shown, so that one variant can't be taken for another.
fn label(entry: Entry) -> Text { "{entry.word} ({entry.region.code}, line {entry.line})" }

pub fn expansions(entries: [Entry]) -> Text { entries.map(entry => expansion(entry)).join("\n") }

fn expansion(entry: Entry) -> Text {
  var rows: List<List<Text>> = [["step", "right hand", "left hand"]]
  for index, hands in entry.hands() {
    rows.push(["{index + 1}", signs.hand_code(hands.right), signs.hand_code(hands.left)])
  }

  "{label(entry)}, {entry.dominant.name}-handed\n" + unicode.format_table(rows, [])
}

pub fn duplicates(entries: [Entry]) -> Text { match_lines(entries, matches.find(entries, none)) }

pub fn near_matches(entries: [Entry]) -> Text {
  Feature.all.map(feature => match_lines(entries, matches.find(entries, feature))).join("")
}

fn match_lines(entries: [Entry], found: [Match]) -> Text {
  proved require every each in found { each.first < each.second < entries.size }

  var text = ""
  for Match { first, second, relation } in found {
    text.add("{heading(relation)}: {label(entries[first])} and {label(entries[second])}\n")
  }

  text
}

fn heading(relation: Relation) -> Text {
  match relation {
    :duplicates => "duplicates"
    :homonyms => "homonyms"
    :contrast(feature) => "contrasting pair, by {feature.name}"
    :variants(feature) => "variants of one word, by {feature.name}"
  }
}

pub fn agreement(entries: [Entry]) -> Text {
  "Both readers agree on {entries.size.with_noun("entry", "entries")}.\n"
}
