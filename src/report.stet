// What the commands print, apart from a lesson, which is in handout.stet.
import unicode
import ./compare { Feature, Relation }
import ./entries { Entry }
import ./matches { Match }
import ./signs

// The region is always shown, so that one variant can't be taken for another.
pub fn label(entry: Entry) -> Text { "{entry.word} ({entry.region.code}, line {entry.line})" }

pub fn expansions(entries: [Entry]) -> Text { entries.map(entry => expansion(entry)).join("\n") }

fn expansion(entry: Entry) -> Text {
  var rows: List<List<Text>> = [["step", "right hand", "left hand"]]
  for index, hands in entry.hands() {
    rows.push(["{index + 1}", signs.hand_code(hands.right), signs.hand_code(hands.left)])
  }

  direction = if entry.is_marked { ", fixed direction" } else { "" }
  "{label(entry)}, {entry.dominant.name}-handed{direction}\n" + unicode.format_table(rows, [])
}

pub fn duplicates(entries: [Entry]) -> Text {
  claim every found in matches.find(entries, :same_sign) {
    result.contains(match_line(entries, found))
  }

  match_lines(entries, matches.find(entries, :same_sign))
}

pub fn near_matches(entries: [Entry]) -> Text {
  claim every feature: Feature {
    every found in matches.find(entries, :differing_in(feature)) {
      result.contains(match_line(entries, found))
    }
  }

  Feature.all
    .map(feature => match_lines(entries, matches.find(entries, :differing_in(feature))))
    .join("")
}

fn match_lines(entries: [Entry], found: [Match]) -> Text {
  proved require every each in found { each.first < each.second < entries.size }
  claim every each in found { result.contains(match_line(entries, each)) }

  var text = ""
  for each in found { text.add(match_line(entries, each)) }

  text
}

fn match_line(entries: [Entry], found: Match) -> Text {
  require found.first < found.second < entries.size

  "{heading(found.relation)}: {label(entries[found.first])} and {label(entries[found.second])}\n"
}

fn heading(relation: Relation) -> Text {
  match relation {
    :duplicates => "duplicates"
    :homonyms => "homonyms"
    :contrast(feature) => "contrasting pair, by {feature.name}"
    :variants(feature) => "variants of one word, by {feature.name}"
  }
}

pub fn agreement(entries: [Entry]) -> Text {
  "Both readers agree on {entries.size.with_noun("entry", "entries")}.\n"
}

// A message quotes the dictionary, where the mistake may be a character that nobody can see.
pub fn with_unseen_named(message: Str) -> Text {
  var shown = ""
  for c in message.chars {
    if unicode.is_printable(c) and not unicode.is_default_ignorable(c) {
      shown.push_char(c)
    } else {
      shown.add("[U+{Int(c).hex(4).upper_ascii()}]")
    }
  }

  shown
}
