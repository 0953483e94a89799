// What `lesson` prints.
import ./candidates { Pair, is_contrast }
import ./changes
import ./classes
import ./compare { Feature }
import ./entries { Entry, word_key }
import ./lessons { Picked }
import ./report { label }
import ./requests { Request }
import ./signs { Step }

pub fn lesson(entries: [Entry], request: Request) -> Text {
  spec class = classes.class_signs(entries, request.region)
  claim every index, pair in lessons.pick(class, request).pairs {
    result.contains(pair_line(class, index, pair))
  }

  class_lesson(classes.class_signs(entries, request.region), request)
}

// The class's entries that have each sign.
type Meanings = Map<List<Step>, List<Entry>>

fn class_lesson(class: [Entry], request: Request) -> Text {
  proved require every entry in class { entry.dominant == :right }
  claim every index, pair in lessons.pick(class, request).pairs {
    result.contains(pair_line(class, index, pair))
  }

  picked = lessons.pick(class, request)
  meanings = class.group_by(entry => entry.steps)
  parts = if request.focus == :each {
    Feature.all
      .map(feature => "{feature.name}:\n" + pair_lines(class, picked, feature, meanings))
      .join("")
  } else {
    pair_lines(class, picked, none, meanings)
  }

  parts + missing_words(class, picked.pairs, request)
}

// The lines of this feature's pairs, or with none, of them all. A pair's number is its place in the
// whole lesson.
fn pair_lines(class: [Entry], picked: Picked, feature: Feature?, meanings: Meanings) -> Text {
  proved require every pair in picked.pairs { is_contrast(class, pair) }
  claim every index, pair in picked.pairs {
    if feature is none or feature == pair.feature { result.contains(pair_line(class, index, pair)) }
  }

  var text = ""
  for index, pair in picked.pairs {
    if feature is not none and feature != pair.feature { continue }
    text.add(pair_line(class, index, pair))
    text.add(warnings(class[pair.first], meanings) + warnings(class[pair.second], meanings))
  }

  if not text.is_empty() { return text }
  if feature is some(empty) and picked.offered.has(empty) {
    "no pairs left: try --by {empty.name}\n"
  } else {
    "no pairs\n"
  }
}

fn pair_line(class: [Entry], index: Size, pair: Pair) -> Text {
  proved require is_contrast(class, pair)

  a = class[pair.first]
  b = class[pair.second]
  differences = changes.between(a, b, pair.feature).map(change => change.text())
  "{index + 1}. {label(a)} and {label(b)}, by {pair.feature.name}: {differences.join(", ")}\n"
}

// A line for each other word that has this entry's sign, with the first entry that says so.
fn warnings(entry: Entry, meanings: Meanings) -> Text {
  same_sign = meanings.get(entry.steps) else panic("a pair's entries are the class's")
  var text = "", mentioned = Set.of([entry.word_key])
  for other in same_sign {
    if mentioned.add(other.word_key) { text.add("   same sign as {entry.word}: {label(other)}\n") }
  }

  text
}

// A line for each named word that's in no pair, in its first spelling.
fn missing_words(class: [Entry], pairs: [Pair], request: Request) -> Text {
  proved require every pair in pairs { pair.first < pair.second < class.size }

  known = Set.of(class.map(entry => entry.word_key))
  var text = "", mentioned = Set<Text>()
  for pair in pairs {
    mentioned.add(class[pair.first].word_key)
    mentioned.add(class[pair.second].word_key)
  }

  for word in request.words {
    key = word_key(word)
    if not mentioned.add(key) { continue }
    reason = if known.has(key) { "left out" } else { "no sign in {request.region.code}" }
    text.add("{reason}: {word}\n")
  }

  text
}
