// What `lesson` prints.
import ./candidates { Pair, is_contrast }
import ./changes
import ./classes
import ./entries { Entry, word_key }
import ./lessons
import ./report { label }
import ./requests { Request }
import ./rounds { Part }
import ./signs { Step }

pub fn lesson(entries: [Entry], request: Request) -> Text {
  spec class = classes.class_signs(entries, request.region)
  spec parts = lessons.pick(class, request)
  claim every at, part in parts {
    every index, pair in part.pairs {
      result.contains(pair_line(class, pair_count(parts[..at]) + index, pair))
    }
  }

  class_lesson(classes.class_signs(entries, request.region), request)
}

// The class's entries that have each sign.
type Meanings = Map<List<Step>, List<Entry>>

fn class_lesson(class: [Entry], request: Request) -> Text {
  proved require every entry in class { entry.dominant == :right }
  spec picked = lessons.pick(class, request)
  claim every at, part in picked {
    every index, pair in part.pairs {
      result.contains(pair_line(class, pair_count(picked[..at]) + index, pair))
    }
  }

  parts = lessons.pick(class, request)
  meanings = class.group_by(entry => entry.steps)
  var text = "", printed: Size = 0
  for done, part in parts {
    invariant printed == pair_count(parts[..done])

    if request.focus == :each and part.focus is :only(feature) { text.add("{feature.name}:\n") }
    text.add(part_lines(class, part, meanings, edit printed))
  }

  text + missing_words(class, parts, request)
}

spec fn pair_count(parts: [Part]) -> Int { parts.sum(part => part.pairs.size) }

// Pairs are numbered straight through the lesson, so `printed` counts the earlier parts' too.
fn part_lines(class: [Entry], part: Part, meanings: Meanings, edit printed: Size) -> Text {
  proved require every pair in part.pairs { is_contrast(class, pair) }
  claim printed == old printed + part.pairs.size
  claim every index, pair in part.pairs {
    result.contains(pair_line(class, old printed + index, pair))
  }

  if part.pairs.is_empty() { return why_empty(part) }

  var text = ""
  for pair in part.pairs {
    text.add(pair_line(class, printed, pair))
    text.add(warnings(class[pair.first], meanings) + warnings(class[pair.second], meanings))
    printed += 1
  }

  text
}

// A part that had candidates is only empty if the other parts used them up.
fn why_empty(part: Part) -> Text {
  if part.focus is :only(feature) and not part.candidates.is_empty() {
    "no pairs left: try --by {feature.name}\n"
  } else {
    "no pairs\n"
  }
}

fn pair_line(class: [Entry], index: Size, pair: Pair) -> Text {
  proved require is_contrast(class, pair)

  a = class[pair.first]
  b = class[pair.second]
  differences = changes.between(a, b, pair.feature).map(change => change.text())
  "{index + 1}. {label(a)} and {label(b)}, by {pair.feature.name}: {differences.join(", ")}\n"
}

// A line for each other word that has this entry's sign, with the first entry that says so.
fn warnings(entry: Entry, meanings: Meanings) -> Text {
  same_sign = meanings.get(entry.steps) else panic("a pair's entries are the class's")
  var text = "", mentioned = Set.of([entry.word_key])
  for other in same_sign {
    if mentioned.add(other.word_key) { text.add("   same sign as {entry.word}: {label(other)}\n") }
  }

  text
}

// A line for each named word that's in no pair, in its first spelling.
fn missing_words(class: [Entry], parts: [Part], request: Request) -> Text {
  proved require every part in parts {
    every pair in part.pairs { pair.first < pair.second < class.size }
  }

  known = Set.of(class.map(entry => entry.word_key))
  var text = "", mentioned = Set<Text>()
  for part in parts {
    for pair in part.pairs {
      mentioned.add(class[pair.first].word_key)
      mentioned.add(class[pair.second].word_key)
    }
  }

  for word in request.words {
    key = word_key(word)
    if not mentioned.add(key) { continue }
    reason = if known.has(key) { "left out" } else { "no sign in {request.region.code}" }
    text.add("{reason}: {word}\n")
  }

  text
}
