// Picks a lesson of contrasting pairs for one region's class.
import ./changes
import ./compare { Feature, is_same_sign, relation }
import ./entries { Entry, Region }
import ./matches { Match }
import ./signs { Step }

pub type Focus =
  | mixed          // the easiest pairs, whatever their feature
  | only(Feature)  // this feature's pairs
  | each           // a part for each feature

pub data Request { words: List<Text>, region: Region, focus: Focus, count: Int }

// The region's entries, and the national ones of each word that has none there. They're made
// right-handed, so that nothing in a lesson can depend on which hand they were recorded with.
pub fn class_signs(dictionary: [Entry], region: Region) -> List<Entry> {
  claim every sign in result { sign.dominant == :right }
  claim result == dictionary
    .filter(entry => is_used_in(dictionary, region, entry))
    .map(entry => entry.right_handed())

  local_words = words_of(dictionary, region)
  used = dictionary.filter(
    entry => entry.region == region or (entry.region == :br and not local_words.has(entry.word_key))
  )
  used.map(entry => entry.right_handed())
}

fn words_of(dictionary: [Entry], region: Region) -> Set<Text> {
  claim every key: Text {
    result.has(key) == any entry in dictionary { entry.region == region and entry.word_key == key }
  }

  Set.of(dictionary.filter(entry => entry.region == region).map(entry => entry.word_key))
}

// So what's claimed of the class's signs holds of the entries that they were made from.
pub proof fn right_handed_entries_compare_alike(a: Entry, b: Entry) {
  claim is_same_sign(a.right_handed(), b.right_handed()) == is_same_sign(a, b)
  claim relation(a.right_handed(), b.right_handed()) == relation(a, b)

  prove every feature: Feature {
    compare.differs_only_in(a.right_handed(), b.right_handed(), feature)
      == compare.differs_only_in(a, b, feature)
  }
}

// Two of the class's signs, by their positions.
pub data Pair { first: Size, second: Size, feature: Feature }

// Takes the easiest pairs first, and each word and sign only once in the whole lesson.
pub fn pick(class: [Entry], request: Request) -> List<Pair> {
  proved require every entry in class { entry.dominant == :right }
  claim every pair in result { is_asked_for(class, request, pair) }
  claim are_unrepeated(class, result)

  // The parts come in the features' order, and none has another's pair among its own.
  claim if request.focus == :each {
    every later in 0..result.size {
      every earlier in 0..later { Int(result[earlier].feature) <= Int(result[later].feature) }
    }
  }

  // A part is never too long, and is short only if no candidate could be added.
  claim every feature: Feature { part_size(request, result, feature) <= max(request.count, 0) }
  claim every pair: Pair {
    if part_size(request, result, pair.feature) < request.count
        and is_asked_for(class, request, pair) {
      any other in result { share_word_or_sign(class, other, pair) }
    }
  }

  match request.focus {
    :mixed => with_part(class, [], none, request)
    :only(feature) => with_part(class, [], feature, request)
    :each => {
      first_part = with_part(class, [], :handshape, request)
      two_parts = with_part(class, first_part, :place, request)
      with_part(class, two_parts, :movement, request)
    }
  }
}

// So no part's second pair can cost another part its first.
pub proof fn raising_the_count_keeps_every_pair(class: [Entry], request: Request, count: Int) {
  require every entry in class { entry.dominant == :right }
  require count >= request.count
  claim every pair in pick(class, request) { pick(class, Request { ..request, count }).has(pair) }
}

// The earlier pairs, and then a part with this feature's pairs, or with none, any feature's.
fn with_part(class: [Entry], earlier: [Pair], feature: Feature?, request: Request) -> List<Pair> {
  proved require every entry in class { entry.dominant == :right }
  proved require every pair in earlier { pair.first < pair.second < class.size }
  claim result.size >= earlier.size and result[..earlier.size] == earlier
  claim every pair in result[earlier.size..] { is_candidate(class, feature, request.words, pair) }
  claim if are_unrepeated(class, earlier) { are_unrepeated(class, result) }
  claim result.size - earlier.size <= max(request.count, 0)
  claim every pair: Pair {
    if result.size - earlier.size < request.count
        and is_candidate(class, feature, request.words, pair) {
      any other in result { share_word_or_sign(class, other, pair) }
    }
  }

  claim every counted: Feature {
    if feature is some(only) {
      count_of(result, counted)
        == count_of(earlier, counted) + if counted == only { result.size - earlier.size } else { 0 }
    }
  }

  ordered = easiest_first(class, candidates(class, feature, request.words))
  take_unused(class, earlier, ordered, request.count)
}

fn take_unused(class: [Entry], earlier: [Pair], ordered: [Pair], count: Int) -> List<Pair> {
  proved require every entry in class { entry.dominant == :right }
  proved require every pair in earlier { pair.first < pair.second < class.size }
  proved require every pair in ordered { pair.first < pair.second < class.size }
  claim result.size >= earlier.size and result[..earlier.size] == earlier
  claim every pair in result[earlier.size..] { ordered.has(pair) }
  claim if are_unrepeated(class, earlier) { are_unrepeated(class, result) }
  claim result.size - earlier.size <= max(count, 0)
  claim if result.size - earlier.size < count {
    every pair in ordered {
      any other in result { share_word_or_sign(class, other, pair) }
    }
  }

  var taken = copy earlier, used_words = Set<Text>(), used_signs = Set<List<Step>>()
  for pair in earlier {
    used_words.add(class[pair.first].word_key)
    used_words.add(class[pair.second].word_key)
    used_signs.add(class[pair.first].steps)
    used_signs.add(class[pair.second].steps)
  }

  for at, pair in ordered {
    // Each pair so far was either taken, or lost a word or a sign to one that was.
    invariant every done in 0..at {
      any other in taken { share_word_or_sign(class, other, ordered[done]) }
    }

    invariant every word: Text {
      used_words.has(word) == any each in taken { has_word(class, each, word) }
    }

    invariant every steps: List<Step> {
      used_signs.has(steps) == any each in taken { has_steps(class, each, steps) }
    }

    if taken.size - earlier.size >= count { break }
    a = class[pair.first]
    b = class[pair.second]
    if used_words.has(a.word_key) or used_words.has(b.word_key) { continue }
    if used_signs.has(a.steps) or used_signs.has(b.steps) { continue }

    prove every other in taken { not share_word_or_sign(class, other, pair) } by {
      shares_by_steps(class, other, pair)
    }

    taken.push(pair)
    used_words.add(a.word_key)
    used_words.add(b.word_key)
    used_signs.add(a.steps)
    used_signs.add(b.steps)
  }

  taken
}

fn candidates(class: [Entry], feature: Feature?, words: [Text]) -> List<Pair> {
  claim every pair in result { is_candidate(class, feature, words, pair) }
  claim every pair: Pair {
    if is_candidate(class, feature, words, pair) { result.has(pair) }
  }

  pairs = match feature {
    some(only) => contrasts(class, only)
    none => contrasts(class, :handshape) + contrasts(class, :place) + contrasts(class, :movement)
  }

  if words.is_empty() { pairs } else { with_named_word(class, pairs, words) }
}

fn with_named_word(class: [Entry], pairs: [Pair], words: [Text]) -> List<Pair> {
  proved require every pair in pairs { pair.first < pair.second < class.size }
  claim every pair in result { pairs.has(pair) and is_named(class, pair, words) }
  claim every pair in pairs {
    if is_named(class, pair, words) { result.has(pair) }
  }

  named = Set.of(words.map(word => entries.word_key(word)))
  pairs.filter(
    pair => named.has(class[pair.first].word_key) or named.has(class[pair.second].word_key)
  )
}

fn contrasts(class: [Entry], feature: Feature) -> List<Pair> {
  claim every pair in result { is_contrast(class, pair) and pair.feature == feature }
  claim every pair: Pair {
    if is_contrast(class, pair) and pair.feature == feature { result.has(pair) }
  }

  matches.find(class, feature).filter_map(found => as_pair(found))
}

fn as_pair(found: Match) -> Pair? {
  :contrast(feature) = found.relation else return none
  Pair { first: found.first, second: found.second, feature }
}

fn easiest_first(class: [Entry], pairs: [Pair]) -> List<Pair> {
  proved require every pair in pairs { is_contrast(class, pair) }
  claim every pair in result { pairs.has(pair) }
  claim every pair in pairs { result.has(pair) }

  var ranked = pairs.map(pair => (rank(class, pair), pair))
  ranked.sort_by(each => each.0)
  ranked.map(each => each.1)
}

fn rank(class: [Entry], pair: Pair) -> (Int, Int, Int, Int) {
  proved require is_contrast(class, pair)

  a = class[pair.first]
  b = class[pair.second]
  (changes.between(a, b, pair.feature).size, a.steps.size, a.line, b.line)
}

pub spec fn is_used_in(dictionary: [Entry], region: Region, entry: Entry) -> Bool {
  if entry.region == region { return true }
  entry.region == :br
    and every other in dictionary { other.region != region or other.word_key != entry.word_key }
}

pub spec fn is_contrast(class: [Entry], pair: Pair) -> Bool {
  pair.first < pair.second < class.size
    and relation(class[pair.first], class[pair.second]) == :contrast(pair.feature)
}

spec fn is_asked_for(class: [Entry], request: Request, pair: Pair) -> Bool {
  match request.focus {
    :only(feature) => is_candidate(class, feature, request.words, pair)
    :mixed | :each => is_candidate(class, none, request.words, pair)
  }
}

spec fn is_candidate(class: [Entry], feature: Feature?, words: [Text], pair: Pair) -> Bool {
  is_contrast(class, pair)
    and (feature is none or feature == pair.feature)
    and (words.size == 0 or is_named(class, pair, words))
}

// The size of the part that this feature's pairs go in. Without `each`, that's the whole lesson.
spec fn part_size(request: Request, pairs: [Pair], feature: Feature) -> Int {
  if request.focus == :each { count_of(pairs, feature) } else { pairs.size }
}

spec fn count_of(pairs: [Pair], feature: Feature) -> Int {
  pairs.count(pair => pair.feature == feature)
}

spec fn is_named(class: [Entry], pair: Pair, words: [Text]) -> Bool {
  any word in words { has_word(class, pair, entries.word_key(word)) }
}

spec fn are_unrepeated(class: [Entry], pairs: [Pair]) -> Bool {
  every later in 0..pairs.size {
    every earlier in 0..later { not share_word_or_sign(class, pairs[earlier], pairs[later]) }
  }
}

spec fn share_word_or_sign(class: [Entry], a: Pair, b: Pair) -> Bool {
  a.first < a.second < class.size
    and b.first < b.second < class.size
    and (repeats(class, a, class[b.first]) or repeats(class, a, class[b.second]))
}

spec fn repeats(class: [Entry], pair: Pair, entry: Entry) -> Bool {
  require pair.first < pair.second < class.size

  has_word(class, pair, entry.word_key)
    or is_same_sign(class[pair.first], entry)
    or is_same_sign(class[pair.second], entry)
}

spec fn has_word(class: [Entry], pair: Pair, key: Text) -> Bool {
  pair.first < pair.second < class.size
    and (class[pair.first].word_key == key or class[pair.second].word_key == key)
}

spec fn has_steps(class: [Entry], pair: Pair, steps: [Step]) -> Bool {
  pair.first < pair.second < class.size
    and (class[pair.first].steps == steps or class[pair.second].steps == steps)
}

proof fn shares_by_steps(class: [Entry], a: Pair, b: Pair) {
  require every entry in class { entry.dominant == :right }
  require a.first < a.second < class.size, b.first < b.second < class.size
  claim share_word_or_sign(class, a, b)
    == (has_word(class, a, class[b.first].word_key)
      or has_word(class, a, class[b.second].word_key)
      or has_steps(class, a, class[b.first].steps)
      or has_steps(class, a, class[b.second].steps))
}
