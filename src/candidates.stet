// The contrasting pairs that a lesson can choose from, and which of them are easiest.
import ./changes
import ./compare { Feature, relation }
import ./entries { Entry }
import ./matches { Match }
import ./requests { Focus }

// Two of the class's signs, by their positions.
pub data Pair { first: Size, second: Size, feature: Feature }

// Lists the class's pairs that fit the focus and the named words, with the easiest first.
pub fn find(class: [Entry], focus: Focus, words: [Text]) -> List<Pair> {
  claim every pair in result { is_candidate(class, focus, words, pair) }
  claim every pair: Pair {
    if is_candidate(class, focus, words, pair) { result.has(pair) }
  }

  pairs = match focus {
    :only(feature) => contrasts(class, feature)
    :mixed | :each =>
      contrasts(class, :handshape) + contrasts(class, :place) + contrasts(class, :movement)
  }

  easiest_first(class, if words.is_empty() { pairs } else { with_named_word(class, pairs, words) })
}

fn contrasts(class: [Entry], feature: Feature) -> List<Pair> {
  claim every pair in result { is_contrast(class, pair) and pair.feature == feature }
  claim every pair: Pair {
    if is_contrast(class, pair) and pair.feature == feature { result.has(pair) }
  }

  matches.find(class, :differing_in(feature)).filter_map(found => as_pair(found))
}

fn as_pair(found: Match) -> Pair? {
  :contrast(feature) = found.relation else return none
  Pair { first: found.first, second: found.second, feature }
}

fn with_named_word(class: [Entry], pairs: [Pair], words: [Text]) -> List<Pair> {
  proved require every pair in pairs { pair.first < pair.second < class.size }
  claim every pair in result { pairs.has(pair) and is_named(class, pair, words) }
  claim every pair in pairs {
    if is_named(class, pair, words) { result.has(pair) }
  }

  named = Set.of(words.map(word => entries.word_key(word)))
  pairs.filter(
    pair => named.has(class[pair.first].word_key) or named.has(class[pair.second].word_key)
  )
}

fn easiest_first(class: [Entry], pairs: [Pair]) -> List<Pair> {
  proved require every pair in pairs { is_contrast(class, pair) }
  claim every pair in result { pairs.has(pair) }
  claim every pair in pairs { result.has(pair) }

  var ranked = pairs.map(pair => (rank(class, pair), pair))
  ranked.sort_by(each => each.0)
  ranked.map(each => each.1)
}

fn rank(class: [Entry], pair: Pair) -> (Int, Int, Int, Int) {
  proved require is_contrast(class, pair)

  a = class[pair.first]
  b = class[pair.second]
  (changes.between(a, b, pair.feature).size, a.steps.size, a.line, b.line)
}

pub spec fn is_candidate(class: [Entry], focus: Focus, words: [Text], pair: Pair) -> Bool {
  is_contrast(class, pair)
    and (focus is :mixed | :each or focus == :only(pair.feature))
    and (words.size == 0 or is_named(class, pair, words))
}

pub spec fn is_contrast(class: [Entry], pair: Pair) -> Bool {
  pair.first < pair.second < class.size
    and relation(class[pair.first], class[pair.second]) == :contrast(pair.feature)
}

spec fn is_named(class: [Entry], pair: Pair, words: [Text]) -> Bool {
  any word in words { has_word(class, pair, entries.word_key(word)) }
}

pub spec fn has_word(class: [Entry], pair: Pair, key: Text) -> Bool {
  pair.first < pair.second < class.size
    and (class[pair.first].word_key == key or class[pair.second].word_key == key)
}
