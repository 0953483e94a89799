// Picks a lesson of contrasting pairs for one region's class.
import ./changes
import ./compare { Feature }
import ./entries { Entry, Region }
import ./matches { Match }
import ./signs { Step }

pub data Request { words: List<Text>, region: Region, feature: Feature?, count: Int }

// The region's entries, and the national ones of each word that has none there. They're made
// right-handed, so that nothing in a lesson can depend on which hand they were recorded with.
pub fn class_signs(dictionary: [Entry], region: Region) -> List<Entry> {
  local_words =
    Set.of(dictionary.filter(entry => entry.region == region).map(entry => entry.word_key))
  dictionary
    .filter(
      entry => entry.region == region
        or (entry.region == :br and not local_words.has(entry.word_key))
    )
    .map(entry => entry.right_handed())
}

// Two of the class's signs, by their positions.
pub data Pair { first: Size, second: Size, feature: Feature }

// Takes the easiest pairs first, and each word and sign only once.
pub fn pick(class: [Entry], request: Request) -> List<Pair> {
  require class.all(entry => entry.dominant == :right)

  var taken = List<Pair>(), used_words = Set<Text>(), used_signs = Set<List<Step>>()
  for pair in candidates(class, request).sorted_by(pair => rank(class, pair)) {
    if taken.size >= request.count { break }
    a = class[pair.first]
    b = class[pair.second]
    if used_words.has(a.word_key) or used_words.has(b.word_key) { continue }
    if used_signs.has(a.steps) or used_signs.has(b.steps) { continue }

    taken.push(pair)
    used_words.add(a.word_key)
    used_words.add(b.word_key)
    used_signs.add(a.steps)
    used_signs.add(b.steps)
  }

  taken
}

fn candidates(class: [Entry], request: Request) -> List<Pair> {
  features = Feature.all.filter(feature => request.feature is none or request.feature == feature)
  pairs =
    features.flat_map(feature => matches.find(class, feature).filter_map(found => as_pair(found)))
  if request.words.is_empty() { return pairs }

  named = Set.of(request.words.map(word => entries.word_key(word)))
  pairs.filter(
    pair => named.has(class[pair.first].word_key) or named.has(class[pair.second].word_key)
  )
}

fn as_pair(found: Match) -> Pair? {
  :contrast(feature) = found.relation else return none
  Pair { first: found.first, second: found.second, feature }
}

fn rank(class: [Entry], pair: Pair) -> (Int, Int, Int, Int) {
  a = class[pair.first]
  b = class[pair.second]
  (changes.between(a, b, pair.feature).size, a.steps.size, a.line, b.line)
}
