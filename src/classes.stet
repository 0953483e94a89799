// Which of the dictionary's signs a region's class uses.
import ./compare { Feature, is_compared_alike, is_same_sign, relation }
import ./entries { Entry, Region }

// The region's entries, and the national ones of each word that has none there. They're given
// as they're compared, so that nothing in a lesson can depend on which hand they were recorded
// with.
pub fn class_signs(dictionary: [Entry], region: Region) -> List<Entry> {
  claim every sign in result { sign.dominant == :right }
  claim result == dictionary
    .filter(entry => is_used_in(dictionary, region, entry))
    .map(entry => entry.as_compared())

  local_words = words_of(dictionary, region)
  used = dictionary.filter(
    entry => entry.region == region or (entry.region == :br and not local_words.has(entry.word_key))
  )
  used.map(entry => entry.as_compared())
}

fn words_of(dictionary: [Entry], region: Region) -> Set<Text> {
  claim every key: Text {
    result.has(key) == any entry in dictionary { entry.region == region and entry.word_key == key }
  }

  Set.of(dictionary.filter(entry => entry.region == region).map(entry => entry.word_key))
}

// So what's claimed of the class's signs holds of the entries that they were made from.
pub proof fn as_compared_keeps_relations(a: Entry, b: Entry) {
  claim is_same_sign(a.as_compared(), b.as_compared()) == is_same_sign(a, b)
  claim relation(a.as_compared(), b.as_compared()) == relation(a, b)

  prove every feature: Feature {
    compare.differs_only_in(a.as_compared(), b.as_compared(), feature)
      == compare.differs_only_in(a, b, feature)
  }
}

pub spec fn is_used_in(dictionary: [Entry], region: Region, entry: Entry) -> Bool {
  if entry.region == region { return true }
  entry.region == :br
    and every other in dictionary { other.region != region or other.word_key != entry.word_key }
}

// So a lesson doesn't depend on which hand an entry was recorded with.
pub proof fn gives_same_class(a: [Entry], b: [Entry], region: Region) {
  require a.size == b.size, every at in 0..a.size { is_compared_alike(a[at], b[at]) }
  claim class_signs(a, region) == class_signs(b, region)

  keeps_used_alike(a, b, region, a.size)
}

proof fn keeps_used_alike(a: [Entry], b: [Entry], region: Region, count: Int) {
  require a.size == b.size, 0 <= count <= a.size
  require every at in 0..a.size { a[at].as_compared() == b[at].as_compared() }
  require every at in 0..a.size { is_used_in(a, region, a[at]) == is_used_in(b, region, b[at]) }

  decreases count
  claim a[..count].filter(entry => is_used_in(a, region, entry)).map(entry => entry.as_compared())
    == b[..count].filter(entry => is_used_in(b, region, entry)).map(entry => entry.as_compared())

  if count > 0 { keeps_used_alike(a, b, region, count - 1) }
}
