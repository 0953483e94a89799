// Finds the related entries in a dictionary, without comparing each entry with all the others.
import ./compare { Feature, Relation, relation }
import ./entries { Entry }
import ./signs { Movement, Place, Pose, Step }

// Two entries, by their positions.
pub data Match { first: Size, second: Size, relation: Relation }

// Which related entries to look for.
pub type Search = same_sign | differing_in(Feature)

table search_for(relation: Relation) -> Search {
  :duplicates or :homonyms                 => :same_sign
  :contrast(feature) or :variants(feature) => :differing_in(feature)
}

pub fn find(entries: [Entry], search: Search) -> List<Match> {
  claim every found in result { is_wanted_match(entries, search, found) }
  claim every second in 0..entries.size {
    every first in 0..second { is_listed(entries, search, first, second, result) }
  }

  var found = List<Match>(), groups = Map<List<Step>, List<Size>>()
  for second, entry in entries {
    invariant every each in found { is_wanted_match(entries, search, each) }
    invariant every done in 0..second {
      every first in 0..done { is_listed(entries, search, first, done, found) }
    }

    invariant every _, group in groups {
      every first in group { first < second }
    }

    invariant every first in 0..second {
      groups.get(outline(entries[first], search)) is some(group) and group.has(first)
    }

    edit group = groups.get_or_insert(outline(entry, search), [])
    found += group.filter_map(first => match_of(entries, search, first, second))
    group.push(second)
  }

  found
}

// No duplicate or pair is missed. This says so without `search_for`, which the search shares with
// its own claims.
pub proof fn nothing_is_missed(entries: [Entry], first: Size, second: Size) {
  require first < second < entries.size
  claim if relation(entries[first], entries[second]) is some(related) {
    found = Match { first, second, relation: related }
    match related {
      :duplicates | :homonyms => find(entries, :same_sign).has(found)
      :contrast(feature) | :variants(feature) => find(entries, :differing_in(feature)).has(found)
    }
  }
}

fn match_of(entries: [Entry], search: Search, first: Size, second: Size) -> Match? {
  require first < second < entries.size

  related = try relation(entries[first], entries[second])
  if search_for(related) == search { Match { first, second, relation: related } } else { none }
}

// A sign with the feature that may differ blanked out, so that two signs which the search should
// find have the same outline.
fn outline(entry: Entry, search: Search) -> List<Step> {
  List.filled_by(entry.steps.size, at => {
    step = entry.compared_step(at)
    Step { dominant: blanked(step.dominant, search), other: blanked(step.other, search) }
  })
}

fn blanked(hand: Pose?, search: Search) -> Pose? {
  pose = try hand
  match search {
    :same_sign => pose
    :differing_in(:handshape) => Pose { ..pose, handshape: :a }
    :differing_in(:place) => Pose { ..pose, place: Place { area: :neutral } }
    :differing_in(:movement) => Pose { ..pose, movement: Movement { motion: :still } }
  }
}

// The entries are related as the match says, and that's what was searched for.
spec fn is_wanted_match(entries: [Entry], search: Search, found: Match) -> Bool {
  found.first < found.second < entries.size
    and relation(entries[found.first], entries[found.second]) == found.relation
    and search_for(found.relation) == search
}

spec fn is_listed(
  entries: [Entry],
  search: Search,
  first: Size,
  second: Size,
  found: [Match],
) -> Bool {
  require first < second < entries.size

  related = relation(entries[first], entries[second]) else return true
  search_for(related) != search or found.has(Match { first, second, relation: related })
}
