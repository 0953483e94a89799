// Finds the related entries in a dictionary, without comparing each entry with all the others.
import ./compare { Feature, Relation, relation }
import ./entries { Entry }
import ./signs { Movement, Place, Pose, Step }

// Two entries, by their positions.
pub data Match { first: Size, second: Size, relation: Relation }

table differing_feature(relation: Relation) -> Feature? {
  :duplicates or :homonyms                 => none
  :contrast(feature) or :variants(feature) => feature
}

// Finds the related entries that differ in this feature, or with none, that have the same sign.
pub fn find(entries: [Entry], feature: Feature?) -> List<Match> {
  claim every found in result { is_true(entries, feature, found) }
  claim every second in 0..entries.size {
    every first in 0..second { is_listed(entries, feature, first, second, result) }
  }

  var found = List<Match>(), groups = Map<List<Step>, List<Size>>()
  for second, entry in entries {
    invariant every each in found { is_true(entries, feature, each) }
    invariant every done in 0..second {
      every first in 0..done { is_listed(entries, feature, first, done, found) }
    }

    invariant every _, group in groups {
      every first in group { first < second }
    }

    invariant every first in 0..second {
      groups.get(outline(entries[first], feature)) is some(group) and group.has(first)
    }

    edit group = groups.get_or_insert(outline(entry, feature), [])
    found += group.filter_map(first => match_of(entries, feature, first, second))
    group.push(second)
  }

  found
}

// Rule 5, without `differing_feature`, which the search shares with its own claims.
pub proof fn nothing_is_missed(entries: [Entry], first: Size, second: Size) {
  require first < second < entries.size
  claim if relation(entries[first], entries[second]) is some(related) {
    found = Match { first, second, relation: related }
    match related {
      :duplicates | :homonyms => find(entries, none).has(found)
      :contrast(feature) | :variants(feature) => find(entries, feature).has(found)
    }
  }
}

fn match_of(entries: [Entry], feature: Feature?, first: Size, second: Size) -> Match? {
  require first < second < entries.size

  related = try relation(entries[first], entries[second])
  if differing_feature(related) == feature {
    Match { first, second, relation: related }
  } else {
    none
  }
}

// A sign with one feature blanked out. Signs that differ only in that feature have the same
// outline.
fn outline(entry: Entry, feature: Feature?) -> List<Step> {
  List.filled_by(entry.steps.size, at => {
    step = entry.compared_step(at)
    Step { dominant: blanked(step.dominant, feature), other: blanked(step.other, feature) }
  })
}

fn blanked(hand: Pose?, feature: Feature?) -> Pose? {
  pose = try hand
  match feature {
    none => pose
    some(:handshape) => Pose { ..pose, handshape: :a }
    some(:place) => Pose { ..pose, place: Place { area: :neutral } }
    some(:movement) => Pose { ..pose, movement: Movement { motion: :still } }
  }
}

spec fn is_true(entries: [Entry], feature: Feature?, found: Match) -> Bool {
  found.first < found.second < entries.size
    and relation(entries[found.first], entries[found.second]) == found.relation
    and differing_feature(found.relation) == feature
}

spec fn is_listed(
  entries: [Entry],
  feature: Feature?,
  first: Size,
  second: Size,
  found: [Match],
) -> Bool {
  require first < second < entries.size

  related = relation(entries[first], entries[second]) else return true
  differing_feature(related) != feature or found.has(Match { first, second, relation: related })
}
