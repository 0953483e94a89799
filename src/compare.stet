// How two entries are related: as duplicates, as a contrasting pair, or not at all.
import ./entries { Entry, Region }
import ./signs { Pose, Step }

pub type Feature = handshape | place | movement

pub type Relation =
  | duplicates         // one word with one sign, twice in one region
  | homonyms           // two words that a signer makes alike
  | contrast(Feature)  // two words that a signer tells apart by this feature alone
  | variants(Feature)  // two forms of one word, which differ in this feature alone

pub fn relation(a: Entry, b: Entry) -> Relation? {
  claim (result == :duplicates)
    == (is_same_sign(a, b) and a.word_key == b.word_key and a.region == b.region)
  claim (result == :homonyms) == (is_same_sign(a, b) and are_words_of_one_signer(a, b))
  claim every feature: Feature {
    (result == :contrast(feature))
      == (differs_only_in(a, b, feature)
        and are_words_of_one_signer(a, b)
        and not is_marked_with_hands_exchanged(a, b))
  }

  claim every feature: Feature {
    (result == :variants(feature)) == (differs_only_in(a, b, feature) and a.word_key == b.word_key)
  }

  // A learner is never taught that one region's sign contrasts with another region's.
  claim if a.region != b.region and a.region != :br and b.region != :br {
    result is none or result is some(:variants(_))
  }

  is_same_word = a.word_key == b.word_key
  match likeness(a, b) {
    :same if is_same_word and a.region == b.region => :duplicates
    :same if not is_same_word and overlap(a.region, b.region) => :homonyms
    :all_but(feature) if is_same_word => :variants(feature)
    :all_but(feature) if overlap(a.region, b.region) and not is_marked_with_hands_exchanged(a, b) =>
      :contrast(feature)
    else => none
  }
}

// A learner is never asked to tell apart two fixed signs that `expand` shows alike.
pub proof fn the_same_table_is_no_contrast(a: Entry, b: Entry) {
  require a.is_marked, b.is_marked, a.hands() == b.hands()
  claim relation(a, b) is not some(:contrast(_))
}

fn overlap(a: Region, b: Region) -> Bool { a == b or a == :br or b == :br }

// A marked sign isn't mirrored, so it can look just the same with the other hand called dominant.
pub fn is_marked_with_hands_exchanged(a: Entry, b: Entry) -> Bool {
  claim result
    == ((a.is_marked or b.is_marked)
      and a.steps.size == b.steps.size
      and every at in 0..a.steps.size {
        a.compared_step(at).dominant == b.compared_step(at).other
          and a.compared_step(at).other == b.compared_step(at).dominant
      })

  if not (a.is_marked or b.is_marked) or a.steps.size != b.steps.size { return false }
  for at in 0..a.steps.size {
    step = a.compared_step(at)
    if b.compared_step(at) != Step { dominant: step.other, other: step.dominant } { return false }
  }

  true
}

type Likeness = same | all_but(Feature) | unlike

fn likeness(a: Entry, b: Entry) -> Likeness {
  claim (result == :same) == is_same_sign(a, b)
  claim every feature: Feature {
    (result == :all_but(feature)) == differs_only_in(a, b, feature)
  }

  if a.steps.size != b.steps.size { return :unlike }
  var so_far = Likeness.same
  for at in 0..a.steps.size {
    invariant every feature: Feature {
      (so_far == :same or so_far == :all_but(feature)) == every done in 0..at {
        agree_apart_from(a.compared_step(done), b.compared_step(done), feature)
      }
    }

    x = a.compared_step(at)
    y = b.compared_step(at)
    so_far = so_far
      .with_hand(hand_likeness(x.dominant, y.dominant))
      .with_hand(hand_likeness(x.other, y.other))
  }

  so_far
}

fn Likeness.with_hand(self, hand: Likeness) -> Likeness {
  if self == :same { hand } else if hand == :same or hand == self { self } else { :unlike }
}

fn hand_likeness(a: Pose?, b: Pose?) -> Likeness {
  (some(x), some(y)) = (a, b) else return if a == b { :same } else { :unlike }
  pose_likeness(x.handshape == y.handshape, x.place == y.place, x.movement == y.movement)
}

table pose_likeness(same_handshape: Bool, same_place: Bool, same_movement: Bool) -> Likeness {
  true  | true  | true  => :same
  false | true  | true  => :all_but(:handshape)
  true  | false | true  => :all_but(:place)
  true  | true  | false => :all_but(:movement)
  _     | _     | _     => :unlike
}

pub spec fn is_same_sign(a: Entry, b: Entry) -> Bool {
  a.steps.size == b.steps.size
    and every at in 0..a.steps.size { a.compared_step(at) == b.compared_step(at) }
}

// The signs aren't the same, but have the same steps and hands, and agree in the other two
// features.
pub spec fn differs_only_in(a: Entry, b: Entry, feature: Feature) -> Bool {
  not is_same_sign(a, b) and a.steps.size == b.steps.size and every at in 0..a.steps.size {
    agree_apart_from(a.compared_step(at), b.compared_step(at), feature)
  }
}

spec fn agree_apart_from(a: Step, b: Step, feature: Feature) -> Bool {
  hands_agree(a.dominant, b.dominant, feature) and hands_agree(a.other, b.other, feature)
}

spec fn hands_agree(a: Pose?, b: Pose?, ignored: Feature) -> Bool {
  (some(x), some(y)) = (a, b) else return a is none and b is none
  (ignored == :handshape or x.handshape == y.handshape)
    and (ignored == :place or x.place == y.place)
    and (ignored == :movement or x.movement == y.movement)
}

spec fn are_words_of_one_signer(a: Entry, b: Entry) -> Bool {
  a.word_key != b.word_key and (a.region == b.region or a.region == :br or b.region == :br)
}

// The entries are the same but for their dominant hands, and have the same sign.
pub spec fn is_compared_alike(a: Entry, b: Entry) -> Bool {
  a.line == b.line
    and a.word == b.word
    and a.word_key == b.word_key
    and a.region == b.region
    and a.is_marked == b.is_marked
    and is_same_sign(a, b)
}

pub proof fn relates_alike(a: Entry, b: Entry, new_a: Entry, new_b: Entry) {
  require is_compared_alike(a, new_a), is_compared_alike(b, new_b)
  claim relation(new_a, new_b) == relation(a, b)

  prove every feature: Feature {
    differs_only_in(new_a, new_b, feature) == differs_only_in(a, b, feature)
  }
}
