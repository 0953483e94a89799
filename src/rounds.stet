// How a lesson's parts take turns to pick their pairs, so that no word or sign is used twice.
part proofs/rounds

import ./candidates { Pair, has_word }
import ./compare { is_same_sign }
import ./entries { Entry }
import ./requests { Focus }
import ./signs { Step }

pub data Part {
  focus: Focus,
  candidates: List<Pair>,  // All that it can choose from, with the easiest first.
  pairs: List<Pair> = [],  // Those that it has taken.
}

// In each round, each part takes its first candidate that repeats no word or sign.
pub fn take_pairs(class: [Entry], edit parts: List<Part>, rounds: Int) {
  proved require every entry in class { entry.dominant == :right }
  proved require every part in parts { part.pairs.is_empty() and is_from(class, part) }
  claim have_same_choices(parts, old parts)
  claim pairs_of(parts) == after_rounds(class, old parts, turn_order(old parts), rounds)

  turns = turn_order(parts)
  var used = Used {}, next = List.filled(parts.size, Size(0))
  for round in 0..rounds {
    invariant have_same_choices(parts, old parts) and used.is_index_of(class, pairs_of(parts))
    invariant pairs_of(parts) == after_rounds(class, old parts, turns, round)
    invariant every at, part in parts { is_used_up_to(class, pairs_of(parts), part, next[at]) }

    spec before = pairs_of(parts)
    var is_idle = true
    for done, turn in turns {
      invariant have_same_choices(parts, old parts) and used.is_index_of(class, pairs_of(parts))
      invariant pairs_of(parts) == after_turns(class, old parts, turns[..done], before)
      invariant every at, part in parts { is_used_up_to(class, pairs_of(parts), part, next[at]) }
      invariant if is_idle { pairs_of(parts) == before }

      if used.take_turn(class, edit parts, turn, edit next[turn]) { is_idle = false }
    }

    if is_idle {
      proof an_idle_round_is_the_last(class, old parts, turns, round, rounds)
      break
    }
  }
}

// The parts' positions. Those with fewer candidates come first, and a tie keeps their own order.
pub fn turn_order(parts: [Part]) -> List<Size> {
  claim is_one_turn_each(parts, result)

  // Sorting the bare positions would make the proofs assume library code that isn't proved.
  var ranked = List.filled_by(parts.size, at => (parts[at].candidates.size, Size(at)))
  ranked.sort_by(each => each.0)
  ranked.map(each => each.1)
}

// The words and signs that any part has taken.
type Used { words: Set<Text> = Set(), signs: Set<List<Step>> = Set() }

// Returns whether the part took a pair. Nothing is ever given back, so it needn't look again at the
// candidates before `next`.
fn Used.take_turn(
  edit self,
  class: [Entry],
  edit parts: List<Part>,
  turn: Size,
  edit next: Size,
) -> Bool {
  proved require every entry in class { entry.dominant == :right }
  proved require turn < parts.size, is_from(class, parts[turn])
  proved require @is_index_of(class, pairs_of(parts))
  proved require is_used_up_to(class, pairs_of(parts), parts[turn], next)
  claim have_same_choices(parts, old parts) and @is_index_of(class, pairs_of(parts))
  claim is_used_up_to(class, pairs_of(parts), parts[turn], next)
  claim pairs_of(parts) == after_turn(class, old parts, turn, pairs_of(old parts))
  claim result or pairs_of(parts) == pairs_of(old parts)

  while next < parts[turn].candidates.size {
    invariant identical(self, old self) and parts == old parts
    invariant is_used_up_to(class, pairs_of(parts), parts[turn], next)

    pair = parts[turn].candidates[next]
    next += 1
    proof index_tells_if_used_up(class, self, pairs_of(parts), pair)
    if @has(class[pair.first]) or @has(class[pair.second]) { continue }

    @add(class[pair.first])
    @add(class[pair.second])
    parts[turn].pairs.push(pair)
    return true
  }

  false
}

fn Used.has(self, entry: Entry) -> Bool { @words.has(entry.word_key) or @signs.has(entry.steps) }

fn Used.add(edit self, entry: Entry) {
  @words.add(entry.word_key)
  @signs.add(entry.steps)
}

// A list of pairs for each part.
pub spec fn pairs_of(parts: [Part]) -> [[Pair]] { parts.map(part => part.pairs) }

// No two pairs share a word or a sign, whether they're in one part or in two.
pub spec fn are_unrepeated(class: [Entry], taken: [[Pair]]) -> Bool {
  every part in 0..taken.size {
    every other_part in 0..taken.size {
      every at, pair in taken[part] {
        every other_at, other in taken[other_part] {
          (part == other_part and at == other_at) or not share_word_or_sign(class, pair, other)
        }
      }
    }
  }
}

pub spec fn is_used_up(class: [Entry], taken: [[Pair]], pair: Pair) -> Bool {
  any pairs in taken {
    any other in pairs { share_word_or_sign(class, other, pair) }
  }
}

spec fn share_word_or_sign(class: [Entry], a: Pair, b: Pair) -> Bool {
  a.first < a.second < class.size
    and b.first < b.second < class.size
    and (repeats(class, a, class[b.first]) or repeats(class, a, class[b.second]))
}

spec fn repeats(class: [Entry], pair: Pair, entry: Entry) -> Bool {
  require pair.first < pair.second < class.size

  has_word(class, pair, entry.word_key)
    or is_same_sign(class[pair.first], entry)
    or is_same_sign(class[pair.second], entry)
}
