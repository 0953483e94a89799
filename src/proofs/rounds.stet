part of rounds

// The rule of the rounds, without the sets and positions that make the code quick, and what follows
// from it. `taken` and each result have a list of pairs for each part.

pub spec fn after_rounds(class: [Entry], parts: [Part], turns: [Size], rounds: Int) -> [[Pair]] {
  require is_one_turn_each(parts, turns)
  claim result.size == parts.size and are_unrepeated(class, result)
  claim are_among_candidates(parts, result)

  // A part gains at most one pair in a round, and gains one unless its candidates are used up.
  claim every pairs in result { pairs.size <= max(rounds, 0) }
  claim every at, part in parts {
    result[at].size >= rounds or every pair in part.candidates { is_used_up(class, result, pair) }
  }

  if rounds <= 0 { return parts.map(_ => []) }
  after_turns(class, parts, turns, after_rounds(class, parts, turns, rounds - 1))
}

// Each of these parts has a turn, in order.
spec fn after_turns(class: [Entry], parts: [Part], turns: [Size], taken: [[Pair]]) -> [[Pair]] {
  require taken.size == parts.size, every turn in turns { turn < parts.size }
  claim only_grows(taken, result)
  claim if are_unrepeated(class, taken) { are_unrepeated(class, result) }
  claim if are_among_candidates(parts, taken) { are_among_candidates(parts, result) }
  claim every at in 0..parts.size {
    result[at].size <= taken[at].size + turns.count(turn => turn == at)
  }

  claim every turn in turns {
    result[turn].size > taken[turn].size
      or every pair in parts[turn].candidates { is_used_up(class, result, pair) }
  }

  last = turns.last() else return taken
  after_turn(class, parts, last, after_turns(class, parts, turns[..turns.size - 1], taken))
}

spec fn after_turn(class: [Entry], parts: [Part], turn: Size, taken: [[Pair]]) -> [[Pair]] {
  require turn < taken.size == parts.size

  choices = parts[turn].candidates
  at = choices.find_where(pair => not is_used_up(class, taken, pair)) else return taken
  taken[..turn] + [taken[turn] + [choices[at]]] + taken[turn + 1..]
}

spec fn is_one_turn_each(parts: [Part], turns: [Size]) -> Bool {
  (every turn in turns { turn < parts.size })
    and every at in 0..parts.size { turns.count(turn => turn == at) == 1 }
}

spec fn is_from(class: [Entry], part: Part) -> Bool {
  every pair in part.candidates { pair.first < pair.second < class.size }
}

spec fn have_same_choices(a: [Part], b: [Part]) -> Bool {
  a.size == b.size and every at in 0..a.size {
    a[at].focus == b[at].focus and a[at].candidates == b[at].candidates
  }
}

spec fn are_among_candidates(parts: [Part], taken: [[Pair]]) -> Bool {
  taken.size == parts.size and every at, pairs in taken {
    every pair in pairs { parts[at].candidates.has(pair) }
  }
}

spec fn only_grows(before: [[Pair]], after: [[Pair]]) -> Bool {
  after.size == before.size and every at, pairs in before {
    after[at].size >= pairs.size and after[at][..pairs.size] == pairs
  }
}

spec fn is_used_up_to(class: [Entry], taken: [[Pair]], part: Part, end: Int) -> Bool {
  end <= part.candidates.size
    and every at in 0..end { is_used_up(class, taken, part.candidates[at]) }
}

// The sets hold just the words and signs of the pairs.
spec fn Used.is_index_of(self, class: [Entry], taken: [[Pair]]) -> Bool {
  (every word: Text {
    @words.has(word) == any pairs in taken {
      any pair in pairs { has_word(class, pair, word) }
    }
  })
    and every steps: List<Step> {
      @signs.has(steps) == any pairs in taken {
        any pair in pairs { has_steps(class, pair, steps) }
      }
    }
}

proof fn index_tells_if_used_up(class: [Entry], used: Used, taken: [[Pair]], pair: Pair) {
  require every entry in class { entry.dominant == :right }
  require used.is_index_of(class, taken), pair.first < pair.second < class.size
  claim is_used_up(class, taken, pair)
    == (used.has(class[pair.first]) or used.has(class[pair.second]))
}

spec fn has_steps(class: [Entry], pair: Pair, steps: [Step]) -> Bool {
  pair.first < pair.second < class.size
    and (class[pair.first].steps == steps or class[pair.second].steps == steps)
}

pub proof fn later_rounds_only_add(
  class: [Entry],
  parts: [Part],
  turns: [Size],
  fewer: Int,
  more: Int,
) {
  require is_one_turn_each(parts, turns), fewer <= more
  decreases more - fewer
  claim only_grows(
    after_rounds(class, parts, turns, fewer),
    after_rounds(class, parts, turns, more),
  )

  if fewer < more { later_rounds_only_add(class, parts, turns, fewer, more - 1) }
}

proof fn an_idle_round_is_the_last(
  class: [Entry],
  parts: [Part],
  turns: [Size],
  round: Int,
  rounds: Int,
) {
  require is_one_turn_each(parts, turns), 0 <= round <= rounds
  require after_rounds(class, parts, turns, round + 1) == after_rounds(class, parts, turns, round)
  decreases rounds
  claim after_rounds(class, parts, turns, rounds) == after_rounds(class, parts, turns, round)

  if round < rounds {
    an_idle_round_is_the_last(class, parts, turns, round, rounds - 1)
  }
}
