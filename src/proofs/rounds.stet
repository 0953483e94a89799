part of lessons

// The rule of the rounds, without the sets and positions that make the code quick, and what follows
// from it.

spec fn after_rounds(class: [Entry], parts: [List<Pair>], rounds: Int) -> [Pair] {
  claim are_unrepeated(class, result)
  claim every pair in result {
    any part in parts { part.has(pair) }
  }

  if rounds <= 0 {
    []
  } else {
    after_turns(class, parts, after_rounds(class, parts, rounds - 1))
  }
}

// Each part has a turn, in order.
spec fn after_turns(class: [Entry], parts: [List<Pair>], taken: [Pair]) -> [Pair] {
  claim result.size >= taken.size and result[..taken.size] == taken
  claim if are_unrepeated(class, taken) { are_unrepeated(class, result) }
  claim every pair in result {
    taken.has(pair) or any part in parts { part.has(pair) }
  }

  last = parts.last() else return taken
  after_turn(class, last, after_turns(class, parts[..parts.size - 1], taken))
}

spec fn after_turn(class: [Entry], part: [Pair], taken: [Pair]) -> [Pair] {
  at = part.find_where(pair => not is_used_up(class, taken, pair)) else return taken
  taken + [part[at]]
}

spec fn is_used_up(class: [Entry], taken: [Pair], pair: Pair) -> Bool {
  any other in taken { share_word_or_sign(class, other, pair) }
}

spec fn is_used_up_to(class: [Entry], taken: [Pair], part: [Pair], end: Int) -> Bool {
  end <= part.size and every at in 0..end { is_used_up(class, taken, part[at]) }
}

// The sets hold just the words and signs of the pairs.
spec fn Taken.is_indexed(self, class: [Entry]) -> Bool {
  (every pair in @pairs { pair.first < pair.second < class.size })
    and (every word: Text {
      @words.has(word) == any pair in @pairs { has_word(class, pair, word) }
    })
    and (every steps: List<Step> {
      @signs.has(steps) == any pair in @pairs { has_steps(class, pair, steps) }
    })
}

spec fn is_one_part(focus: Focus, part: [Pair]) -> Bool {
  focus != :each or every a in part {
    every b in part { a.feature == b.feature }
  }
}

// How many of a round's turns can add to the part that this feature's pairs go in.
spec fn turns_for(focus: Focus, parts: [List<Pair>], feature: Feature) -> Int {
  parts.count(part => focus != :each or any pair in part { pair.feature == feature })
}

proof fn later_rounds_only_add(class: [Entry], parts: [List<Pair>], fewer: Int, more: Int) {
  require fewer <= more
  decreases more - fewer
  claim every pair in after_rounds(class, parts, fewer) {
    after_rounds(class, parts, more).has(pair)
  }

  if fewer < more { later_rounds_only_add(class, parts, fewer, more - 1) }
}

proof fn an_idle_round_is_the_last(class: [Entry], parts: [List<Pair>], round: Int, rounds: Int) {
  require 0 <= round <= rounds
  require after_rounds(class, parts, round + 1) == after_rounds(class, parts, round)
  decreases rounds
  claim after_rounds(class, parts, rounds) == after_rounds(class, parts, round)

  if round < rounds { an_idle_round_is_the_last(class, parts, round, rounds - 1) }
}

proof fn takes_one_a_round_at_most(
  class: [Entry],
  focus: Focus,
  parts: [List<Pair>],
  rounds: Int,
  feature: Feature,
) {
  require turns_for(focus, parts, feature) <= 1
  decreases max(rounds, 0)
  claim part_size(focus, after_rounds(class, parts, rounds), feature) <= max(rounds, 0)

  if rounds > 0 {
    takes_one_a_round_at_most(class, focus, parts, rounds - 1, feature)
    takes_one_a_turn_at_most(class, focus, parts, after_rounds(class, parts, rounds - 1), feature)
  }
}

proof fn takes_one_a_turn_at_most(
  class: [Entry],
  focus: Focus,
  parts: [List<Pair>],
  taken: [Pair],
  feature: Feature,
) {
  decreases parts.size
  claim 0
    <= part_size(focus, after_turns(class, parts, taken), feature)
      - part_size(focus, taken, feature)
    <= turns_for(focus, parts, feature)

  if parts.size > 0 {
    takes_one_a_turn_at_most(class, focus, parts[..parts.size - 1], taken, feature)
  }
}

proof fn takes_one_a_round_while_it_can(
  class: [Entry],
  focus: Focus,
  parts: [List<Pair>],
  rounds: Int,
  part: List<Pair>,
  pair: Pair,
) {
  require parts.has(part), part.has(pair), is_one_part(focus, part)
  decreases max(rounds, 0)
  claim is_used_up(class, after_rounds(class, parts, rounds), pair)
    or part_size(focus, after_rounds(class, parts, rounds), pair.feature) >= rounds

  if rounds > 0 {
    takes_one_a_round_while_it_can(class, focus, parts, rounds - 1, part, pair)
    takes_one_in_its_turn(class, focus, parts, after_rounds(class, parts, rounds - 1), part, pair)
  }
}

proof fn takes_one_in_its_turn(
  class: [Entry],
  focus: Focus,
  parts: [List<Pair>],
  taken: [Pair],
  part: List<Pair>,
  pair: Pair,
) {
  require parts.has(part), part.has(pair), is_one_part(focus, part)
  decreases parts.size
  claim is_used_up(class, after_turns(class, parts, taken), pair)
    or part_size(focus, after_turns(class, parts, taken), pair.feature)
      > part_size(focus, taken, pair.feature)

  earlier = parts[..parts.size - 1]
  takes_one_a_turn_at_most(class, focus, earlier, taken, pair.feature)
  if earlier.has(part) {
    takes_one_in_its_turn(class, focus, earlier, taken, part, pair)
  }
}

proof fn stays_unrepeated(class: [Entry], a: [Pair], b: [Pair]) {
  require is_permutation(a, b), are_unrepeated(class, a)
  claim are_unrepeated(class, b)
}
