// Picks a lesson of contrasting pairs for one region's class.
part proofs/rounds

import ./candidates { Pair, has_word, is_candidate }
import ./compare { Feature, is_same_sign }
import ./entries { Entry }
import ./requests { Focus, Request }
import ./signs { Step }

pub data Picked {
  pairs: List<Pair>,
  offered: List<Feature>,  // The features that had a candidate, whether or not it was taken.
}

// Takes the easiest pairs first, and each word and sign only once in the whole lesson.
pub fn pick(class: [Entry], request: Request) -> Picked {
  proved require every entry in class { entry.dominant == :right }
  claim every pair in result.pairs { is_candidate(class, request.focus, request.words, pair) }
  claim are_unrepeated(class, result.pairs)

  // The parts come in the features' order, and none has another's pair among its own.
  claim if request.focus == :each {
    every later in 0..result.pairs.size {
      every earlier in 0..later {
        Int(result.pairs[earlier].feature) <= Int(result.pairs[later].feature)
      }
    }
  }

  // A part is never too long, and is short only if no candidate could be added.
  claim every feature: Feature {
    part_size(request.focus, result.pairs, feature) <= max(request.count, 0)
  }

  claim every pair: Pair {
    if part_size(request.focus, result.pairs, pair.feature) < request.count
        and is_candidate(class, request.focus, request.words, pair) {
      any other in result.pairs { share_word_or_sign(class, other, pair) }
    }
  }

  claim every feature: Feature {
    result.offered.has(feature) == any pair: Pair {
      pair.feature == feature and is_candidate(class, request.focus, request.words, pair)
    }
  }

  // The pairs are just those that the rounds give.
  claim is_permutation(
    result.pairs,
    after_rounds(class, parts_in_turn(class, request.focus, request.words), request.count),
  )

  parts = parts_in_turn(class, request.focus, request.words)
  var pairs = take_in_rounds(class, parts, request.count)
  spec taken = pairs
  prove every feature: Feature {
    part_size(request.focus, taken, feature) <= max(request.count, 0)
  } by {
    takes_one_a_round_at_most(class, request.focus, parts, request.count, feature)
  }

  prove every part in parts {
    every pair in part {
      part_size(request.focus, taken, pair.feature) >= request.count
        or is_used_up(class, taken, pair)
    }
  } by {
    takes_one_a_round_while_it_can(class, request.focus, parts, request.count, part, pair)
  }

  if request.focus == :each { pairs.sort_by(pair => Int(pair.feature)) }
  proof stays_unrepeated(class, taken, pairs)
  offered =
    Feature.all.filter(feature => parts.any(part => part.any(pair => pair.feature == feature)))

  Picked { pairs, offered }
}

// So no part's second pair can cost another part its first.
pub proof fn raising_the_count_keeps_every_pair(class: [Entry], request: Request, count: Int) {
  require every entry in class { entry.dominant == :right }
  require count >= request.count
  claim every pair in pick(class, request).pairs {
    pick(class, Request { ..request, count }).pairs.has(pair)
  }

  later_rounds_only_add(
    class,
    parts_in_turn(class, request.focus, request.words),
    request.count,
    count,
  )
}

// Each part's candidates, with the part that picks first in front. Without `each`, there's one.
fn parts_in_turn(class: [Entry], focus: Focus, words: [Text]) -> List<List<Pair>> {
  claim every part in result {
    every pair in part { is_candidate(class, focus, words, pair) }
  }

  claim every pair: Pair {
    if is_candidate(class, focus, words, pair) {
      any part in result { part.has(pair) }
    }
  }

  claim every part in result { is_one_part(focus, part) }
  claim every feature: Feature { turns_for(focus, result, feature) <= 1 }

  var parts = focus.parts().map(own => candidates.find(class, own, words))
  parts.sort_by(part => part.size)
  parts
}

// In each round, each part takes its first candidate that repeats no word or sign.
fn take_in_rounds(class: [Entry], parts: [List<Pair>], rounds: Int) -> List<Pair> {
  proved require every entry in class { entry.dominant == :right }
  proved require every part in parts {
    every pair in part { pair.first < pair.second < class.size }
  }

  claim result == after_rounds(class, parts, rounds)

  var taken = Taken {}, next = List.filled(parts.size, Size(0))
  for round in 0..rounds {
    invariant taken.pairs == after_rounds(class, parts, round) and taken.is_indexed(class)
    invariant every at, part in parts { is_used_up_to(class, taken.pairs, part, next[at]) }

    before = taken.pairs.size
    for turn, part in parts {
      invariant taken.pairs == after_turns(class, parts[..turn], after_rounds(class, parts, round))
      invariant every at, each in parts { is_used_up_to(class, taken.pairs, each, next[at]) }

      taken.take_next(class, part, edit next[turn])
    }

    if taken.pairs.size == before {
      proof an_idle_round_is_the_last(class, parts, round, rounds)
      break
    }
  }

  taken.pairs
}

type Taken { pairs: List<Pair> = [], words: Set<Text> = Set(), signs: Set<List<Step>> = Set() }

// Nothing is ever given back, so a part needn't look again at the candidates before `next`.
fn Taken.take_next(edit self, class: [Entry], part: [Pair], edit next: Size) {
  proved require every entry in class { entry.dominant == :right }
  proved require every pair in part { pair.first < pair.second < class.size }
  proved require @is_indexed(class), is_used_up_to(class, @pairs, part, next)
  claim @is_indexed(class) and is_used_up_to(class, @pairs, part, next)
  claim @pairs == after_turn(class, part, old @pairs)

  while next < part.size {
    invariant identical(self, old self) and is_used_up_to(class, @pairs, part, next)

    pair = part[next]
    next += 1
    a = class[pair.first]
    b = class[pair.second]
    prove every other in @pairs {
      share_word_or_sign(class, other, pair)
        == (has_word(class, other, a.word_key)
          or has_word(class, other, b.word_key)
          or has_steps(class, other, a.steps)
          or has_steps(class, other, b.steps))
    } by {
      shares_by_steps(class, other, pair)
    }

    if @words.has(a.word_key) or @words.has(b.word_key) { continue }
    if @signs.has(a.steps) or @signs.has(b.steps) { continue }

    @pairs.push(pair)
    @words.add(a.word_key)
    @words.add(b.word_key)
    @signs.add(a.steps)
    @signs.add(b.steps)
    return
  }
}

// The size of the part that this feature's pairs go in. Without `each`, that's the whole lesson.
spec fn part_size(focus: Focus, pairs: [Pair], feature: Feature) -> Int {
  if focus == :each { count_of(pairs, feature) } else { pairs.size }
}

spec fn count_of(pairs: [Pair], feature: Feature) -> Int {
  pairs.count(pair => pair.feature == feature)
}

spec fn are_unrepeated(class: [Entry], pairs: [Pair]) -> Bool {
  every later in 0..pairs.size {
    every earlier in 0..later { not share_word_or_sign(class, pairs[earlier], pairs[later]) }
  }
}

spec fn share_word_or_sign(class: [Entry], a: Pair, b: Pair) -> Bool {
  a.first < a.second < class.size
    and b.first < b.second < class.size
    and (repeats(class, a, class[b.first]) or repeats(class, a, class[b.second]))
}

spec fn repeats(class: [Entry], pair: Pair, entry: Entry) -> Bool {
  require pair.first < pair.second < class.size

  has_word(class, pair, entry.word_key)
    or is_same_sign(class[pair.first], entry)
    or is_same_sign(class[pair.second], entry)
}

spec fn has_steps(class: [Entry], pair: Pair, steps: [Step]) -> Bool {
  pair.first < pair.second < class.size
    and (class[pair.first].steps == steps or class[pair.second].steps == steps)
}

proof fn shares_by_steps(class: [Entry], a: Pair, b: Pair) {
  require every entry in class { entry.dominant == :right }
  require a.first < a.second < class.size, b.first < b.second < class.size
  claim share_word_or_sign(class, a, b)
    == (has_word(class, a, class[b.first].word_key)
      or has_word(class, a, class[b.second].word_key)
      or has_steps(class, a, class[b.first].steps)
      or has_steps(class, a, class[b.second].steps))
}
