// Picks a lesson of contrasting pairs from a class's signs.
//
// requests.stet says what was asked for, classes.stet finds the class's signs, candidates.stet
// lists and ranks each part's pairs, rounds.stet shares those out, and handout.stet prints the
// lesson.
import ./candidates { Pair, is_candidate }
import ./compare { Feature }
import ./entries { Entry }
import ./requests { Focus, Request }
import ./rounds { Part, after_rounds, are_unrepeated, is_used_up, pairs_of, turn_order }

// Takes the easiest pairs first, and each word and sign only once in the whole lesson.
pub fn pick(class: [Entry], request: Request) -> List<Part> {
  proved require every entry in class { entry.dominant == :right }
  claim has_parts_for(request.focus, result)
  claim every part in result { has_its_candidates(class, request.words, part) }
  claim every part in result {
    every pair in part.pairs { is_candidate(class, part.focus, request.words, pair) }
  }

  claim are_unrepeated(class, pairs_of(result))

  // A part is never too long, and is short only if no candidate could be added.
  claim every part in result { part.pairs.size <= max(request.count, 0) }
  claim every part in result {
    part.pairs.size >= request.count
      or every pair in part.candidates { is_used_up(class, pairs_of(result), pair) }
  }

  // The pairs are just those that the rounds give.
  spec start = empty_parts(class, request.focus, request.words)
  claim pairs_of(result) == after_rounds(class, start, turn_order(start), request.count)

  var parts = empty_parts(class, request.focus, request.words)
  rounds.take_pairs(class, edit parts, request.count)
  parts
}

fn empty_parts(class: [Entry], focus: Focus, words: [Text]) -> List<Part> {
  claim has_parts_for(focus, result)
  claim every part in result {
    has_its_candidates(class, words, part) and part.pairs.is_empty()
  }

  focus.parts().map(own => Part { focus: own, candidates: candidates.find(class, own, words) })
}

// So no part's second pair can cost another part its first.
pub proof fn raising_the_count_keeps_every_pair(class: [Entry], request: Request, count: Int) {
  require every entry in class { entry.dominant == :right }
  require count >= request.count

  spec longer = pick(class, Request { ..request, count })
  claim every at, part in pick(class, request) {
    every pair in part.pairs { longer[at].pairs.has(pair) }
  }

  start = empty_parts(class, request.focus, request.words)
  rounds.later_rounds_only_add(class, start, turn_order(start), request.count, count)
}

// With `each`, there's a part for each feature, in order. Otherwise the lesson is one part.
spec fn has_parts_for(focus: Focus, parts: [Part]) -> Bool {
  if focus != :each { return parts is [whole] and whole.focus == focus }
  parts.size == Feature.all.size
    and every feature: Feature { parts[Int(feature)].focus == :only(feature) }
}

spec fn has_its_candidates(class: [Entry], words: [Text], part: Part) -> Bool {
  every pair: Pair {
    part.candidates.has(pair) == is_candidate(class, part.focus, words, pair)
  }
}
