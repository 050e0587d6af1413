// Finds every use of the tie rule in a ranking.
part proofs/tie_rule

import ./decisions {
  Decision, blames_rightly, is_outweighed, is_strongest_first, leads, skips_only_circles,
  stronger_than,
}
import ./lane { Lane }
import ./ranking { Ranking, rank }

pub type Use =
  // all those of one margin, in the order that the rule gave them
  | equal_majorities(List<Decision>)
  | open_place(Size)  // a position in the ranking's places

// Returns the uses in the order that they happened, whether or not they changed anything.
pub fn uses_in(ranking: Ranking) -> List<Use> {
  claim if is_strongest_first(ranking.decisions) { lists_uses(ranking, result) }

  runs = ranking.decisions.chunks_by(decision => decision.majority.margin())
  proof runs_are_margins(ranking.decisions)

  var found = List<Use>()
  for at, equals in runs {
    invariant every use in found {
      any run in runs[..at] {
        run.size > 1 and use is :equal_majorities(listed) and listed == run
      }
    }

    invariant every run in runs[..at] {
      if run.size > 1 {
        any use in found { use is :equal_majorities(listed) and listed == run }
      }
    }

    invariant if is_strongest_first(ranking.decisions) {
      every i in 0..found.size, j in 0..i { comes_before(found[j], found[i]) }
    }

    if equals.size > 1 { found.push(:equal_majorities(copy equals)) }
  }

  spec groups = found
  for at, place in ranking.places {
    invariant groups.is_prefix_of(found)
    invariant every i in groups.size..found.size {
      found[i] is :open_place(earlier)
        and earlier < at
        and ranking.places[earlier].passed_over.size > 0
    }

    invariant every earlier in 0..at {
      if ranking.places[earlier].passed_over.size > 0 { found.has(:open_place(earlier)) }
    }

    invariant if is_strongest_first(ranking.decisions) {
      every i in 0..found.size, j in 0..i { comes_before(found[j], found[i]) }
    }

    if place.is_by_tie_rule() { found.push(:open_place(at)) }
  }

  found
}

// The count of any lanes takes the strongest first, so `uses_in` misses nothing in it.
pub proof fn every_use_is_found(lanes: [Lane], candidate_count: Size) {
  claim if rank(lanes, candidate_count) returns ranking {
    if uses_in(ranking) returns all_uses { lists_uses(ranking, all_uses) }
  }
}

// Says that the list has every use once, nothing else, and in the order that they happened.
pub spec fn lists_uses(ranking: Ranking, list: [Use]) -> Bool {
  (every use in list { is_use(ranking, use) })
    and (every decision in ranking.decisions {
      if with_margin(ranking.decisions, decision.majority.margin()).size > 1 {
        any use in list { use is :equal_majorities(equals) and equals.has(decision) }
      }
    })
    and (every at, place in ranking.places {
      if place.passed_over.size > 0 { list.has(:open_place(at)) }
    })
    and every i in 0..list.size, j in 0..i { comes_before(list[j], list[i]) }
}

spec fn is_use(ranking: Ranking, use: Use) -> Bool {
  match use {
    :equal_majorities(equals) =>
      equals.size > 1 and equals == with_margin(ranking.decisions, equals[0].majority.margin())
    :open_place(at) => at < ranking.places.size and ranking.places[at].passed_over.size > 0
  }
}

spec fn comes_before(a: Use, b: Use) -> Bool {
  match (a, b) {
    (:equal_majorities(first), :equal_majorities(second)) => first.size > 0
      and second.size > 0
      and first[0].majority.margin() > second[0].majority.margin()
    (:equal_majorities(_), :open_place(_)) => true
    (:open_place(_), :equal_majorities(_)) => false
    (:open_place(first), :open_place(second)) => first < second
  }
}

spec fn with_margin(decisions: [Decision], margin: Int) -> [Decision] {
  decisions.filter(decision => decision.majority.margin() == margin)
}

// Returns whether the rule decided something here that another rule could have decided otherwise.
pub fn Use.is_decisive(self) -> Bool {
  claim if self is :open_place(_) { result }
  claim if self is :equal_majorities(equals) {
    result == any decision in equals { decision.verdict is :lost_tie }
  }

  match self {
    :equal_majorities(equals) => equals.any(decision => decision.verdict is :lost_tie)
    :open_place(_) => true
  }
}

// The harm that reporting is there to prevent: someone loses out, the judges' votes don't account
// for it, and nobody is told.
pub proof fn nobody_loses_out_in_silence(lanes: [Lane], candidate_count: Size) {
  claim if rank(lanes, candidate_count) returns ranking {
    if uses_in(ranking) returns all_uses {
      skips_are_accounted_for(ranking, all_uses) and places_are_accounted_for(ranking, all_uses)
    }
  }

  if rank(lanes, candidate_count) returns ranking {
    prove is_strongest_first(ranking.decisions)
    prove every at, decision in ranking.decisions {
      if decision.verdict is :lost_tie {
        with_margin(ranking.decisions, decision.majority.margin()).size > 1
      }
    } by {
      tie_is_lost_to_an_equal(ranking.decisions, at)
    }
  }
}

// Says that strictly stronger majorities overrule each one that's skipped, or else that it's part
// of a use that's called decisive.
spec fn skips_are_accounted_for(ranking: Ranking, list: [Use]) -> Bool {
  every decision in ranking.decisions {
    decision.is_accepted() or is_outweighed(ranking.decisions, decision) or any use in list {
      use is :equal_majorities(equals) and equals.has(decision) and use.is_decisive()
    }
  }
}

// Says that accepted majorities put each candidate above the next, or else that their place is
// listed as open.
spec fn places_are_accounted_for(ranking: Ranking, list: [Use]) -> Bool {
  every at in 0..ranking.places.size - 1 {
    leads(ranking.decisions, ranking.places[at].candidate, ranking.places[at + 1].candidate)
      or list.has(:open_place(at))
  }
}

// Returns the candidates whom the rule put ahead of someone, either by giving them an open place or
// by skipping a majority against them.
pub fn helped(ranking: Ranking) -> Set<Size> {
  claim every candidate: Size { result.has(candidate) == is_helped(ranking, candidate) }

  var candidates = Set<Size>()
  for decision in ranking.decisions {
    if decision.verdict is :lost_tie { candidates.add(decision.majority.loser) }
  }

  for place in ranking.places {
    if place.is_by_tie_rule() { candidates.add(place.candidate) }
  }

  candidates
}

spec fn is_helped(ranking: Ranking, candidate: Size) -> Bool {
  is_saved = any decision in ranking.decisions {
    decision.verdict is :lost_tie and decision.majority.loser == candidate
  }

  is_saved
    or any place in ranking.places { place.passed_over.size > 0 and place.candidate == candidate }
}
