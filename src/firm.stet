// Finds who is above whom whatever the tie-break order. This looks at the majorities alone, and
// never at their verdicts.
import ./decisions { Decision, is_strongest_first }
import ./precedence { Precedence }

// Says that a chain of these majorities, accepted or not, runs from one candidate to another.
// Either there was one before the last majority, or there's one that passes through that.
pub spec fn reaches(decisions: [Decision], from: Size, to: Size) -> Bool {
  last = decisions.last() else return from == to
  earlier = decisions[..decisions.size - 1]
  reaches(earlier, from, to)
    or reaches(earlier, from, last.majority.winner) and reaches(earlier, last.majority.loser, to)
}

pub spec fn at_least(decisions: [Decision], margin: Int) -> [Decision] {
  decisions.filter(decision => decision.majority.margin() >= margin)
}

// Says that no chain of majorities, each at least as strong, leads from the loser back to the
// winner.
pub spec fn is_firm(decisions: [Decision], decision: Decision) -> Bool {
  majority = decision.majority
  not reaches(at_least(decisions, majority.margin()), majority.loser, majority.winner)
}

// Returns those of `taken` that are firm among all of the decisions.
pub spec fn firm_among(taken: [Decision], decisions: [Decision]) -> [Decision] {
  taken.filter(decision => is_firm(decisions, decision))
}

pub spec fn is_surely_above(decisions: [Decision], a: Size, b: Size) -> Bool {
  a != b and reaches(firm_among(decisions, decisions), a, b)
}

spec fn follows_chains(order: Precedence, decisions: [Decision]) -> Bool {
  every a in 0..order.size, b in 0..order.size {
    order.is_at_or_above(a, b) == reaches(decisions, a, b)
  }
}

pub fn surely_above(decisions: [Decision], candidate_count: Size) -> Precedence {
  require every decision in decisions {
    decision.majority.winner < candidate_count and decision.majority.loser < candidate_count
  }

  claim result.size == candidate_count
  claim if is_strongest_first(decisions) {
    every a in 0..candidate_count, b in 0..candidate_count {
      a == b or result.is_above(a, b) == is_surely_above(decisions, a, b)
    }
  }

  var by_firm = Precedence.new(candidate_count)

  // This follows the first `joined` majorities, circles and all.
  var by_any = Precedence.new(candidate_count), joined: Size = 0
  for at, decision in decisions {
    invariant by_firm.size == candidate_count and by_firm.is_transitive()
    invariant by_any.size == candidate_count and by_any.is_transitive()
    invariant joined <= decisions.size and follows_chains(by_any, decisions[..joined])
    invariant if is_strongest_first(decisions) {
      follows_chains(by_firm, firm_among(decisions[..at], decisions))
    }

    invariant if is_strongest_first(decisions) and at < decisions.size {
      every i in 0..joined {
        decisions[i].majority.margin() >= decisions[at].majority.margin()
      }
    }

    majority = decision.majority
    while joined < decisions.size and decisions[joined].majority.margin() >= majority.margin() {
      invariant by_any.size == candidate_count and by_any.is_transitive()
      invariant joined <= decisions.size and follows_chains(by_any, decisions[..joined])
      invariant if is_strongest_first(decisions) {
        every i in 0..joined { decisions[i].majority.margin() >= majority.margin() }
      }

      by_any.add(decisions[joined].majority.winner, decisions[joined].majority.loser)
      joined += 1
    }

    prove if is_strongest_first(decisions) {
      at_least(decisions, majority.margin()) == decisions[..joined]
    } by {
      prove at_least(decisions[joined..], majority.margin()).size == 0
      prove at_least(decisions[..joined], majority.margin()) == decisions[..joined]
    }

    if not by_any.is_at_or_above(majority.loser, majority.winner) {
      by_firm.add(majority.winner, majority.loser)
    }
  }

  by_firm
}
