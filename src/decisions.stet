// Takes the majorities in order, and accepts each one unless it would close a circle.
import ./precedence { Precedence }
import ./tally { Majority }

pub type Verdict =
  | accepted
  | outweighed  // skipped, because of stronger majorities alone
  | lost_tie    // skipped, only because the tie rule took an equal majority first

pub data Decision { majority: Majority, verdict: Verdict }

pub fn Decision.is_accepted(self) -> Bool { @verdict is :accepted }

// Says that a chain of accepted majorities runs from one candidate down to another. Either there
// was one before the last decision, or there's one that passes through that.
pub spec fn leads(decisions: [Decision], from: Size, to: Size) -> Bool {
  last = decisions.last() else return from == to
  earlier = decisions[..decisions.size - 1]
  leads(earlier, from, to)
    or last.is_accepted()
      and leads(earlier, from, last.majority.winner)
      and leads(earlier, last.majority.loser, to)
}

// Says that each majority is skipped if those accepted before it lead from its loser to its winner,
// and is accepted if they don't.
pub spec fn skips_only_circles(decisions: [Decision]) -> Bool {
  every i, decision in decisions {
    decision.is_accepted()
      != leads(decisions[..i], decision.majority.loser, decision.majority.winner)
  }
}

pub spec fn is_strongest_first(decisions: [Decision]) -> Bool {
  every i in 0..decisions.size, j in 0..i {
    decisions[j].majority.margin() >= decisions[i].majority.margin()
  }
}

// Returns the decisions on the majorities whose margins are wider than this.
pub spec fn stronger_than(decisions: [Decision], margin: Int) -> [Decision] {
  decisions.filter(decision => decision.majority.margin() > margin)
}

// Says that strictly stronger majorities are enough to lead from this one's loser to its winner.
pub spec fn is_outweighed(decisions: [Decision], decision: Decision) -> Bool {
  majority = decision.majority
  leads(stronger_than(decisions, majority.margin()), majority.loser, majority.winner)
}

// Says that a majority is called outweighed exactly if it is, so that any other that's skipped is
// put down to the tie rule.
pub spec fn blames_rightly(decisions: [Decision]) -> Bool {
  every decision in decisions {
    (decision.verdict is :outweighed) == is_outweighed(decisions, decision)
  }
}

pub spec fn follows_from(order: Precedence, decisions: [Decision]) -> Bool {
  every a in 0..order.size, b in 0..order.size {
    order.is_at_or_above(a, b) == leads(decisions, a, b)
  }
}

pub fn decide(majorities: [Majority], candidate_count: Size) -> (List<Decision>, Precedence) {
  proved require every majority in majorities {
    majority.winner < candidate_count
      and majority.loser < candidate_count
      and majority.winner != majority.loser
  }

  proved require every i in 0..majorities.size, j in 0..i {
    majorities[j].margin() >= majorities[i].margin()
  }

  claim result.0.map(decision => decision.majority) == majorities
  claim skips_only_circles(result.0)
  claim blames_rightly(result.0)
  claim result.1.size == candidate_count and result.1.is_consistent()
  claim follows_from(result.1, result.0)

  var decisions = List<Decision>(), order = Precedence.new(candidate_count)
  var from_stronger = order
  for i, majority in majorities {
    invariant decisions.size == i and every j in 0..i { decisions[j].majority == majorities[j] }
    invariant follows_from(order, decisions)

    // `from_stronger` is the order as it stood before the first majority of the latest margin.
    invariant from_stronger.size == candidate_count
    invariant follows_from(
      from_stronger,
      if i == 0 { decisions } else { stronger_than(decisions, majorities[i - 1].margin()) },
    )
    invariant every a in 0..candidate_count, b in 0..candidate_count {
      if from_stronger.is_above(a, b) { order.is_above(a, b) }
    }

    invariant blames_rightly(decisions)

    if i > 0 and majorities[i - 1].margin() != majority.margin() {
      prove stronger_than(decisions, majority.margin()) == decisions
      from_stronger = order
    }

    prove follows_from(from_stronger, stronger_than(decisions, majority.margin()))
    verdict: Verdict = if not order.is_above(majority.loser, majority.winner) {
      order.add(majority.winner, majority.loser)
      :accepted
    } else if from_stronger.is_above(majority.loser, majority.winner) {
      :outweighed
    } else {
      :lost_tie
    }

    spec before = decisions
    decisions.push(Decision { majority, verdict })
    prove every j in 0..=i {
      stronger_than(decisions, majorities[j].margin())
        == stronger_than(before, majorities[j].margin())
    }
  }

  (decisions, order)
}
