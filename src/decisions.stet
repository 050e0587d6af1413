// Takes the majorities in order, and accepts each one unless it would close a circle.
import ./precedence { Precedence }
import ./tally { Majority }

pub type Verdict =
  | accepted
  | outweighed  // skipped, because of stronger majorities alone
  | lost_tie    // skipped, only because the tie rule took an equal majority first

pub data Decision { majority: Majority, verdict: Verdict }

pub fn Decision.is_accepted(self) -> Bool { @verdict is :accepted }

// Says that a chain of accepted majorities runs from one candidate down to another. Either there
// was one before the last decision, or there's one that passes through that.
pub spec fn leads(decisions: [Decision], from: Size, to: Size) -> Bool {
  last = decisions.last() else return from == to
  earlier = decisions[..decisions.size - 1]
  leads(earlier, from, to)
    or last.is_accepted()
      and leads(earlier, from, last.majority.winner)
      and leads(earlier, last.majority.loser, to)
}

// Says that each majority is skipped if those accepted before it lead from its loser to its winner,
// and is accepted if they don't.
pub spec fn skips_only_circles(decisions: [Decision]) -> Bool {
  every i, decision in decisions {
    decision.is_accepted()
      != leads(decisions[..i], decision.majority.loser, decision.majority.winner)
  }
}

pub spec fn follows_from(order: Precedence, decisions: [Decision]) -> Bool {
  every a in 0..order.size, b in 0..order.size {
    order.is_at_or_above(a, b) == leads(decisions, a, b)
  }
}

pub fn decide(majorities: [Majority], candidate_count: Size) -> (List<Decision>, Precedence) {
  proved require every majority in majorities {
    majority.winner < candidate_count
      and majority.loser < candidate_count
      and majority.winner != majority.loser
  }

  claim result.0.map(decision => decision.majority) == majorities
  claim skips_only_circles(result.0)
  claim result.1.size == candidate_count and result.1.is_consistent()
  claim follows_from(result.1, result.0)

  var decisions = List<Decision>(), order = Precedence.new(candidate_count)
  var from_stronger = order
  for i, majority in majorities {
    invariant decisions.size == i and every j in 0..i { decisions[j].majority == majorities[j] }
    invariant follows_from(order, decisions)

    if i > 0 and majorities[i - 1].margin() != majority.margin() { from_stronger = order }
    verdict: Verdict = if not order.is_above(majority.loser, majority.winner) {
      order.add(majority.winner, majority.loser)
      :accepted
    } else if from_stronger.is_above(majority.loser, majority.winner) {
      :outweighed
    } else {
      :lost_tie
    }

    decisions.push(Decision { majority, verdict })
  }

  (decisions, order)
}
