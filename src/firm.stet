// Finds who is above whom whatever the tie-break order. This looks at the majorities alone, and
// never at their verdicts.
import ./decisions { Decision }
import ./precedence { Precedence }

// A majority is firm if no chain of majorities, each at least as strong, leads from its loser back
// to its winner. One candidate is surely above another if a chain of firm ones leads down to them.
pub fn surely_above(decisions: [Decision], candidate_count: Size) -> Precedence {
  var by_firm = Precedence.new(candidate_count)

  // This follows the first `joined` majorities, circles and all.
  var by_any = Precedence.new(candidate_count), joined: Size = 0
  for decision in decisions {
    majority = decision.majority
    while joined < decisions.size and decisions[joined].majority.margin() >= majority.margin() {
      by_any.add(decisions[joined].majority.winner, decisions[joined].majority.loser)
      joined += 1
    }

    if not by_any.is_at_or_above(majority.loser, majority.winner) {
      by_firm.add(majority.winner, majority.loser)
    }
  }

  by_firm
}
