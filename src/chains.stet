// Proofs about chains of accepted majorities.
import ./decisions { Decision, leads, skips_only_circles }

// Says that the candidates are joined, from first to last, by accepted majorities.
pub spec fn is_chain(decisions: [Decision], chain: [Size], from: Size, to: Size) -> Bool {
  chain.size > 0
    and chain[0] == from
    and chain[chain.size - 1] == to
    and every i in 1..chain.size { is_link(decisions, chain[i - 1], chain[i]) }
}

pub spec fn is_link(decisions: [Decision], winner: Size, loser: Size) -> Bool {
  any decision in decisions {
    decision.is_accepted()
      and decision.majority.winner == winner
      and decision.majority.loser == loser
  }
}

// `leads` is written the way that the code works. This shows that it means what it says, by naming
// the chain.
pub spec fn chain_between(decisions: [Decision], from: Size, to: Size) -> [Size] {
  claim if leads(decisions, from, to) { is_chain(decisions, result, from, to) }

  last = decisions.last() else return [from]
  earlier = decisions[..decisions.size - 1]
  if leads(earlier, from, to) { return chain_between(earlier, from, to) }
  chain_between(earlier, from, last.majority.winner)
    + chain_between(earlier, last.majority.loser, to)
}

// In the end, a chain runs along each accepted majority and against each skipped one.
pub proof fn verdict_stands(decisions: [Decision], at: Size) {
  require at < decisions.size and skips_only_circles(decisions)

  spec majority = decisions[at].majority
  claim if decisions[at].is_accepted() {
    leads(decisions, majority.winner, majority.loser)
  } else {
    leads(decisions, majority.loser, majority.winner)
  }

  leads_to_self(decisions[..at], majority.winner)
}

pub proof fn chain_ends_in_a_defeat(decisions: [Decision], from: Size, to: Size) {
  claim if from != to and leads(decisions, from, to) {
    any decision in decisions { decision.majority.loser == to }
  }
}

proof fn leads_to_self(decisions: [Decision], candidate: Size) {
  claim leads(decisions, candidate, candidate)
}
