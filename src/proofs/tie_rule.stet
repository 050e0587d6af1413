// Lemmas for the claims in tie_rule.stet.
part of tie_rule

// Once the decisions are sorted, a run of equal margins has all that there are of that margin.
proof fn runs_are_margins(decisions: [Decision]) {
  decreases decisions.size

  spec runs = decisions.chunks_by(decision => decision.majority.margin())
  claim if is_strongest_first(decisions) {
    every run in runs { run == with_margin(decisions, run[0].majority.margin()) }
  }

  claim if is_strongest_first(decisions) {
    every decision in decisions {
      any run in runs { run.has(decision) }
    }
  }

  claim if is_strongest_first(decisions) {
    every i in 0..runs.size, j in 0..i {
      runs[j][0].majority.margin() > runs[i][0].majority.margin()
    }
  }

  if decisions.size == 0 or not is_strongest_first(decisions) { return }
  (first, rest) = (decisions[..runs[0].size], decisions[runs[0].size..])
  margin = decisions[0].majority.margin()
  prove runs == [first] + rest.chunks_by(decision => decision.majority.margin())
  prove every decision in first { decision.majority.margin() == margin }
  prove every decision in rest { decision.majority.margin() < margin }
  runs_are_margins(rest)
  prove decisions == first + rest
  prove with_margin(decisions, margin) == first
  prove every other: Int {
    if other != margin { with_margin(decisions, other) == with_margin(rest, other) }
  }
}

// The first majority of its margin only has stronger ones before it, so it can't lose a tie.
proof fn tie_is_lost_to_an_equal(decisions: [Decision], at: Size) {
  require is_strongest_first(decisions)
    and skips_only_circles(decisions)
    and blames_rightly(decisions)
  require at < decisions.size

  spec margin = decisions[at].majority.margin()
  claim if decisions[at].verdict is :lost_tie { with_margin(decisions, margin).size > 1 }

  if at == 0 or decisions[at - 1].majority.margin() > margin {
    prove stronger_than(decisions[at..], margin).size == 0
    prove stronger_than(decisions, margin) == decisions[..at]
  }
}
