// Lemmas for the claim about offers in other_orders.stet.
part of other_orders

proof fn chains_join(taken: [Decision], a: Size, b: Size, c: Size) {
  claim reaches(taken, a, a)
  claim if reaches(taken, a, b) and reaches(taken, b, c) { reaches(taken, a, c) }

  last = taken.last() else return
  (earlier, winner, loser) = (taken[..taken.size - 1], last.majority.winner, last.majority.loser)
  chains_join(earlier, a, b, c)
  chains_join(earlier, a, b, winner)
  chains_join(earlier, loser, b, c)
}

proof fn majority_is_a_chain(taken: [Decision], decision: Decision) {
  claim if taken.has(decision) {
    reaches(taken, decision.majority.winner, decision.majority.loser)
  }

  last = taken.last() else return
  earlier = taken[..taken.size - 1]
  majority_is_a_chain(earlier, decision)
  chains_join(earlier, last.majority.winner, 0, 0)
  chains_join(earlier, last.majority.loser, 0, 0)
}

// If each of their majorities is a chain of ours, so is each of their chains.
proof fn chain_carries_over(
  ours: [Decision],
  theirs: [Decision],
  from: Size,
  to: Size,
  ours_for: fn(Size) -> Size,
) {
  require every decision in theirs {
    reaches(ours, ours_for(decision.majority.winner), ours_for(decision.majority.loser))
  }

  claim if leads(theirs, from, to) { reaches(ours, ours_for(from), ours_for(to)) }

  last = theirs.last() else {
    chains_join(ours, ours_for(from), 0, 0)
    return
  }

  (earlier, winner, loser) = (theirs[..theirs.size - 1], last.majority.winner, last.majority.loser)
  chain_carries_over(ours, earlier, from, to, ours_for)
  chain_carries_over(ours, earlier, from, winner, ours_for)
  chain_carries_over(ours, earlier, loser, to, ours_for)
  chains_join(ours, ours_for(from), ours_for(winner), ours_for(loser))
  chains_join(ours, ours_for(from), ours_for(loser), ours_for(to))
}

// They only skip a majority for a chain that's at least as strong, and a firm one has none.
proof fn firm_is_accepted(
  ours: [Decision],
  theirs: [Decision],
  at: Size,
  ours_for: fn(Size) -> Size,
) {
  require at < theirs.size and skips_only_circles(theirs) and is_strongest_first(theirs)
  require every decision in theirs {
    any twin in ours {
      twin.majority.winner == ours_for(decision.majority.winner)
        and twin.majority.loser == ours_for(decision.majority.loser)
        and twin.majority.margin() == decision.majority.margin()
    }
  }

  spec majority = theirs[at].majority
  spec as_strong = at_least(ours, majority.margin())
  claim theirs[at].is_accepted()
    or reaches(as_strong, ours_for(majority.loser), ours_for(majority.winner))

  prove every twin in as_strong {
    reaches(as_strong, twin.majority.winner, twin.majority.loser)
  } by {
    majority_is_a_chain(as_strong, twin)
  }

  chain_carries_over(as_strong, theirs[..at], majority.loser, majority.winner, ours_for)
}

// Like `chain_goes_down`, but whatever the verdicts were.
proof fn any_chain_goes_down(taken: [Decision], from: Size, to: Size, depth: fn(Size) -> Int) {
  require every decision in taken {
    depth(decision.majority.winner) < depth(decision.majority.loser)
  }

  claim if from != to and reaches(taken, from, to) { depth(from) < depth(to) }

  last = taken.last() else return
  earlier = taken[..taken.size - 1]
  any_chain_goes_down(earlier, from, to, depth)
  any_chain_goes_down(earlier, from, last.majority.winner, depth)
  any_chain_goes_down(earlier, last.majority.loser, to, depth)
}

proof fn surely_above_is_above_for_us(ours: Ranking, count: Size) {
  require follows_verdicts(ours, count)
  require skips_only_circles(ours.decisions) and is_strongest_first(ours.decisions)

  claim every a: Size, b: Size {
    if is_surely_above(ours.decisions, a, b) { position(ours, a) < position(ours, b) }
  } by {
    prove every at, decision in ours.decisions {
      decision.is_accepted() or not is_firm(ours.decisions, decision)
    } by {
      firm_is_accepted(ours.decisions, ours.decisions, at, candidate => candidate)
    }

    any_chain_goes_down(
      firm_among(ours.decisions, ours.decisions),
      a,
      b,
      candidate => position(ours, candidate),
    )
  }
}

spec fn old_number(redraw: Redraw, number: Size) -> Size {
  redraw.old_number.get(number) else number
}

proof fn surely_above_is_above_for_them(
  ours: Ranking,
  theirs: Ranking,
  count: Size,
  redraw: Redraw,
  a: Size,
  b: Size,
) {
  require are_alike(ours, theirs, count, redraw)
  require skips_only_circles(theirs.decisions) and is_strongest_first(theirs.decisions)

  claim if is_surely_above(ours.decisions, a, b) {
    position_as(theirs, redraw.new_number, a) < position_as(theirs, redraw.new_number, b)
  }

  prove every at, twin in theirs.decisions {
    twin.is_accepted()
      or reaches(
        at_least(ours.decisions, twin.majority.margin()),
        old_number(redraw, twin.majority.loser),
        old_number(redraw, twin.majority.winner),
      )
  } by {
    firm_is_accepted(ours.decisions, theirs.decisions, at, number => old_number(redraw, number))
  }

  // So their ranking follows each of our firm majorities, and thus each chain of them.
  prove every decision in ours.decisions {
    if is_firm(ours.decisions, decision) {
      position_as(theirs, redraw.new_number, decision.majority.winner)
        < position_as(theirs, redraw.new_number, decision.majority.loser)
    }
  }

  any_chain_goes_down(
    firm_among(ours.decisions, ours.decisions),
    a,
    b,
    candidate => position_as(theirs, redraw.new_number, candidate),
  )
}

// Says that the line has each contender once, and nobody behind someone whom they're surely above.
spec fn is_possible_line(decisions: [Decision], everyone: [Size], line: [Size]) -> Bool {
  line.all_distinct(candidate => candidate)
    and (every candidate: Size { line.has(candidate) == everyone.has(candidate) })
    and every i in 0..line.size, j in 0..i { not is_surely_above(decisions, line[i], line[j]) }
}

// In any such line, the counts alone say whether someone who isn't in doubt gets an offer.
proof fn counts_decide(
  decisions: [Decision],
  everyone: [Size],
  line: [Size],
  offers: Int,
  at: Size,
) {
  require everyone.all_distinct(candidate => candidate)
    and is_possible_line(decisions, everyone, line)
  require at < line.size

  spec candidate = line[at]
  claim is_in_doubt(decisions, everyone, offers, candidate)
    or (at < offers)
      == (everyone.count(other => is_surely_above(decisions, other, candidate)) < offers)

  surely_ahead = everyone.filter(other => is_surely_above(decisions, other, candidate))
  maybe_ahead = everyone.filter(
    other => other != candidate and not is_surely_above(decisions, candidate, other)
  )
  pigeonhole(surely_ahead, other => other, line[..at])
  pigeonhole(line[..at], other => other, maybe_ahead)
}

proof fn contenders_keep_their_order(jury: Jury, ranking: Ranking) {
  require has_no_repeats(ranking.places)

  spec line = contenders_in(jury, ranking.places)
  claim every i in 0..line.size, j in 0..i {
    position(ranking, line[j]) < position(ranking, line[i])
  }

  prove every at, candidate in placed(ranking) { position(ranking, candidate) == at }
}

proof fn offers_agree(jury: Jury, redrawn: Jury, ours: Ranking, theirs: Ranking, redraw: Redraw) {
  spec count = jury.candidates.size

  require are_alike(ours, theirs, count, redraw)
  require skips_only_circles(ours.decisions) and is_strongest_first(ours.decisions)
  require skips_only_circles(theirs.decisions) and is_strongest_first(theirs.decisions)
  require has_no_repeats(ours.places) and has_no_repeats(theirs.places)
  require every place in ours.places {
    place.candidate < count and has_place(theirs.places, redraw.new_number[place.candidate])
  }

  require every place in theirs.places {
    place.candidate < count and has_place(ours.places, redraw.old_number[place.candidate])
  }

  require every candidate in 0..count {
    has_withdrawn(redrawn, redraw.new_number[candidate]) == has_withdrawn(jury, candidate)
  }

  spec our_line = contenders_in(jury, ours.places)
  spec their_line = contenders_in(redrawn, theirs.places)
  claim every candidate in 0..count {
    their_line.has(redraw.new_number[candidate]) == our_line.has(candidate)
  }

  claim every i, candidate in our_line, j, number in their_line {
    if candidate == old_number(redraw, number) {
      is_in_doubt(ours.decisions, our_line, jury.offers, candidate)
        or (i < jury.offers) == (j < jury.offers)
    }
  }

  // Both rankings put the same contenders in a line that follows the firm majorities.
  offers.contenders_are_in_order(jury, ours.places)
  offers.contenders_are_in_order(redrawn, theirs.places)
  contenders_keep_their_order(jury, ours)
  contenders_keep_their_order(redrawn, theirs)
  surely_above_is_above_for_us(ours, count)
  prove is_possible_line(ours.decisions, our_line, our_line)

  renumbered = their_line.map(number => old_number(redraw, number))
  prove every candidate in 0..count {
    their_line.has(redraw.new_number[candidate]) == our_line.has(candidate)
  }

  prove every i in 0..renumbered.size, j in 0..i {
    not is_surely_above(ours.decisions, renumbered[i], renumbered[j])
  } by {
    surely_above_is_above_for_them(ours, theirs, count, redraw, renumbered[i], renumbered[j])
  }

  prove is_possible_line(ours.decisions, our_line, renumbered)
  prove every i, candidate in our_line, j, number in their_line {
    if candidate == old_number(redraw, number) {
      is_in_doubt(ours.decisions, our_line, jury.offers, candidate)
        or (i < jury.offers) == (j < jury.offers)
    }
  } by {
    counts_decide(ours.decisions, our_line, our_line, jury.offers, i)
    counts_decide(ours.decisions, our_line, renumbered, jury.offers, j)
  }
}

proof fn same_ranking_gives_same_line(
  jury: Jury,
  redrawn: Jury,
  ours: Ranking,
  theirs: Ranking,
  redraw: Redraw,
) {
  spec count = jury.candidates.size

  require is_order_of(redraw, count)
    and has_no_repeats(ours.places)
    and has_no_repeats(theirs.places)
  require every place in theirs.places { place.candidate < count }
  require placed(theirs).map(number => redraw.old_number[number]) == placed(ours)
  require every candidate in 0..count {
    has_withdrawn(redrawn, redraw.new_number[candidate]) == has_withdrawn(jury, candidate)
  }

  claim every i, candidate in contenders_in(jury, ours.places), j, number in contenders_in(
    redrawn, theirs.places,
  ) {
    if candidate == old_number(redraw, number) { i == j }
  }

  offers.contenders_are_in_order(jury, ours.places)

  prove placed(theirs).map(number => old_number(redraw, number)) == placed(ours)
  renumbering_keeps_line(jury, redrawn, placed(theirs), redraw)
}

proof fn renumbering_keeps_line(jury: Jury, redrawn: Jury, numbers: [Size], redraw: Redraw) {
  require every number in numbers {
    has_withdrawn(redrawn, number) == has_withdrawn(jury, old_number(redraw, number))
  }

  claim numbers
      .filter(number => not has_withdrawn(redrawn, number))
      .map(number => old_number(redraw, number))
    == numbers
      .map(number => old_number(redraw, number))
      .filter(candidate => not has_withdrawn(jury, candidate))
}

proof fn same_side_of_the_cut(
  our_line: [Size],
  their_line: [Size],
  offers: Size,
  candidate: Size,
  number: Size,
) {
  require our_line.has(candidate) == their_line.has(number)
  require every i, ours in our_line, j, theirs in their_line {
    if ours == candidate and theirs == number { (i < offers) == (j < offers) }
  }

  claim our_line.first_items(offers).has(candidate) == their_line.first_items(offers).has(number)
}
