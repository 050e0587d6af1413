// Lemmas for the claim in other_orders.stet. `ours` is the count under the real tie-break order,
// and `theirs` is the count under another.
part of other_orders

spec fn position(ranking: Ranking, candidate: Size) -> Int {
  placed(ranking).find(candidate) else -1
}

// Returns where the candidate would be, if they had the number that `numbers` gives them.
spec fn position_as(ranking: Ranking, numbers: [Size], candidate: Size) -> Int {
  position(ranking, numbers.get(candidate) else candidate)
}

// Says that stronger majorities alone overrule each one that's skipped, and that accepted ones put
// each candidate above the next.
spec fn is_settled(ranking: Ranking) -> Bool {
  (every decision in ranking.decisions {
    decision.is_accepted() or decisions.is_outweighed(ranking.decisions, decision)
  })
    and every at in 0..ranking.places.size - 1 {
      leads(ranking.decisions, ranking.places[at].candidate, ranking.places[at + 1].candidate)
    }
}

// Says that the ranking goes along each accepted majority, and against each skipped one.
spec fn follows_verdicts(ranking: Ranking, count: Size) -> Bool {
  every decision in ranking.decisions {
    (winner, loser) = (decision.majority.winner, decision.majority.loser)
    winner < count
      and loser < count
      and (position(ranking, winner) < position(ranking, loser)) == decision.is_accepted()
  }
}

// Says that each majority of one count is in the other, with the same margin.
spec fn has_majorities_of(ranking: Ranking, other: Ranking, numbers: [Size]) -> Bool {
  every decision in other.decisions {
    any twin in ranking.decisions { is_twin(twin.majority, decision.majority, numbers) }
  }
}

spec fn is_twin(twin: Majority, majority: Majority, numbers: [Size]) -> Bool {
  numbers.get(majority.winner) == twin.winner
    and numbers.get(majority.loser) == twin.loser
    and twin.margin() == majority.margin()
}

spec fn are_alike(ours: Ranking, theirs: Ranking, count: Size, redraw: Redraw) -> Bool {
  is_order_of(redraw, count)
    and follows_verdicts(ours, count)
    and follows_verdicts(theirs, count)
    and has_majorities_of(ours, theirs, redraw.old_number)
    and has_majorities_of(theirs, ours, redraw.new_number)
}

// Says that our ranking goes the same way as each of these decisions of theirs.
spec fn agrees_with(ours: Ranking, taken: [Decision], redraw: Redraw) -> Bool {
  every decision in taken {
    (position_as(ours, redraw.old_number, decision.majority.winner)
        < position_as(ours, redraw.old_number, decision.majority.loser))
      == decision.is_accepted()
  }
}

proof fn count_is_followed(lanes: [Lane], count: Size, ranking: Ranking) {
  require lists_majorities(lanes, count, ranking.decisions.map(decision => decision.majority))
  require every candidate: Size {
    has_place(ranking.places, candidate) == (candidate < count and is_in_running(lanes, candidate))
  }

  require every decision in ranking.decisions, i in 0..ranking.places.size, j in 0..ranking.places.size {
    if ranking.places[i].candidate == decision.majority.winner
        and ranking.places[j].candidate == decision.majority.loser {
      (i < j) == decision.is_accepted()
    }
  }

  claim follows_verdicts(ranking, count)

  prove every decision in ranking.decisions { tally.is_majority(lanes, count, decision.majority) }
}

proof fn counts_match(
  lanes: [Lane],
  redrawn: [Lane],
  count: Size,
  redraw: Redraw,
  ours: Ranking,
  theirs: Ranking,
) {
  require is_redrawn(lanes, redrawn, count, redraw)
  require lists_majorities(lanes, count, ours.decisions.map(decision => decision.majority))
  require lists_majorities(redrawn, count, theirs.decisions.map(decision => decision.majority))

  claim has_majorities_of(ours, theirs, redraw.old_number)
  claim has_majorities_of(theirs, ours, redraw.new_number)
  claim every candidate in 0..count {
    is_in_running(redrawn, redraw.new_number[candidate]) == is_in_running(lanes, candidate)
  }

  majorities_carry_over(lanes, redrawn, count, redraw.new_number, ours, theirs)
  majorities_carry_over(redrawn, lanes, count, redraw.old_number, theirs, ours)
}

proof fn majorities_carry_over(
  lanes: [Lane],
  other_lanes: [Lane],
  count: Size,
  numbers: [Size],
  ranking: Ranking,
  other: Ranking,
) {
  require numbers.size == count and every number in numbers { number < count }
  require every a in 0..count, b in 0..count {
    votes(other_lanes, numbers[a], numbers[b]) == votes(lanes, a, b)
  }

  require lists_majorities(lanes, count, ranking.decisions.map(decision => decision.majority))
  require lists_majorities(other_lanes, count, other.decisions.map(decision => decision.majority))

  claim has_majorities_of(other, ranking, numbers)

  prove every decision in ranking.decisions {
    tally.beats(other_lanes, numbers[decision.majority.winner], numbers[decision.majority.loser])
  }
}

// Their first `taken` majorities come out as they did for us.
proof fn verdicts_agree(ours: Ranking, theirs: Ranking, count: Size, redraw: Redraw, taken: Size) {
  require are_alike(ours, theirs, count, redraw) and is_settled(ours)
  require skips_only_circles(theirs.decisions) and taken <= theirs.decisions.size
  require every i in 0..theirs.decisions.size, j in 0..i {
    theirs.decisions[j].majority.margin() >= theirs.decisions[i].majority.margin()
  }

  claim agrees_with(ours, theirs.decisions[..taken], redraw)

  if taken == 0 { return }
  verdicts_agree(ours, theirs, count, redraw, taken - 1)
  (earlier, majority) = (theirs.decisions[..taken - 1], theirs.decisions[taken - 1].majority)

  // If they skip it, that's for a chain of earlier ones, which our ranking follows too.
  chain_goes_down(
    earlier,
    majority.loser,
    majority.winner,
    number => position_as(ours, redraw.old_number, number),
  )

  // If we skip it, that's for a chain of stronger ones, which they've already accepted.
  stronger = stronger_than(ours.decisions, majority.margin())
  chain_goes_down(
    stronger,
    redraw.old_number[majority.loser],
    redraw.old_number[majority.winner],
    candidate => position_as(theirs, redraw.new_number, candidate),
  )
}

// Each of our places is above the next in their ranking too, which leaves it no other order.
proof fn places_agree(ours: Ranking, theirs: Ranking, count: Size, redraw: Redraw) {
  require are_alike(ours, theirs, count, redraw) and is_settled(ours)
  require agrees_with(ours, theirs.decisions, redraw)
  require has_no_repeats(ours.places) and has_no_repeats(theirs.places)
  require every place in ours.places {
    place.candidate < count and has_place(theirs.places, redraw.new_number[place.candidate])
  }

  require every place in theirs.places {
    place.candidate < count and has_place(ours.places, redraw.old_number[place.candidate])
  }

  claim placed(theirs).map(number => redraw.old_number[number]) == placed(ours)

  moved_to = placed(ours).map(candidate => position_as(theirs, redraw.new_number, candidate))
  prove every at in 1..moved_to.size { moved_to[at - 1] < moved_to[at] } by {
    chain_goes_down(
      ours.decisions,
      ours.places[at - 1].candidate,
      ours.places[at].candidate,
      candidate => position_as(theirs, redraw.new_number, candidate),
    )
  }

  prove every at in 0..theirs.places.size { moved_to.has(at) }
  rising_cover_is_in_order(moved_to, theirs.places.size)
}

proof fn rising_cover_is_in_order(positions: [Int], size: Int) {
  require size >= 0
  require every at in 1..positions.size { positions[at - 1] < positions[at] }
  require every at in positions { 0 <= at < size }
  require every at in 0..size { positions.has(at) }

  claim positions.size == size and every at, given in positions { given == at }

  last = positions.last() else {
    prove not positions.has(0)
    return
  }

  prove every i in 0..positions.size, j in 0..i { positions[j] < positions[i] }
  prove positions.has(size - 1)
  prove last == size - 1
  rising_cover_is_in_order(positions[..positions.size - 1], size - 1)
}

// A chain goes down any order that each of its majorities goes down.
proof fn chain_goes_down(taken: [Decision], from: Size, to: Size, depth: fn(Size) -> Int) {
  require every decision in taken {
    if decision.is_accepted() {
      depth(decision.majority.winner) < depth(decision.majority.loser)
    }
  }

  claim if from != to and leads(taken, from, to) { depth(from) < depth(to) }

  last = taken.last() else return
  earlier = taken[..taken.size - 1]
  chain_goes_down(earlier, from, to, depth)
  chain_goes_down(earlier, from, last.majority.winner, depth)
  chain_goes_down(earlier, last.majority.loser, to, depth)
}
