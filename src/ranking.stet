// The combined order, by the method of ranked pairs.
import ./chains
import ./decisions { Decision, blames_rightly, decide, leads, skips_only_circles }
import ./lane { Lane }
import ./precedence { Precedence }
import ./tally { beats, is_in_running }

// `passed_over` has the others whom the accepted majorities allowed in this place. If there are
// any, the tie rule chose.
pub data Place { candidate: Size, passed_over: List<Size> }

pub fn Place.is_by_tie_rule(self) -> Bool { not @passed_over.is_empty() }

// The decisions are in the order that they were taken, and the places begin with the first.
pub data Ranking { decisions: List<Decision>, places: List<Place> }

pub fn Ranking.place_of(self, candidate: Size) -> Size? {
  @places.find_where(place => place.candidate == candidate)
}

// Returns every candidate, ending with those who have no place.
pub fn Ranking.with_unranked(self, candidate_count: Size) -> List<Size> {
  var everyone = @places.map(place => place.candidate)
  for candidate in 0..candidate_count { everyone.push_unique(candidate) }
  everyone
}

pub fn rank(lanes: [Lane], candidate_count: Size) -> Ranking {
  // Every majority is taken, strongest first, and is skipped only if it would close a circle.
  claim tally.lists_majorities(
    lanes,
    candidate_count,
    result.decisions.map(decision => decision.majority),
  )
  claim skips_only_circles(result.decisions)
  claim blames_rightly(result.decisions)

  // Each candidate whom some judge has ranked gets one place, and nobody else gets any.
  claim every candidate: Size {
    has_place(result.places, candidate)
      == (candidate < candidate_count and is_in_running(lanes, candidate))
  }

  claim has_no_repeats(result.places)

  // The winner of a majority is placed above its loser exactly if that majority was accepted.
  claim every decision in result.decisions, i in 0..result.places.size, j in 0..result.places.size {
    if result.places[i].candidate == decision.majority.winner
        and result.places[j].candidate == decision.majority.loser {
      (i < j) == decision.is_accepted()
    }
  }

  // Each place goes to the earliest of those allowed in it, and all the others are passed over.
  claim every at, place in result.places, candidate: Size {
    is_allowed_at(result, at, candidate) == was_considered(place, candidate)
  }

  claim every place in result.places { goes_to_earliest(place) }

  // Anyone who beats every rival head to head comes first.
  claim every champion in 0..candidate_count {
    if beats_every_rival(lanes, candidate_count, champion) {
      result.places.size > 0 and result.places[0].candidate == champion
    }
  }

  (taken, order) = decide(tally.majorities(lanes, candidate_count), candidate_count)
  places = fill_places(order, candidates_in_running(lanes, candidate_count))

  prove every decision in taken { tally.is_majority(lanes, candidate_count, decision.majority) }
  prove every at, decision in taken {
    if decision.is_accepted() {
      order.is_above(decision.majority.winner, decision.majority.loser)
    } else {
      order.is_above(decision.majority.loser, decision.majority.winner)
    }
  } by {
    chains.verdict_stands(taken, at)
  }

  prove every champion in 0..candidate_count {
    if beats_every_rival(lanes, candidate_count, champion) {
      places.size > 0 and places[0].candidate == champion
    }
  } by {
    prove every decision in taken { decision.majority.loser != champion }
    spec first = places[0].candidate
    chains.chain_ends_in_a_defeat(taken, first, champion)

    // No chain can end at someone who has never lost.
    prove not order.is_above(first, champion)

    // So the champion's majority over anyone else in first place would have been accepted.
    prove first == champion or order.is_above(champion, first)
  }

  Ranking { decisions: taken, places }
}

pub spec fn has_place(places: [Place], candidate: Size) -> Bool {
  any place in places { place.candidate == candidate }
}

pub spec fn has_no_repeats(places: [Place]) -> Bool {
  every i in 0..places.size, j in 0..i { places[i].candidate != places[j].candidate }
}

// Says that the candidate is still waiting when this place is filled, and that no chain of accepted
// majorities leads down to them from anyone else who is.
pub spec fn is_allowed_at(ranking: Ranking, at: Size, candidate: Size) -> Bool {
  (any i in at..ranking.places.size { ranking.places[i].candidate == candidate })
    and every i in at..ranking.places.size {
      ranking.places[i].candidate == candidate
        or not leads(ranking.decisions, ranking.places[i].candidate, candidate)
    }
}

pub spec fn was_considered(place: Place, candidate: Size) -> Bool {
  candidate == place.candidate or place.passed_over.has(candidate)
}

pub spec fn goes_to_earliest(place: Place) -> Bool {
  is_rising(place.passed_over) and every other in place.passed_over { place.candidate < other }
}

// Says that the candidates are in the tie-break order, and that none is there twice.
pub spec fn is_rising(candidates: [Size]) -> Bool {
  every i in 0..candidates.size, j in 0..i { candidates[j] < candidates[i] }
}

pub spec fn beats_every_rival(lanes: [Lane], candidate_count: Size, champion: Size) -> Bool {
  is_in_running(lanes, champion) and every rival in 0..candidate_count {
    if rival != champion and is_in_running(lanes, rival) { beats(lanes, champion, rival) }
  }
}

fn candidates_in_running(lanes: [Lane], candidate_count: Size) -> List<Size> {
  claim every candidate: Size {
    result.has(candidate) == (candidate < candidate_count and is_in_running(lanes, candidate))
  }

  claim is_rising(result)

  var found = List<Size>()
  for candidate in 0..candidate_count {
    if is_in_running(lanes, candidate) { found.push(candidate) }
  }

  found
}

// Gives each place in turn to someone who has nobody left above them. Of several, the tie rule
// takes the earliest in the tie-break order.
fn fill_places(order: Precedence, candidates: [Size]) -> List<Place> {
  proved require order.is_consistent() and every candidate in candidates { candidate < order.size }
  proved require is_rising(candidates)

  claim every candidate: Size { has_place(result, candidate) == candidates.has(candidate) }
  claim has_no_repeats(result)
  claim every i in 0..result.size, j in i..result.size {
    not order.is_above(result[j].candidate, result[i].candidate)
  }

  claim every place in result { goes_to_earliest(place) }
  claim every at, place in result, candidate: Size {
    was_considered(place, candidate) == is_unbeaten(order, candidates, result[..at], candidate)
  }

  var places = List<Place>(), remaining = copy candidates
  while not remaining.is_empty() {
    invariant every candidate: Size {
      candidates.has(candidate) == (has_place(places, candidate) or remaining.has(candidate))
    }

    invariant every place in places, other in remaining {
      other != place.candidate and not order.is_above(other, place.candidate)
    }

    invariant is_rising(remaining)
    invariant every place in places { goes_to_earliest(place) }
    invariant every at, place in places, candidate: Size {
      was_considered(place, candidate) == is_unbeaten(order, candidates, places[..at], candidate)
    }

    unbeaten =
      remaining.filter(candidate => remaining.all(other => not order.is_above(other, candidate)))

    prove is_rising(unbeaten)
    prove every other in remaining { candidates.has(other) and not has_place(places, other) }

    // Whoever is left out has someone above them who has no place yet.
    prove every candidate in remaining {
      unbeaten.has(candidate) or any other in remaining { order.is_above(other, candidate) }
    }

    prove every candidate: Size {
      unbeaten.has(candidate) == is_unbeaten(order, candidates, places, candidate)
    }

    // So the panic below can't happen.
    prove unbeaten.has(order.highest(remaining))
    chosen = unbeaten.min() else panic("accepted majorities never form a circle")
    places.push(Place { candidate: chosen, passed_over: unbeaten.filter(other => other != chosen) })
    remaining.retain(other => other != chosen)
  }

  places
}

// Says that the candidate has no place yet, and that all who are above them do.
spec fn is_unbeaten(
  order: Precedence,
  candidates: [Size],
  filled: [Place],
  candidate: Size,
) -> Bool {
  candidates.has(candidate) and not has_place(filled, candidate) and every other in candidates {
    if other < order.size and candidate < order.size and order.is_above(other, candidate) {
      has_place(filled, other)
    }
  }
}
