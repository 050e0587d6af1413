// Turns the ranking into offers and a waiting list.
part proofs/offers

import ./decisions { Decision, is_strongest_first }
import ./firm { is_surely_above }
import ./jury { Jury, differ_in_withdrawal }
import ./ranking { Place, Ranking, has_no_repeats, has_place, rank }
import ./tie_rule { uses_in }

// Each list is in ranking order, and ends with any who have no place, in the tie-break order.
pub data Allocation {
  offered: List<Size>,
  waiting: List<Size>,
  not_offered: List<Size>,
  withdrawn: List<Size>,
}

pub spec fn has_withdrawn(jury: Jury, candidate: Size) -> Bool {
  candidate < jury.candidates.size and jury.candidates[candidate].is_withdrawn
}

// The contenders are those who are ranked and haven't withdrawn. They're in ranking order.
pub spec fn contenders_in(jury: Jury, places: [Place]) -> [Size] {
  places.map(place => place.candidate).filter(candidate => not has_withdrawn(jury, candidate))
}

fn contenders(jury: Jury, ranking: Ranking) -> List<Size> {
  claim result == contenders_in(jury, ranking.places)
  claim every candidate in result { candidate < jury.candidates.size }

  ranking.places.map(place => place.candidate).filter(candidate => not jury.is_withdrawn(candidate))
}

pub fn allocate(jury: Jury, ranking: Ranking) -> Allocation {
  // The first contenders get the offers, and the next make up the waiting list.
  spec everyone = contenders_in(jury, ranking.places)
  claim result.offered.size == min(jury.offers, everyone.size)
  claim result.waiting.size == min(jury.waiting_list, everyone.size - result.offered.size)
  claim (result.offered + result.waiting).is_prefix_of(everyone)

  in_line = contenders(jury, ranking)
  offered = in_line.first_items(jury.offers)
  waiting = in_line[offered.size..].first_items(jury.waiting_list)
  rest = ranking.with_unranked(jury.candidates.size)
    .filter(candidate => not offered.has(candidate) and not waiting.has(candidate))

  Allocation {
    offered,
    waiting,
    not_offered: rest.filter(candidate => not jury.is_withdrawn(candidate)),
    withdrawn: rest.filter(candidate => jury.is_withdrawn(candidate)),
  }
}

// An offer is better than the waiting list, and that's better than neither.
spec fn prospects(allocation: Allocation, candidate: Size) -> Int {
  if allocation.offered.has(candidate) { return 2 }
  if allocation.waiting.has(candidate) { 1 } else { 0 }
}

// Nobody does better than a contender who is ranked above them, and only contenders get anything.
pub proof fn nobody_is_passed_over(jury: Jury) {
  claim if rank(jury.lanes, jury.candidates.size) returns ranking {
    if allocate(jury, ranking) returns found {
      (every i in 0..ranking.places.size, j in i..ranking.places.size {
        has_withdrawn(jury, ranking.places[i].candidate)
          or prospects(found, ranking.places[i].candidate)
            >= prospects(found, ranking.places[j].candidate)
      })
        and every candidate: Size {
          prospects(found, candidate) == 0
            or has_place(ranking.places, candidate) and not has_withdrawn(jury, candidate)
        }
    }
  }

  if rank(jury.lanes, jury.candidates.size) returns ranking {
    if allocate(jury, ranking) returns found { prospects_follow_count(jury, ranking.places, found) }
  }
}

pub proof fn withdrawal_harms_nobody_else(before: Jury, after: Jury, leaver: Size) {
  require differ_in_withdrawal(before, after, leaver) and not has_withdrawn(before, leaver)

  claim if rank(before.lanes, before.candidates.size) returns ranking {
    rank(after.lanes, after.candidates.size) == ranking
  }

  claim if rank(before.lanes, before.candidates.size) returns ranking {
    if allocate(before, ranking) returns had and allocate(after, ranking) returns has {
      every other: Size {
        other == leaver or prospects(has, other) >= prospects(had, other)
      }
    }
  }

  if rank(before.lanes, before.candidates.size) returns ranking {
    if allocate(before, ranking) returns had and allocate(after, ranking) returns has {
      prospects_follow_count(before, ranking.places, had)
      prospects_follow_count(after, ranking.places, has)
      prove every at in 0..ranking.places.size {
        ahead_of(after, ranking.places, at) <= ahead_of(before, ranking.places, at)
      }
    }
  }
}

// Says that the firm majorities neither keep this contender among those who get the offers, nor
// keep them out.
pub spec fn is_in_doubt(
  decisions: [Decision],
  everyone: [Size],
  offers: Int,
  candidate: Size,
) -> Bool {
  everyone.count(other => other != candidate and not is_surely_above(decisions, candidate, other))
      >= offers
    and everyone.count(other => is_surely_above(decisions, other, candidate)) < offers
}

// Returns the contenders for whom the tie-break order may have decided the offer, in ranking order.
pub fn borderline(jury: Jury, ranking: Ranking) -> List<Size> {
  spec everyone = contenders_in(jury, ranking.places)
  claim if is_strongest_first(ranking.decisions) and uses_in(ranking) returns all_uses {
    if any use in all_uses { use.is_decisive() } {
      result == everyone.filter(
        candidate => is_in_doubt(ranking.decisions, everyone, jury.offers, candidate)
      )
    } else {
      result.is_empty()
    }
  }

  if not uses_in(ranking).any(use => use.is_decisive()) { return [] }

  in_line = contenders(jury, ranking)
  sure = firm.surely_above(ranking.decisions, jury.candidates.size)
  var found = List<Size>()
  for at, candidate in in_line {
    invariant if is_strongest_first(ranking.decisions) {
      found == everyone[..at].filter(
        earlier => is_in_doubt(ranking.decisions, everyone, jury.offers, earlier)
      )
    }

    most_ahead = in_line.count(other => other != candidate and not sure.is_above(candidate, other))
    fewest_ahead = in_line.count(other => other != candidate and sure.is_above(other, candidate))
    prove if is_strongest_first(ranking.decisions) {
      (fewest_ahead < jury.offers <= most_ahead)
        == is_in_doubt(ranking.decisions, everyone, jury.offers, candidate)
    }

    if fewest_ahead < jury.offers <= most_ahead { found.push(candidate) }
  }

  found
}
