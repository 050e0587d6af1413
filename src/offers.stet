// Turns the ranking into offers and a waiting list.
import ./firm
import ./jury { Jury }
import ./ranking { Ranking }
import ./tie_rule

// Each list is in ranking order, and ends with any who have no place, in the tie-break order.
pub data Allocation {
  offered: List<Size>,
  waiting: List<Size>,
  not_offered: List<Size>,
  withdrawn: List<Size>,
}

// Returns those who are ranked and haven't withdrawn, in ranking order.
pub fn contenders(jury: Jury, ranking: Ranking) -> List<Size> {
  ranking.places.map(place => place.candidate).filter(candidate => not jury.is_withdrawn(candidate))
}

pub fn allocate(jury: Jury, ranking: Ranking) -> Allocation {
  in_line = contenders(jury, ranking)
  offered = in_line.first_items(jury.offers)
  waiting = in_line[offered.size..].first_items(jury.waiting_list)
  rest = ranking.with_unranked(jury.candidates.size)
    .filter(candidate => not offered.has(candidate) and not waiting.has(candidate))

  Allocation {
    offered,
    waiting,
    not_offered: rest.filter(candidate => not jury.is_withdrawn(candidate)),
    withdrawn: rest.filter(candidate => jury.is_withdrawn(candidate)),
  }
}

// Returns the contenders for whom the tie-break order may have decided the offer, in ranking order.
pub fn borderline(jury: Jury, ranking: Ranking) -> List<Size> {
  if not tie_rule.uses_in(ranking).any(use => use.is_decisive()) { return [] }

  in_line = contenders(jury, ranking)
  sure = firm.surely_above(ranking.decisions, jury.candidates.size)
  in_line.filter(candidate => {
    most_ahead = in_line.count(other => not sure.is_at_or_above(candidate, other))
    fewest_ahead = in_line.count(other => sure.is_above(other, candidate))
    fewest_ahead < jury.offers <= most_ahead
  })
}
