// Turns the ranking into offers and a waiting list.
import ./jury { Jury }
import ./ranking { Ranking }

// Each list is in ranking order, and ends with any who have no place, in the tie-break order.
pub data Allocation {
  offered: List<Size>,
  waiting: List<Size>,
  not_offered: List<Size>,
  withdrawn: List<Size>,
}

// Returns those who are ranked and haven't withdrawn, in ranking order.
pub fn contenders(jury: Jury, ranking: Ranking) -> List<Size> {
  ranking.places.map(place => place.candidate).filter(candidate => not jury.is_withdrawn(candidate))
}

pub fn allocate(jury: Jury, ranking: Ranking) -> Allocation {
  in_line = contenders(jury, ranking)
  offered = in_line.first_items(jury.offers)
  waiting = in_line[offered.size..].first_items(jury.waiting_list)
  rest = ranking.with_unranked(jury.candidates.size)
    .filter(candidate => not offered.has(candidate) and not waiting.has(candidate))

  Allocation {
    offered,
    waiting,
    not_offered: rest.filter(candidate => not jury.is_withdrawn(candidate)),
    withdrawn: rest.filter(candidate => jury.is_withdrawn(candidate)),
  }
}
