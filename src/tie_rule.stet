// Finds every use of the tie rule in a ranking.
import ./decisions { Decision }
import ./ranking { Ranking }

pub type Use =
  // all those of one margin, in the order that the rule gave them
  | equal_majorities(List<Decision>)
  | open_place(Size)  // a position in the ranking's places

// Returns the uses in the order that they happened, whether or not they changed anything.
pub fn uses_in(ranking: Ranking) -> List<Use> {
  var found = List<Use>()
  for equals in ranking.decisions.chunks_by(decision => decision.majority.margin()) {
    if equals.size > 1 { found.push(:equal_majorities(copy equals)) }
  }

  for at, place in ranking.places {
    if place.is_by_tie_rule() { found.push(:open_place(at)) }
  }

  found
}

// Returns whether the rule decided something here that another rule could have decided otherwise.
pub fn Use.is_decisive(self) -> Bool {
  match self {
    :equal_majorities(equals) => equals.any(decision => decision.verdict is :lost_tie)
    :open_place(_) => true
  }
}

// Returns the candidates whom the rule put ahead of someone, either by giving them an open place or
// by skipping a majority against them.
pub fn helped(ranking: Ranking) -> Set<Size> {
  var candidates = Set<Size>()
  for decision in ranking.decisions {
    if decision.verdict is :lost_tie { candidates.add(decision.majority.loser) }
  }

  for place in ranking.places {
    if place.is_by_tie_rule() { candidates.add(place.candidate) }
  }

  candidates
}
