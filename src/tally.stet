// Compares every pair of candidates, and lines up the majorities in the order that they're taken.
//
// Candidates are numbered in the tie-break order, so the lower number has priority.
import ./lane { Lane }

pub data Majority { winner: Size, loser: Size, votes_for: Size, votes_against: Size }

pub fn Majority.margin(self) -> Int { @votes_for - @votes_against }

// Returns the number of judges who rank `better` above `worse`.
pub fn votes(lanes: [Lane], better: Size, worse: Size) -> Size {
  lanes.count(lane => lane.prefers(better, worse))
}

pub fn beats(lanes: [Lane], winner: Size, loser: Size) -> Bool {
  votes(lanes, winner, loser) > votes(lanes, loser, winner)
}

// A candidate whom no judge has ranked gets no place, and is nobody's rival.
pub fn is_in_running(lanes: [Lane], candidate: Size) -> Bool {
  lanes.any(lane => lane.is_ranked(candidate))
}

// The wider margin goes first. The tie rule orders equal margins: first the one whose winner is
// earlier in the tie-break order, and for one winner, the one whose loser is later in it.
pub spec fn is_taken_before(a: Majority, b: Majority) -> Bool {
  a.margin() > b.margin()
    or a.margin() == b.margin()
      and (a.winner < b.winner or a.winner == b.winner and a.loser > b.loser)
}

pub spec fn is_majority(lanes: [Lane], candidate_count: Size, majority: Majority) -> Bool {
  majority.winner < candidate_count
    and majority.loser < candidate_count
    and majority.votes_for == votes(lanes, majority.winner, majority.loser)
    and majority.votes_against == votes(lanes, majority.loser, majority.winner)
    and majority.votes_for > majority.votes_against
}

pub spec fn has_pair(list: [Majority], winner: Size, loser: Size) -> Bool {
  any majority in list { majority.winner == winner and majority.loser == loser }
}

// Says that the list has every majority once, nothing else, and in the order that they're taken.
pub spec fn lists_majorities(lanes: [Lane], candidate_count: Size, list: [Majority]) -> Bool {
  (every majority in list { is_majority(lanes, candidate_count, majority) })
    and (every a in 0..candidate_count, b in 0..candidate_count {
      if beats(lanes, a, b) { has_pair(list, a, b) }
    })
    and every i in 0..list.size, j in 0..i { is_taken_before(list[j], list[i]) }
}

pub fn majorities(lanes: [Lane], candidate_count: Size) -> List<Majority> {
  claim lists_majorities(lanes, candidate_count, result)

  var found = List<Majority>()
  for winner in 0..candidate_count {
    for loser in 0..candidate_count {
      invariant every majority in found { is_majority(lanes, candidate_count, majority) }
      invariant every a in 0..winner, b in 0..candidate_count {
        if beats(lanes, a, b) { has_pair(found, a, b) }
      }

      invariant found.all_distinct(majority => (majority.winner, majority.loser))
      invariant every majority in found {
        majority.winner < winner or majority.winner == winner and majority.loser < loser
      }

      invariant every b in 0..loser {
        if beats(lanes, winner, b) { has_pair(found, winner, b) }
      }

      votes_for = votes(lanes, winner, loser)
      votes_against = votes(lanes, loser, winner)
      if votes_for > votes_against {
        found.push(Majority { winner, loser, votes_for, votes_against })
      }
    }
  }

  found.sort_by(majority => (-majority.margin(), majority.winner, -majority.loser))
  found
}

// Every comparison involving a candidate comes out as if a judge who abstains on them, or hasn't
// placed them yet, weren't on the jury.
pub proof fn abstaining_has_no_effect(lanes: [Lane], judge: Size, candidate: Size, rival: Size) {
  require judge < lanes.size
  require lanes[judge].standing(candidate) is :abstained | :unplaced

  claim votes(lanes, candidate, rival) == votes(lanes.without(judge), candidate, rival)
  claim votes(lanes, rival, candidate) == votes(lanes.without(judge), rival, candidate)
}
