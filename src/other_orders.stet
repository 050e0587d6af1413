// Proves that if no use of the tie rule made a difference, every tie-break order gives the same
// ranking.
part proofs/other_orders

import ./decisions { Decision, blames_rightly, leads, skips_only_circles, stronger_than }
import ./lane { Lane }
import ./ranking { Ranking, has_no_repeats, has_place, rank }
import ./tally { Majority, is_in_running, lists_majorities, votes }
import ./tie_rule { nobody_loses_out_in_silence, uses_in }

// Another tie-break order. Candidates are numbered in that order, so this maps their numbers both
// ways.
pub data Redraw { new_number: List<Size>, old_number: List<Size> }

// Says that `redrawn` has just what the judges said in `lanes`, under the new numbers.
pub spec fn is_redrawn(lanes: [Lane], redrawn: [Lane], count: Size, redraw: Redraw) -> Bool {
  is_order_of(redraw, count)
    and redrawn.size == lanes.size
    and every judge, lane in lanes, candidate in 0..count {
      redrawn[judge].standing(redraw.new_number[candidate]) == lane.standing(candidate)
    }
}

spec fn is_order_of(redraw: Redraw, count: Size) -> Bool {
  redraw.new_number.size == count
    and redraw.old_number.size == count
    and (every at, number in redraw.new_number {
      number < count and redraw.old_number[number] == at
    })
    and every at, number in redraw.old_number { number < count and redraw.new_number[number] == at }
}

pub proof fn every_order_agrees(lanes: [Lane], redrawn: [Lane], count: Size, redraw: Redraw) {
  require is_redrawn(lanes, redrawn, count, redraw)

  claim if rank(lanes, count) returns ours and rank(redrawn, count) returns theirs {
    if uses_in(ours) returns all_uses and every use in all_uses { not use.is_decisive() } {
      placed(theirs).map(number => redraw.old_number[number]) == placed(ours)
    }
  }

  nobody_loses_out_in_silence(lanes, count)
  if rank(lanes, count) returns ours and rank(redrawn, count) returns theirs {
    if uses_in(ours) returns all_uses and every use in all_uses { not use.is_decisive() } {
      // The votes alone account for our ranking, so their count has to reach the same verdicts.
      prove is_settled(ours)
      count_is_followed(lanes, count, ours)
      count_is_followed(redrawn, count, theirs)
      counts_match(lanes, redrawn, count, redraw, ours, theirs)
      verdicts_agree(ours, theirs, count, redraw, theirs.decisions.size)
      places_agree(ours, theirs, count, redraw)
    }
  }
}

spec fn placed(ranking: Ranking) -> [Size] { ranking.places.map(place => place.candidate) }
