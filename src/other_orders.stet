// Proves that if no use of the tie rule made a difference, every tie-break order gives the same
// ranking, and that in any case they all agree on the offer of anyone who isn't borderline.
part proofs/other_orders, proofs/other_offers

import ./decisions {
  Decision, blames_rightly, is_strongest_first, leads, skips_only_circles, stronger_than,
}
import ./firm { at_least, firm_among, is_firm, is_surely_above, reaches }
import ./jury { Jury }
import ./lane { Lane }
import ./offers { allocate, borderline, contenders_in, has_withdrawn, is_in_doubt }
import ./ranking { Ranking, has_no_repeats, has_place, rank }
import ./tally { Majority, is_in_running, lists_majorities, votes }
import ./tie_rule { nobody_loses_out_in_silence, uses_in }

// Another tie-break order. Candidates are numbered in that order, so this maps their numbers both
// ways.
pub data Redraw { new_number: List<Size>, old_number: List<Size> }

// Says that `redrawn` has just what the judges said in `lanes`, under the new numbers.
pub spec fn is_redrawn(lanes: [Lane], redrawn: [Lane], count: Size, redraw: Redraw) -> Bool {
  is_order_of(redraw, count)
    and redrawn.size == lanes.size
    and every judge, lane in lanes, candidate in 0..count {
      redrawn[judge].standing(redraw.new_number[candidate]) == lane.standing(candidate)
    }
}

spec fn is_order_of(redraw: Redraw, count: Size) -> Bool {
  redraw.new_number.size == count
    and redraw.old_number.size == count
    and (every at, number in redraw.new_number {
      number < count and redraw.old_number[number] == at
    })
    and every at, number in redraw.old_number { number < count and redraw.new_number[number] == at }
}

pub proof fn every_order_agrees(lanes: [Lane], redrawn: [Lane], count: Size, redraw: Redraw) {
  require is_redrawn(lanes, redrawn, count, redraw)

  claim if rank(lanes, count) returns ours and rank(redrawn, count) returns theirs {
    if uses_in(ours) returns all_uses and every use in all_uses { not use.is_decisive() } {
      placed(theirs).map(number => redraw.old_number[number]) == placed(ours)
    }
  }

  nobody_loses_out_in_silence(lanes, count)
  if rank(lanes, count) returns ours and rank(redrawn, count) returns theirs {
    if uses_in(ours) returns all_uses and every use in all_uses { not use.is_decisive() } {
      // The votes alone account for our ranking, so their count has to reach the same verdicts.
      prove is_settled(ours)
      count_is_followed(lanes, count, ours)
      count_is_followed(redrawn, count, theirs)
      counts_match(lanes, redrawn, count, redraw, ours, theirs)
      verdicts_agree(ours, theirs, count, redraw, theirs.decisions.size)
      places_agree(ours, theirs, count, redraw)
    }
  }
}

// `redrawn` is the same jury under another tie-break order.
pub proof fn only_the_borderline_can_change(jury: Jury, redrawn: Jury, redraw: Redraw) {
  spec count = jury.candidates.size

  require is_redrawn(jury.lanes, redrawn.lanes, count, redraw)
  require redrawn.candidates.size == count and redrawn.offers == jury.offers
  require every candidate, entry in jury.candidates {
    redrawn.candidates[redraw.new_number[candidate]].is_withdrawn == entry.is_withdrawn
  }

  claim if rank(jury.lanes, count) returns ours and rank(redrawn.lanes, count) returns theirs {
    if allocate(jury, ours) returns here and allocate(redrawn, theirs) returns there {
      if uses_in(ours) returns _ and borderline(jury, ours) returns in_doubt {
        every candidate in 0..count {
          in_doubt.has(candidate)
            or here.offered.has(candidate) == there.offered.has(redraw.new_number[candidate])
        }
      }
    }
  }

  if rank(jury.lanes, count) returns ours and rank(redrawn.lanes, count) returns theirs {
    count_is_followed(jury.lanes, count, ours)
    count_is_followed(redrawn.lanes, count, theirs)
    counts_match(jury.lanes, redrawn.lanes, count, redraw, ours, theirs)
    prove is_strongest_first(ours.decisions) and is_strongest_first(theirs.decisions)
    offers_agree(jury, redrawn, ours, theirs, redraw)
    if allocate(jury, ours) returns here and allocate(redrawn, theirs) returns there {
      if uses_in(ours) returns all_uses and borderline(jury, ours) returns in_doubt {
        our_line = contenders_in(jury, ours.places)
        their_line = contenders_in(redrawn, theirs.places)
        if every use in all_uses { not use.is_decisive() } {
          every_order_agrees(jury.lanes, redrawn.lanes, count, redraw)
          same_ranking_gives_same_line(jury, redrawn, ours, theirs, redraw)
        } else {
          prove every candidate in our_line {
            in_doubt.has(candidate) == is_in_doubt(ours.decisions, our_line, jury.offers, candidate)
          }
        }

        prove every candidate in 0..count {
          in_doubt.has(candidate)
            or here.offered.has(candidate) == there.offered.has(redraw.new_number[candidate])
        } by {
          if not in_doubt.has(candidate) {
            same_side_of_the_cut(
              our_line,
              their_line,
              jury.offers,
              candidate,
              redraw.new_number[candidate],
            )
          }
        }
      }
    }
  }
}

spec fn placed(ranking: Ranking) -> [Size] { ranking.places.map(place => place.candidate) }
