// A slow and obvious version of who gets what, written from the ticket's words.
import random
import ./jury { Jury, Quota }
import ./model { Scores, lane_from, random_jury, slow_count }
import ./offers { Allocation }
import ./samples { jury_with }

// All that the offers depend on.
pub data Audition {
  scores: List<Scores>,
  count: Size,
  offers: Quota,
  waiting_list: Quota,
  withdrawn: List<Size>,
}

pub fn random_audition(seed: u32, count: Size) -> Audition {
  var rng = random.new(seed ^ 0xffff), withdrawn = List<Size>()
  for candidate in 0..count {
    if rng.below(5) == 0 { withdrawn.push(candidate) }
  }

  Audition {
    scores: random_jury(seed, count),
    count,
    offers: Quota(rng.below(count + 2)),
    waiting_list: Quota(rng.below(4)),
    withdrawn,
  }
}

pub fn Audition.jury(self) -> Jury {
  var jury = jury_with(@scores.map(given => lane_from(given)), @count)
  jury.set_offers(@offers)
  jury.set_waiting_list(@waiting_list)
  for candidate in @withdrawn { jury.toggle_withdrawal(candidate) }
  jury
}

pub fn Audition.ranked(self) -> List<Size> {
  slow_count(@scores, @count).places.map(place => place.candidate)
}

pub fn Audition.slow_allocation(self) -> Allocation {
  var expected = Allocation { offered: [], waiting: [], not_offered: [], withdrawn: [] }
  ranked = @ranked()
  for candidate in ranked {
    if @withdrawn.has(candidate) {
      expected.withdrawn.push(candidate)
    } else if expected.offered.size < @offers {
      expected.offered.push(candidate)
    } else if expected.waiting.size < @waiting_list {
      expected.waiting.push(candidate)
    } else {
      expected.not_offered.push(candidate)
    }
  }

  for candidate in 0..@count {
    if ranked.has(candidate) { continue }
    edit group = if @withdrawn.has(candidate) { expected.withdrawn } else { expected.not_offered }
    group.push(candidate)
  }

  expected
}
