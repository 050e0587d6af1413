// Compares the count with a slow and obvious one, written from SPEC.md, README.md and NOTES.md,
// which calls none of the program's code.
import random
import ./decisions { Decision, Verdict }
import ./jury { Jury }
import ./lane { Lane }
import ./ranking { Place, rank }
import ./samples { jury_with }
import ./tally { Majority }
import ./tie_rule { Use, helped, uses_in }

// One judge's score for each candidate. Higher is better, and none is an abstention.
pub type Scores = List<Int?>

// A jury with few judges and many abstentions, so that circles and equal margins are common. In one
// jury out of four, most pairs are never compared, which leaves places wide open.
pub fn random_jury(seed: u32, candidate_count: Size) -> List<Scores> {
  var rng = random.new(seed), jury = List<Scores>()
  abstentions_in_four = if rng.below(4) == 0 { 3 } else { 1 }
  for _ in 0..rng.below(10) {
    var scores = List<Int?>()
    for _ in 0..candidate_count {
      scores.push(if rng.below(4) < abstentions_in_four { none } else { Int(rng.below(6)) })
    }

    jury.push(scores)
  }

  jury
}

fn lane_from(scores: Scores) -> Lane {
  var lane = Lane.new("Judge")
  for score in reverse 0..6 {
    var is_first = true
    for candidate, given in scores {
      if given is none { lane.apply(candidate, :abstain) }
      if given != score { continue }
      lane.apply(candidate, if is_first { :to_bottom } else { :tie })
      is_first = false
    }
  }

  lane
}

pub fn lanes_from(jury: [Scores]) -> List<Lane> { jury.map(scores => lane_from(scores)) }

// Returns the program's own form of this jury, with the names that `jury_with` gives.
pub fn jury_from(jury: [Scores], candidate_count: Size) -> Jury {
  jury_with(lanes_from(jury), candidate_count)
}

pub fn votes(jury: [Scores], a: Size, b: Size) -> Size {
  jury.count(scores => scores[a] is some(x) and scores[b] is some(y) and x > y)
}

pub fn reaches(accepted: [Majority], from: Size, to: Size) -> Bool {
  from == to or accepted.any(won => won.winner == from and reaches(accepted, won.loser, to))
}

pub data Expected {
  decisions: List<Decision> = [],
  places: List<Place> = [],
  // Each use of the tie rule, and whether it made a difference.
  uses: List<(Use, Bool)> = [],
  helped: Set<Size> = Set(),
}

// Returns the majorities that may be cited for skipping this one.
pub fn Expected.overruling(self, skipped: Decision) -> List<Majority> {
  earlier = @decisions[..@decisions.find(skipped) else panic("it wasn't taken")]
  earlier
    .filter(decision => decision.verdict is :accepted)
    .map(decision => decision.majority)
    .filter(won => skipped.verdict is :lost_tie or margin_of(won) > margin_of(skipped.majority))
}

pub fn margin_of(won: Majority) -> Int { won.votes_for - won.votes_against }

pub fn slow_count(jury: [Scores], count: Size) -> Expected {
  var expected = Expected {}, accepted = List<Majority>()
  for margin in reverse 1..jury.size + 1 {
    stronger = copy accepted
    var equals = List<Decision>(), is_decisive = false
    for winner in 0..count {
      for loser in reverse 0..count {
        (votes_for, votes_against) = (votes(jury, winner, loser), votes(jury, loser, winner))
        if votes_for - votes_against != margin { continue }

        majority = Majority { winner, loser, votes_for, votes_against }
        verdict: Verdict = if reaches(stronger, loser, winner) {
          :outweighed
        } else if reaches(accepted, loser, winner) {
          is_decisive = true
          expected.helped.add(loser)
          :lost_tie
        } else {
          accepted.push(majority)
          :accepted
        }

        equals.push(Decision { majority, verdict })
      }
    }

    expected.decisions += equals
    if equals.size > 1 { expected.uses.push((:equal_majorities(equals), is_decisive)) }
  }

  loop {
    placed = expected.places.map(place => place.candidate)
    var free = List<Size>()
    for candidate in 0..count {
      is_waiting = jury.any(scores => scores[candidate] is not none) and not placed.has(candidate)
      is_held = accepted.any(won => won.loser == candidate and not placed.has(won.winner))
      if is_waiting and not is_held { free.push(candidate) }
    }

    earliest = free.first() else return expected
    expected.places.push(Place { candidate: earliest, passed_over: copy free[1..] })
    if free.size > 1 {
      expected.uses.push((:open_place(placed.size), true))
      expected.helped.add(earliest)
    }
  }
}

fn real_count(jury: [Scores], count: Size) -> Expected {
  ranking = rank(lanes_from(jury), count)
  Expected {
    decisions: ranking.decisions,
    places: ranking.places,
    uses: uses_in(ranking).map(use => (use, use.is_decisive())),
    helped: helped(ranking),
  }
}

pub type CandidateCount = Size where it <= 8

test "the count and the uses of the tie rule match a slow model" (
  seed: u32,
  count: CandidateCount,
) {
  jury = random_jury(seed, count)
  expect real_count(jury, count) == slow_count(jury, count)
}

// Says that these juries have each case that's too rare to count on from a few drawn ones.
fn has_rare_cases(counts: [Expected]) -> Bool {
  groups = counts.flat_map(count => count.uses.filter_map(((use, _)) => {
    if use is :equal_majorities(equals) { some(equals.map(equal => equal.verdict)) } else { none }
  }))

  groups.any(verdicts => Verdict.all.all(verdict => verdicts.has(verdict)))
    and groups.any(verdicts => verdicts.has(:outweighed) and not verdicts.has(:lost_tie))
    and counts.any(count => count.places.any(place => place.passed_over.size > 2))
    and counts.any(count => count.places.size > 0 and count.places.size < 7)
}

// Each has seven candidates.
pub fn varied_juries() -> List<List<Scores>> {
  List.filled_by(300, seed => random_jury(u32(seed), 7))
}

test "they match on juries that are known to have the rare cases" {
  expect has_rare_cases(varied_juries().map(jury => slow_count(jury, 7)))
  for jury in varied_juries() { expect real_count(jury, 7) == slow_count(jury, 7) }
}

pub fn permutations(count: Size) -> List<List<Size>> {
  if count == 0 { return [[]] }
  var all_orders = List<List<Size>>()
  for shorter in permutations(count - 1) {
    for at in 0..count {
      var longer = copy shorter
      longer.insert(at, count - 1)
      all_orders.push(longer)
    }
  }

  all_orders
}

// Counts the jury again under every tie-break order.
pub fn another_order_differs(jury: [Scores], count: Size, places: [Place]) -> Bool {
  permutations(count).any(redrawn => {
    other = slow_count(jury.map(scores => redrawn.map(candidate => scores[candidate])), count)
    other.places.map(place => redrawn[place.candidate]) != places.map(place => place.candidate)
  })
}

// The harm that reporting is there to prevent: the tie-break order moves someone, and nobody is
// told.
test "a use is called decisive exactly if another tie-break order gives another ranking" (
  seed: u32,
) {
  jury = random_jury(seed, 5)
  ranking = rank(lanes_from(jury), 5)
  expect uses_in(ranking).any(use => use.is_decisive())
    == another_order_differs(jury, 5, ranking.places)
}
