// Compares the count with a slow and obvious one, written from SPEC.md and NOTES.md, which calls
// none of the program's code.
import random
import ./lane { Lane }
import ./ranking { rank }
import ./tie_rule { uses_in }

// One judge's score for each candidate. Higher is better, and none is an abstention.
pub type Scores = List<Int?>

// A jury with few judges and many abstentions, so that circles and equal margins are common.
pub fn random_jury(seed: u32, candidate_count: Size) -> List<Scores> {
  var rng = random.new(seed), jury = List<Scores>()
  for _ in 0..rng.below(10) {
    var scores = List<Int?>()
    for _ in 0..candidate_count {
      scores.push(if rng.below(4) == 0 { none } else { Int(rng.below(6)) })
    }

    jury.push(scores)
  }

  jury
}

pub fn lane_from(scores: Scores) -> Lane {
  var lane = Lane.new("Judge")
  for score in reverse 0..6 {
    var is_first = true
    for candidate, given in scores {
      if given is none { lane.apply(candidate, :abstain) }
      if given != score { continue }
      lane.apply(candidate, if is_first { :to_bottom } else { :tie })
      is_first = false
    }
  }

  lane
}

fn margin(jury: [Scores], a: Size, b: Size) -> Int {
  jury.sum(scores => if scores[a] is some(x) and scores[b] is some(y) { (x - y).sign() } else { 0 })
}

fn reaches(accepted: [(Size, Size)], from: Size, to: Size) -> Bool {
  from == to or accepted.any(((winner, loser)) => winner == from and reaches(accepted, loser, to))
}

data Expected {
  accepted: List<(Size, Size)> = [],
  order: List<Size> = [],
  equal_groups: List<List<(Size, Size)>> = [],
  open_places: List<Size> = [],
}

fn slow_count(jury: [Scores], count: Size) -> Expected {
  var expected = Expected {}
  for wanted in reverse 1..jury.size + 1 {
    var equals = List<(Size, Size)>()
    for a in 0..count {
      for b in reverse 0..count {
        if margin(jury, a, b) != wanted { continue }
        equals.push((a, b))
        if not reaches(expected.accepted, b, a) { expected.accepted.push((a, b)) }
      }
    }

    if equals.size > 1 { expected.equal_groups.push(equals) }
  }

  loop {
    var free = List<Size>()
    for candidate in 0..count {
      is_waiting =
        jury.any(scores => scores[candidate] is not none) and not expected.order.has(candidate)
      is_held = expected.accepted.any(((a, b)) => b == candidate and not expected.order.has(a))
      if is_waiting and not is_held { free.push(candidate) }
    }

    if free.size > 1 { expected.open_places.push(expected.order.size) }
    expected.order.push(free.first() else return expected)
  }
}

type CandidateCount = Size where it <= 8

test "the count and the uses of the tie rule match a slow model" (
  seed: u32,
  count: CandidateCount,
) {
  jury = random_jury(seed, count)
  ranking = rank(jury.map(scores => lane_from(scores)), count)
  var actual = Expected { order: ranking.places.map(place => place.candidate) }
  for decision in ranking.decisions {
    if decision.is_accepted() {
      actual.accepted.push((decision.majority.winner, decision.majority.loser))
    }
  }

  for use in uses_in(ranking) {
    match use {
      :equal_majorities(equals) =>
        actual.equal_groups.push(equals.map(equal => (equal.majority.winner, equal.majority.loser)))
      :open_place(at) => actual.open_places.push(at)
    }
  }

  expect actual == slow_count(jury, count)
}

fn permutations(count: Size) -> List<List<Size>> {
  if count == 0 { return [[]] }
  var all_orders = List<List<Size>>()
  for shorter in permutations(count - 1) {
    for at in 0..count {
      var longer = copy shorter
      longer.insert(at, count - 1)
      all_orders.push(longer)
    }
  }

  all_orders
}

// The harm that reporting is there to prevent: the tie-break order moves someone, and nobody is
// told.
test "a use is called decisive exactly if another tie-break order gives another ranking" (
  seed: u32,
) {
  jury = random_jury(seed, 5)
  ranking = rank(jury.map(scores => lane_from(scores)), 5)
  could_differ = permutations(5).any(redrawn => {
    other = slow_count(jury.map(scores => redrawn.map(candidate => scores[candidate])), 5)
    other.order.map(at => redrawn[at]) != ranking.places.map(place => place.candidate)
  })

  expect uses_in(ranking).any(use => use.is_decisive()) == could_differ
}
