import ./jury { Quota }
import ./model { CandidateCount }
import ./offers_model { random_audition }
import ./ranking { rank }
import ./samples { jury_of, letters }

fn allocation_of(jury: Jury) -> Allocation {
  allocate(jury, rank(jury.lanes, jury.candidates.size))
}

fn groups_of(jury: Jury) -> Text {
  found = allocation_of(jury)
  [
    letters(found.offered),
    letters(found.waiting),
    letters(found.not_offered),
    letters(found.withdrawn),
  ].join("|")
}

test "the offers and the waiting list go down the ranking, past anyone who has withdrawn" {
  var jury = jury_of("F D B E", 6)
  expect groups_of(jury) == "||FDBEAC|"
  jury.set_waiting_list(1)
  expect groups_of(jury) == "|F|DBEAC|"
  jury.set_offers(2)
  expect groups_of(jury) == "FD|B|EAC|"
  for candidate in [0, 3] { jury.toggle_withdrawal(Size(candidate)) }
  expect groups_of(jury) == "FB|E|C|DA"
  jury.set_offers(999)
  expect groups_of(jury) == "FBE||C|DA"
}

test "the groups match a slow model" (seed: u32, count: CandidateCount) {
  audition = random_audition(seed, count)
  expect allocation_of(audition.jury()) == audition.slow_allocation()
}

test "a withdrawal leaves nobody else worse off" (seed: u32) {
  var jury = random_audition(seed, 7).jury()
  leaver = Size(each(0..7))
  if jury.is_withdrawn(leaver) { return }

  before = allocation_of(jury)
  jury.toggle_withdrawal(leaver)
  after = allocation_of(jury)
  expect before.offered.all(other => other == leaver or after.offered.has(other))
  for at, other in before.waiting {
    expect other == leaver
      or after.offered.has(other)
      or after.waiting.first_items(at + 1).has(other)
  }
}

fn borderline_of(jury: Jury) -> List<Size> {
  borderline(jury, rank(jury.lanes, jury.candidates.size))
}

fn borderline_with(take jury: Jury, offers: Quota) -> Text {
  var offering = jury
  offering.set_offers(offers)
  letters(borderline_of(offering))
}

test "a circle of equal majorities is borderline only if the offers run out inside it" {
  jury = jury_of("A B C D E, A C D B E, A D B C E", 5)
  for offers in [0, 1, 4, 5, 6] { expect borderline_with(jury, Quota(offers)) == "" }
  for offers in [2, 3] { expect borderline_with(jury, Quota(offers)) == "BCD" }
}

test "the borderline are in ranking order, and needn't be next to each other" {
  expect borderline_with(jury_of("B D C, D B C, C A D", 4), 1) == "BAD"
}

test "a majority that isn't firm makes nobody borderline, if the tie rule made no difference" {
  jury = jury_of("C B, B D A, B A, A C, A C", 4)
  expect not firm.surely_above(rank(jury.lanes, 4).decisions, 4).is_above(1, 3)
  expect borderline_with(jury, 1) == ""
}

test "a chain of firm majorities may pass through someone who has withdrawn" {
  var jury = jury_of("A B, B C, B D", 4)
  jury.toggle_withdrawal(1)
  expect borderline_with(jury, 1) == "" and borderline_with(jury, 2) == "CD"
}

test "so may a chain that keeps a majority from being firm" {
  var jury = jury_of("A B C, B C A, C A B", 3)
  jury.toggle_withdrawal(2)
  expect borderline_with(jury, 1) == "AB"
}

test "the borderline match a slow model" (seed: u32, count: CandidateCount) {
  audition = random_audition(seed, count)
  expect borderline_of(audition.jury()) == audition.slow_borderline()
}

test "they match on three hundred fixed juries, of which many have some" {
  auditions = List.filled_by(300, seed => random_audition(u32(seed), 7))
  expect auditions.count(audition => not audition.slow_borderline().is_empty()) > 50
  for audition in auditions {
    expect borderline_of(audition.jury()) == audition.slow_borderline()
  }
}

test "every tie-break order agrees on the offer of anyone who isn't borderline" (seed: u32) {
  audition = random_audition(seed, 5)
  (offered, in_doubt) = (allocation_of(audition.jury()).offered, borderline_of(audition.jury()))
  for other in audition.offered_in_every_order() {
    for candidate in 0..5 {
      expect in_doubt.has(candidate) or other.has(candidate) == offered.has(candidate)
    }
  }
}
