import ./model { CandidateCount }
import ./offers_model { random_audition }
import ./ranking { rank }
import ./samples { jury_of, letters }

fn allocation_of(jury: Jury) -> Allocation {
  allocate(jury, rank(jury.lanes, jury.candidates.size))
}

fn groups_of(jury: Jury) -> Text {
  found = allocation_of(jury)
  [
    letters(found.offered),
    letters(found.waiting),
    letters(found.not_offered),
    letters(found.withdrawn),
  ].join("|")
}

test "the offers and the waiting list go down the ranking, past anyone who has withdrawn" {
  var jury = jury_of("F D B E", 6)
  expect groups_of(jury) == "||FDBEAC|"
  jury.set_waiting_list(1)
  expect groups_of(jury) == "|F|DBEAC|"
  jury.set_offers(2)
  expect groups_of(jury) == "FD|B|EAC|"
  for candidate in [0, 3] { jury.toggle_withdrawal(Size(candidate)) }
  expect groups_of(jury) == "FB|E|C|DA"
  jury.set_offers(999)
  expect groups_of(jury) == "FBE||C|DA"
}

test "the groups match a slow model" (seed: u32, count: CandidateCount) {
  audition = random_audition(seed, count)
  expect allocation_of(audition.jury()) == audition.slow_allocation()
}

test "a withdrawal leaves nobody else worse off" (seed: u32) {
  var jury = random_audition(seed, 7).jury()
  leaver = Size(each(0..7))
  if jury.is_withdrawn(leaver) { return }

  before = allocation_of(jury)
  jury.toggle_withdrawal(leaver)
  after = allocation_of(jury)
  expect before.offered.all(other => other == leaver or after.offered.has(other))
  for at, other in before.waiting {
    expect other == leaver
      or after.offered.has(other)
      or after.waiting.first_items(at + 1).has(other)
  }
}
