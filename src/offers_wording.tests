import ./model { CandidateCount }
import ./offers_model { random_audition }
import ./ranking { rank }
import ./samples { jury_of }

fn worded(jury: Jury) -> OffersWording {
  OffersWording.new(jury, rank(jury.lanes, jury.candidates.size))
}

test "the note is for half of the judges or fewer, and only for those offered or waiting" {
  var jury = jury_of("A B C D, A B C, A B, A", 4)
  jury.set_offers(2)
  jury.set_waiting_list(1)
  expect worded(jury).groups.flat_map(each_group => each_group.entries.map(entry => entry.text))
    == ["Ada", "Ben", "Cleo (ranked by 2 of 4 judges)", "Dev"]
}

test "the PROVISIONAL line comes first, and only once someone has been ranked" {
  expect worded(jury_of("A, A B", 2)).lines == [
    "PROVISIONAL: some candidates are yet to be placed by Judge 1.",
    "Every tie-break order gives these offers.",
  ]

  expect worded(jury_of("", 2)).lines == ["Nobody has been ranked yet."]
}

test "every line says what the slow model does" (seed: u32, count: CandidateCount) {
  audition = random_audition(seed, count)
  found = worded(audition.jury())
  var lines = copy found.lines
  for each_group in found.groups {
    lines.push(each_group.title)
    for entry in each_group.entries {
      lines.push(if entry.place is some(at) { "{at + 1} {entry.text}" } else { entry.text })
    }
  }

  expect lines == audition.slow_lines()
}
