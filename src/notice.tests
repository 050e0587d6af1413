import ./model { CandidateCount }
import ./offers_model { random_audition }
import ./ranking { rank }
import ./samples { jury_of }

fn posted(jury: Jury) -> Text {
  Notice.new(jury, rank(jury.lanes, jury.candidates.size)).as_text()
}

test "the waiting list is numbered from 1, and an empty group is left out" {
  var jury = jury_of("D C B A", 4)
  jury.set_offers(1)
  expect posted(jury) == "AUDITION RESULTS\n\nOffered a place\n  Dev\n"
  jury.set_waiting_list(2)
  expect posted(jury)
    == "AUDITION RESULTS\n\nOffered a place\n  Dev\n\nWaiting list\n  1. Cleo\n  2. Ben\n"
  jury.set_offers(0)
  expect posted(jury) == "AUDITION RESULTS\n\nWaiting list\n  1. Dev\n  2. Cleo\n"
}

test "there's no notice while a judge has yet to place someone who hasn't withdrawn" {
  var jury = jury_of("A B, A", 2)
  jury.set_offers(2)
  expect posted(jury) fails Refusal.provisional
  jury.toggle_withdrawal(1)
  expect posted(jury) == "AUDITION RESULTS\n\nOffered a place\n  Ada\n"
}

test "nor is there one if the places have nobody to fill them" {
  var jury = jury_of("A/B", 2)
  jury.set_offers(2)
  jury.set_waiting_list(2)
  jury.toggle_withdrawal(0)
  expect posted(jury) fails Refusal.nobody_to_name
}

test "the notice says what the slow model does" (seed: u32, count: CandidateCount) {
  audition = random_audition(seed, count)
  if audition.slow_notice() is some(expected) {
    expect posted(audition.jury()) == expected
  } else {
    expect posted(audition.jury()) fails Refusal.nobody_to_name
  }
}

test "a file holds a notice if its first line is the title" {
  for rest in ["", "\n", "\r\n", "\nReply by Friday."] {
    expect is_notice("{each("", "\u{feff}")}AUDITION RESULTS{rest}")
  }

  expect is_notice(concat(["AUDITION RESULTS\n", [0xff]]))
  for other in ["", "eggs", "AUDITION RESULTS 2027\n", "\nAUDITION RESULTS\n"] {
    expect not is_notice(other)
  }
}
