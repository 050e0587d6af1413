import system { FakeDisk }
import ./jury_json
import ./model { CandidateCount }
import ./offers_model { random_audition }
import ./ranking { rank }
import ./report
import ./samples { jury_of }

with Fs, Disk, FileInfo, FileControl = FakeDisk.new()

test "the notice goes beside the ranking, with -notice before the last dot of its name" {
  expect beside("ranking.txt")?.display() == "./ranking-notice.txt"
  expect beside("piano.final.txt")?.display() == "./piano.final-notice.txt"
  expect beside("2027.spring/piano")?.display() == "2027.spring/piano-notice"
  expect beside("../.piano")?.display() == "../-notice.piano"
  expect beside("/piano.")?.display() == "/piano-notice."
  expect beside("..") is none
}

// Ada is offered a place, Ben waits, and Cleo gets neither.
fn small_jury() -> Jury {
  var jury = jury_of("A B C", 3)
  jury.set_offers(1)
  jury.set_waiting_list(1)
  jury
}

// Saves the jury's notice, and checks that the file then holds it.
fn NoticeFile.post(edit self, jury: Jury) {
  results = Notice.new(jury, rank(jury.lanes, jury.candidates.size))
  @save("notice.txt", results, jury)
  expect io.read_text("notice.txt") == results.as_text()
}

test "an earlier run's notice is replaced, whoever was in it" (seed: u32, count: CandidateCount) {
  io.save("notice.txt", random_audition(seed, count).slow_notice() else "")
  var jury = jury_of("A/BCDEFGH", 8)
  jury.set_offers(1)
  var file = NoticeFile.new(jury)
  file.post(jury)
}

test "so is one whose names have been corrected since" {
  var jury = small_jury(), file = NoticeFile.new(jury)
  file.post(jury)

  // The notice has the fixed name.
  jury.rename_candidate(0, "Adah")
  file = NoticeFile.new(jury)
  file.post(jury)

  // It has the name that this run began with, and then one that this run saved.
  file = NoticeFile.new(jury)
  for name in ["Aida", "Ida"] {
    jury.rename_candidate(0, name)
    file.post(jury)
  }
}

test "a name may look like a part of the notice" {
  var jury = small_jury()
  jury.rename_candidate(each(0, 1), each("Waiting list", "1. J. S. Bach", "AUDITION RESULTS"))
  var file = NoticeFile.new(small_jury())
  file.post(jury)
  file = NoticeFile.new(small_jury())
  file.post(jury)
}

test "any other file is left alone, even a notice with a remark, or another jury's" {
  jury = small_jury()
  plain = "AUDITION RESULTS\n\nOffered a place\n  Ada\n\nWaiting list\n  1. Ben\n"
  others: List<Text> = [
    "shopping list",
    jury_json.encode(jury),
    report.as_text(jury, rank(jury.lanes, 3)),
    "AUDITION RESULTS\n",
    "Piano\n{plain}",
    "{plain}Reply by Friday.\n",
    plain.replace("Ada\n", "Ada\n  Reply by Friday.\n"),
    plain.replace("Ada", "Ada (accepted)"),
    plain.replace("Ben", "Ben (phoned)"),
    plain.replace("Ada", "Yan").replace("Ben", "Zed"),
  ]

  var file = NoticeFile.new(jury)
  for other in others.map(text => copy text.bytes) + [[0xff]] {
    io.save("notice.txt", other)
    expect file.post(jury) fails HoldsSomethingElse {}
    expect io.read("notice.txt") == other
  }
}

test "a byte that's added anywhere to a notice is never lost" (spot: u8, byte: u8) {
  var file = NoticeFile.new(small_jury())
  file.post(small_jury())
  var edited = io.read("notice.txt")
  edited.insert(spot % (edited.size + 1), byte)
  io.save("notice.txt", edited)
  expect file.post(small_jury()) fails HoldsSomethingElse {}
  expect io.read("notice.txt") == edited
}
