import io
import system { FakeDisk }
import ./app { App }
import ./jury { Jury }
import ./jury_json
import ./model { CandidateCount, jury_from, random_jury }
import ./notice { Notice }
import ./offers_model { random_audition }
import ./ranking { rank }
import ./report
import ./samples { jury_of }

with Fs, Disk, FileInfo, FileControl = FakeDisk.new()

fn drawn_report(seed: u32, count: Size) -> Text {
  jury = jury_from(random_jury(seed, count), count)
  report.as_text(jury, rank(jury.lanes, count))
}

// It's opened with a jury that's never drawn, since its order isn't fixed.
fn ranking_file() -> DocumentFile {
  DocumentFile.new(:ranking, "ranking.txt", "ranking.txt", App.new(Jury.new()).sheet)
}

test "any jury's ranking is replaced after a yes, and not before" (
  seed: u32,
  count: CandidateCount,
) {
  theirs = drawn_report(seed, count) + each("", "A note")
  io.save("ranking.txt", theirs)
  var file = ranking_file()
  contents: Contents = Frozen.of(copy theirs.bytes)
  expect file.save("new", none) fails Refusal.holds_different_version(contents)
  expect io.read_text("ranking.txt") == theirs

  file.save("new", contents)
  expect io.read_text("ranking.txt") == "new"
}

test "a document that only quotes from a ranking is left alone" (seed: u32, cut: u16) {
  text = drawn_report(seed, 4)
  (quotable, _) = text.cut_text("THE JUDGES' LANES")
  document = each(text.first_bytes(cut % quotable.size) + " was read out.\n", "Minutes\n{text}")
  io.save("ranking.txt", document)
  var file = ranking_file()
  expect file.save("new", none) fails Refusal.holds_something_else
  expect io.read_text("ranking.txt") == document
  expect not file.is_out_of_date(App.new(Jury.new()).sheet)
}

test "the notice goes beside the ranking, with -notice before the last dot of its name" {
  expect notice_path("ranking.txt")?.display() == "./ranking-notice.txt"
  expect notice_path("piano.final.txt")?.display() == "./piano.final-notice.txt"
  expect notice_path("2027.spring/piano")?.display() == "2027.spring/piano-notice"
  expect notice_path("../.piano")?.display() == "../-notice.piano"
  expect notice_path("/piano.")?.display() == "/piano-notice."
  expect notice_path("..") is none
}

// Ada is offered a place, Ben waits, and Cleo gets neither.
fn small_jury() -> Jury {
  var jury = jury_of("A B C", 3)
  jury.set_offers(1)
  jury.set_waiting_list(1)
  jury
}

fn notice_file(take at_opening: Jury) -> DocumentFile {
  DocumentFile.new(:notice, "notice.txt", "notice.txt", App.new(at_opening).sheet)
}

// Saves the jury's notice, and checks that the file then holds it.
fn DocumentFile.post(edit self, jury: Jury, approved: Contents? = none) {
  text = Notice.new(jury, rank(jury.lanes, jury.candidates.size)).as_text()
  @save(text, approved)
  expect io.read_text("notice.txt") == text
}

// Puts these bytes in the file, and checks that they're replaced after a yes, and not before.
fn DocumentFile.check_asks(edit self, jury: Jury, bytes: [u8]) {
  io.save("notice.txt", bytes)
  contents: Contents = Frozen.of(copy bytes)
  expect @post(jury) fails Refusal.holds_different_version(contents)
  expect io.read("notice.txt") == bytes
  @post(jury, contents)
}

// Checks that these bytes aren't replaced, even after a yes.
fn DocumentFile.check_refuses(edit self, jury: Jury, bytes: [u8]) {
  io.save("notice.txt", bytes)
  for approved in [none, some(Frozen.of(copy bytes))] {
    expect @post(jury, approved) fails Refusal.holds_something_else
    expect io.read("notice.txt") == bytes
  }
}

test "another notice is replaced after a yes, whoever was in it" (
  seed: u32,
  count: CandidateCount,
) {
  var jury = small_jury()
  jury.rename_candidate(0, "Zoe")
  var file = notice_file(jury)
  if random_audition(seed, count).slow_notice() is some(theirs) { file.check_asks(jury, theirs) }
}

test "a correction needs no yes if the notice is as this run found it or last saved it" {
  var jury = small_jury(), file = notice_file(jury)
  file.post(jury)
  earlier = io.read("notice.txt")

  jury.rename_candidate(0, "Adah")
  file = notice_file(jury)
  file.check_asks(jury, earlier)

  file = notice_file(jury)
  for name in ["Aida", "Ida"] {
    jury.rename_candidate(0, name)
    file.post(jury)
  }
}

test "a name may look like a part of the notice" {
  var jury = small_jury()
  jury.rename_candidate(each(0, 1), each("Waiting list", "1. J. S. Bach", "AUDITION RESULTS"))
  var file = notice_file(small_jury())
  file.post(jury)
  file = notice_file(small_jury())
  file.post(jury)
}

const plain = "AUDITION RESULTS\n\nOffered a place\n  Ada\n\nWaiting list\n  1. Ben\n"

test "a notice with a remark, or another jury's, needs a yes" {
  others: List<Text> = [
    "AUDITION RESULTS\n",
    "{plain}Reply by Friday.\n",
    plain.replace("Ada\n", "Ada\n  Reply by Friday.\n"),
    plain.replace("Ada", "Ada (accepted)"),
    plain.replace("Ben", "Ben (phoned)"),
    plain.replace("Ada", "Yan").replace("Ben", "Zed"),
  ]

  var file = notice_file(small_jury())
  for other in others { file.check_asks(small_jury(), other) }
}

test "any other file is left alone" {
  jury = small_jury()
  others: List<Text> = [
    "shopping list",
    jury_json.encode(jury),
    report.as_text(jury, rank(jury.lanes, 3)),
    "Piano\n{plain}",
  ]

  var file = notice_file(jury)
  for other in others.map(text => copy text.bytes) + [[0xff]] { file.check_refuses(jury, other) }
}

test "a byte that's added anywhere to a notice is never lost without a yes" (spot: u8, byte: u8) {
  var file = notice_file(small_jury())
  file.post(small_jury())
  var edited = io.read("notice.txt")
  edited.insert(spot % (edited.size + 1), byte)
  if edited.starts_with("AUDITION RESULTS\n") or edited.starts_with("AUDITION RESULTS\r\n") {
    file.check_asks(small_jury(), edited)
  } else {
    file.check_refuses(small_jury(), edited)
  }
}
