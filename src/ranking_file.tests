import io
import system { FakeDisk }
import ./app { App }
import ./document_file { Refusal }
import ./jury { Jury }
import ./model { CandidateCount, jury_from, random_jury }
import ./ranking { rank }

with Fs, Disk, FileInfo, FileControl = FakeDisk.new()

fn drawn_report(seed: u32, count: Size) -> Text {
  jury = jury_from(random_jury(seed, count), count)
  report.as_text(jury, rank(jury.lanes, count))
}

// It's opened with a jury that's never drawn, since its order isn't fixed.
fn opened_file() -> RankingFile { RankingFile.new("ranking.txt", App.new(Jury.new()).sheet) }

test "any jury's ranking is replaced after a yes, and not before" (
  seed: u32,
  count: CandidateCount,
) {
  theirs = drawn_report(seed, count) + each("", "A note")
  io.save("ranking.txt", theirs)
  var file = opened_file()
  contents: Contents = Frozen.of(copy theirs.bytes)
  expect file.save("new", none) fails Refusal.holds_different_version(contents)
  expect io.read_text("ranking.txt") == theirs

  file.save("new", contents)
  expect io.read_text("ranking.txt") == "new"
}

test "a document that only quotes from a ranking is left alone" (seed: u32, cut: u16) {
  text = drawn_report(seed, 4)
  (quotable, _) = text.cut_text("THE JUDGES' LANES")
  document = each(text.first_bytes(cut % quotable.size) + " was read out.\n", "Minutes\n{text}")
  io.save("ranking.txt", document)
  var file = opened_file()
  expect file.save("new", none) fails Refusal.holds_something_else
  expect io.read_text("ranking.txt") == document and read("ranking.txt") is none
}
