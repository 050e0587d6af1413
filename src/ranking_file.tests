import system { FakeDisk }
import ./model { CandidateCount, lane_from, random_jury }
import ./ranking { rank }
import ./samples { jury_with }

with Fs, Disk, FileInfo, FileControl = FakeDisk.new()

fn drawn_report(seed: u32, count: Size) -> Text {
  jury = jury_with(random_jury(seed, count).map(scores => lane_from(scores)), count)
  report.as_text(jury, rank(jury.lanes, count))
}

test "any jury's ranking is replaced" (seed: u32, count: CandidateCount) {
  io.save("ranking.txt", drawn_report(seed, count))
  save("ranking.txt", "new")
  expect io.read_text("ranking.txt") == "new"
}

test "a document that only quotes from a ranking is left alone" (seed: u32, cut: u16) {
  text = drawn_report(seed, 4)
  (quotable, _) = text.cut_text("THE JUDGES' LANES")
  document = each(text.first_bytes(cut % quotable.size) + " was read out.\n", "Minutes\n{text}")
  io.save("ranking.txt", document)
  expect save("ranking.txt", "new") fails HoldsSomethingElse {}
  expect io.read_text("ranking.txt") == document and read("ranking.txt") is none
}
