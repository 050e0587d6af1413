// The file that the final ranking is saved in.
import ./document_file { Contents }
import ./plain_file
import ./report
import ./worksheet { Worksheet }

pub type RankingFile {
  path: Path,
  // The jury as this run found it. Its report is slow to write, so that waits until it's needed.
  at_opening: Worksheet,
  last_saved: Frozen<Text>? = none,
}

pub fn RankingFile.new(path: Path, take at_opening: Worksheet) -> RankingFile {
  RankingFile { path, at_opening }
}

pub fn RankingFile.save(edit self, take text: Text, approved: Contents?) {
  document_file.save(@path, text, approved, report.is_report, bytes => @is_earlier_work(bytes))
  @last_saved = Frozen.of(text)
}

// Returns whether this is one of the jury's own rankings, with nothing added or changed.
fn RankingFile.is_earlier_work(self, bytes: [u8]) -> Bool {
  @last_saved is some(saved) and bytes == saved.value
    or bytes == report.as_text(@at_opening.jury.value, @at_opening.ranking)
}

// Returns the ranking that was saved before, if there is one.
pub fn read(path: Path) -> List<u8>? {
  bytes = try plain_file.read(path)
  if report.is_report(bytes) { bytes } else { none }
}
