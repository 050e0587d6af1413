// The file that the final ranking is saved in.
import io
import ./plain_file
import ./report
import ./worksheet { Worksheet }

// What was found in the file. The interface copies its state at every key, so this is shared.
pub type Contents = Frozen<List<u8>>

pub type Refusal = holds_something_else | holds_different_ranking(Contents)

pub type RankingFile {
  path: Path,
  // The jury as this run found it. Its report is slow to write, so that waits until it's needed.
  at_opening: Worksheet,
  last_saved: Frozen<Text>? = none,
}

pub fn RankingFile.new(path: Path, take at_opening: Worksheet) -> RankingFile {
  RankingFile { path, at_opening }
}

// `approved` is what the chair has just agreed to replace, if anything. It's compared during the
// save, since the file may have changed while they were deciding.
pub fn RankingFile.save(edit self, take text: Text, approved: Contents?) {
  io.update(@path, existing => {
    if existing is some(bytes) and not bytes.is_empty() {
      if not report.is_report(bytes) { fail Refusal.holds_something_else }
      if not (approved?.value == bytes or @is_own_work(bytes, text)) {
        fail Refusal.holds_different_ranking(Frozen.of(copy bytes))
      }
    }

    copy text.bytes
  })

  @last_saved = Frozen.of(text)
}

// Returns whether this is one of the jury's own rankings, with nothing added or changed.
fn RankingFile.is_own_work(self, bytes: [u8], current: Str) -> Bool {
  bytes == current
    or @last_saved is some(saved) and bytes == saved.value
    or bytes == report.as_text(@at_opening.jury.value, @at_opening.ranking)
}

// Returns the ranking that was saved before, if there is one.
pub fn read(path: Path) -> List<u8>? {
  bytes = try plain_file.read(path)
  if report.is_report(bytes) { bytes } else { none }
}
