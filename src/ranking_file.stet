// The file that the final ranking is saved in.
import io
import ./plain_file
import ./report

pub data HoldsSomethingElse {}

// Replaces an earlier ranking, but nothing else, in case the wrong file was named.
pub fn save(path: Path, text: Str) {
  io.update(path, existing => {
    if existing is some(bytes) and not bytes.is_empty() and not report.is_report(bytes) {
      fail HoldsSomethingElse {}
    }

    copy text.bytes
  })
}

// Returns the ranking that was saved before, if there is one.
pub fn read(path: Path) -> List<u8>? {
  bytes = try plain_file.read(path)
  if report.is_report(bytes) { bytes } else { none }
}
