// The file that the ranking or the notice is saved in. Someone may have edited it on the disk, or
// put another jury's there.
import io
import system { Setting }
import ./document { Document }
import ./plain_file
import ./worksheet { Worksheet }

// What was found in the file. The interface copies its state at every key, so this is shared.
pub type Contents = Frozen<List<u8>>

pub type Refusal = holds_something_else | holds_different_version(Contents)

pub type DocumentFile {
  pub readonly document: Document,
  path: Path,
  // The name that the chair knows the file by.
  pub readonly name: Text,
  // The jury as this run found it. Its report is slow to write, so that waits until it's needed.
  at_opening: Worksheet,
  last_saved: Frozen<Text>? = none,
}

pub fn DocumentFile.new(
  document: Document,
  path: Path,
  name: Str,
  take at_opening: Worksheet,
) -> DocumentFile {
  DocumentFile { document, path, name: as_chair_knows_it(document, name), at_opening }
}

// Returns none if the ranking's path doesn't end in a name, as ".." doesn't.
pub fn notice_path(ranking: Setting) -> Path? {
  ranking_path: Path = "{ranking}"
  ranking_name = "{try ranking_path.name()}"
  at = ranking_name.find_last('.') else ranking_name.size
  ranking.parent_folder().inside("{ranking_name[..at]}-notice{ranking_name[at..]}")
}

// Takes text that begins with the file's path. The ranking's is shown as the chair typed it. The
// notice's is built from a folder, which puts "./" in front of a plain name, so that's left out.
fn as_chair_knows_it(document: Document, text: Str) -> Text {
  if document is :notice { text.trim_prefix("./") } else { text }
}

pub fn DocumentFile.describe(self, problem: io.Error) -> Text {
  as_chair_knows_it(@document, problem.unquoted())
}

// Replaces a document of the same kind if it's exactly this text, or is this jury's earlier work,
// or is what the chair has just `approved` replacing. That's compared during the save, since the
// file may have changed while they were deciding.
pub fn DocumentFile.save(edit self, take text: Text, approved: Contents?) {
  io.update(@path, existing => {
    if existing is some(bytes) and not bytes.is_empty() {
      if not @document.recognizes(bytes) { fail Refusal.holds_something_else }
      if not (approved?.value == bytes or bytes == text or @is_earlier_work(bytes)) {
        fail Refusal.holds_different_version(Frozen.of(copy bytes))
      }
    }

    copy text.bytes
  })

  @last_saved = Frozen.of(text)
}

// Returns whether this is one of the jury's own documents, with nothing added or changed.
fn DocumentFile.is_earlier_work(self, bytes: [u8]) -> Bool {
  @last_saved is some(saved) and bytes == saved.value or @document.matches(@at_opening, bytes)
}

// Returns whether the file holds a document of its kind that isn't the jury's as it stands.
pub fn DocumentFile.is_out_of_date(self, sheet: Worksheet) -> Bool {
  plain_file.read(@path) is some(bytes)
    and @document.recognizes(bytes)
    and not @document.matches(sheet, bytes)
}
