// The file that the notice of the results is saved in.
import system { Setting }
import ./document_file { Contents }
import ./notice { Notice }
import ./plain_file
import ./worksheet { Worksheet }

// Returns none if the ranking's path doesn't end in a name, as ".." doesn't.
pub fn beside(ranking: Setting) -> Path? {
  ranking_path: Path = "{ranking}"
  ranking_name = "{try ranking_path.name()}"
  at = ranking_name.find_last('.') else ranking_name.size
  ranking.parent_folder().inside("{ranking_name[..at]}-notice{ranking_name[at..]}")
}

// Returns the name that the chair knows the file by.
pub fn name_of(path: Path) -> Text { path.display().trim_prefix("./") }

pub type NoticeFile {
  // The jury as this run found it.
  at_opening: Worksheet,
  last_saved: Frozen<Text>? = none,
}

pub fn NoticeFile.new(take at_opening: Worksheet) -> NoticeFile { NoticeFile { at_opening } }

pub fn NoticeFile.save(edit self, path: Path, results: Notice, approved: Contents?) {
  text = results.as_text()
  document_file.save(path, text, approved, notice.is_notice, bytes => @is_earlier_work(bytes))
  @last_saved = Frozen.of(text)
}

// Returns whether this is one of the jury's own notices, with nothing added or changed.
fn NoticeFile.is_earlier_work(self, bytes: [u8]) -> Bool {
  @last_saved is some(saved) and bytes == saved.value or is_notice_of(@at_opening, bytes)
}

// Returns whether the file holds a notice that isn't the jury's as it stands.
pub fn is_out_of_date(path: Path, sheet: Worksheet) -> Bool {
  plain_file.read(path) is some(bytes)
    and notice.is_notice(bytes)
    and not is_notice_of(sheet, bytes)
}

// No file matches a jury that has no notice to save.
fn is_notice_of(sheet: Worksheet, bytes: [u8]) -> Bool {
  results = Notice.new(sheet.jury.value, sheet.ranking) catch _ { return false }
  bytes == results.as_text()
}
