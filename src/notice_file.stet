// The file that the notice of the results is saved in.
import io
import system { Setting }
import ./jury { Jury }
import ./notice { Notice }
import ./plain_file
import ./worksheet { Worksheet }

pub type HoldsSomethingElse {}

// Returns none if the ranking's path doesn't end in a name, as ".." doesn't.
pub fn beside(ranking: Setting) -> Path? {
  ranking_path: Path = "{ranking}"
  ranking_name = "{try ranking_path.name()}"
  at = ranking_name.find_last('.') else ranking_name.size
  ranking.parent_folder().inside("{ranking_name[..at]}-notice{ranking_name[at..]}")
}

pub type NoticeFile {
  // A name may have been corrected since it went into a notice. These are the names that the
  // candidates had when this run began, and those that it has saved.
  earlier_names: Frozen<Set<Text>>,
}

pub fn NoticeFile.new(at_opening: Jury) -> NoticeFile {
  NoticeFile { earlier_names: Frozen.of(Set.of(at_opening.candidate_names())) }
}

// Replaces nothing but an empty file, or what could be an earlier notice of this jury's.
pub fn NoticeFile.save(edit self, path: Path, results: Notice, jury: Jury) {
  // This comes first, since a save can fail after it has replaced the file.
  named = results.offered + results.waiting
  @earlier_names.edit_value(names => names.extend(named))

  io.update(path, existing => {
    if existing is some(bytes) and not (bytes.is_empty() or @is_own_work(bytes, jury)) {
      fail HoldsSomethingElse {}
    }

    results.as_text().into_bytes()
  })
}

// The layout isn't enough, since a remark after a name reads as part of it.
fn NoticeFile.is_own_work(self, bytes: [u8], jury: Jury) -> Bool {
  names = notice.names_in(bytes.utf8() else return false) else return false
  names.all(name => {
    @earlier_names.has(name)
      or jury.candidates.any(entry => entry.name == name or entry.fixed_name == name)
  })
}

// Returns whether the file holds a notice that isn't the jury's as it stands.
pub fn is_out_of_date(path: Path, sheet: Worksheet) -> Bool {
  plain_file.read(path) is some(bytes)
    and notice.is_notice(bytes)
    and not is_notice_of(sheet, bytes)
}

// No file matches a jury that has no notice to save.
fn is_notice_of(sheet: Worksheet, bytes: [u8]) -> Bool {
  results = Notice.new(sheet.jury.value, sheet.ranking) catch _ { return false }
  bytes == results.as_text()
}

// Returns the name that the chair knows the file by.
pub fn name_of(path: Path) -> Text { path.display().trim_prefix("./") }
