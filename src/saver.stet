// Saves the ranking and the notice, and tells the chair what became of them.
import cli
import io
import system
import ./app { App }
import ./document { Document }
import ./document_file { Contents, DocumentFile, Refusal }
import ./jury { Jury }
import ./notice { Notice }
import ./worksheet { Worksheet }

// The notice has no file if the ranking's path gives it no name.
pub type Saver { ranking: DocumentFile, notice: DocumentFile? }
  claim @ranking.document is :ranking
  claim if @notice is some(file) { file.document is :notice }

pub fn Saver.new(ranking: cli.File, at_opening: Worksheet) -> Saver {
  Saver {
    ranking: DocumentFile.new(:ranking, ranking.path(), ranking.text(), at_opening),
    notice: document_file.notice_path(ranking.setting())
      .map(path => DocumentFile.new(:notice, path, path.display(), at_opening)),
  }
}

// Leaves a message that says how it went, or opens a dialog if the chair has to be asked first.
pub fn Saver.save(edit self, edit app: App, document: Document, approved: Contents?) {
  // Saving one document doesn't save the other, or anything else.
  claim never uses files except [DocumentFile.save]
  claim before DocumentFile.save(file, _, _) { file.document == document }

  // What's saved is the notice of the jury as it stands.
  claim before DocumentFile.save(_, text, _) {
    if document is :notice {
      text == Notice.new(old app.sheet.jury.value, old app.sheet.ranking.value).as_text()
    }
  }

  if document is :ranking and app.sheet.ranking.places.is_empty() {
    app.message = "There's no ranking to save yet."
    return
  }

  not_saved = "The {document.name} wasn't saved"
  text = document.as_text(app.sheet) catch refusal {
    app.message = "{not_saved}: {refusal.message}"
    return
  }

  edit file = @file_for(document) else {
    app.message = "{not_saved}: {@ranking.name} isn't the name of a file."
    return
  }

  file.save(text, approved) catch e {
    reason = match e {
      io.Error(problem) => file.describe(problem)
      Refusal(:holds_something_else) => "{file.name} holds something else.{advice(document)}"
      Refusal(:holds_different_version(contents)) => {
        return app.open_dialog(:confirm_replacing(document, file.name, contents))
      }
    }

    app.message = "{not_saved}: {reason}"
    return
  }

  app.message = "The {title(document, app.jury())} is saved in {file.name}."
}

fn Saver.file_for(self, document: Document) -> edit DocumentFile? {
  match document {
    :ranking => @ranking
    :notice => @notice
  }
}

// The chair can name another file for the ranking, but doesn't choose the notice's name.
table advice(document: Document) -> Str {
  :ranking => ""
  :notice  => " Move or delete it first."
}

fn title(document: Document, jury: Jury) -> Str {
  match document {
    :ranking if jury.unfinished_judges().is_empty() => "final ranking"
    :ranking => "provisional ranking"
    :notice => "notice"
  }
}

pub fn Saver.warn_if_out_of_date(self, sheet: Worksheet) {
  for document in Document.all {
    file = @file_for(document) else continue
    is_out_of_date = file.is_out_of_date(sheet) catch e {
      Log.line("jury: {e}")
      continue
    }

    if is_out_of_date {
      (name, keys) = (system.unquoted_line(file.name), system.unquoted_line(document.keys))
      Log.line("jury: {name} doesn't match the jury. To save it again, run this and press {keys}.")
    }
  }
}
