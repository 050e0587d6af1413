// The two documents that the chair can save.
import ./notice { Notice }
import ./report
import ./worksheet { Worksheet }

// `keys` are those that save it, from the screen that the program opens on.
pub table Document | keys: Str {
  ranking          | "s"
  notice           | "6 and p"
}

// Fails if this is the notice, and the jury has none to save.
pub fn Document.as_text(self, sheet: Worksheet) -> Text {
  match self {
    :ranking => report.as_text(sheet.jury.value, sheet.ranking)
    :notice => Notice.new(sheet.jury.value, sheet.ranking).as_text()
  }
}

// Returns whether the bytes are a document of this kind, even another jury's or an edited one.
pub fn Document.recognizes(self, bytes: [u8]) -> Bool {
  match self {
    :ranking => report.is_report(bytes)
    :notice => notice.is_notice(bytes)
  }
}

// Returns whether the bytes are exactly this jury's document. None match a jury that has none.
pub fn Document.matches(self, sheet: Worksheet, bytes: [u8]) -> Bool {
  text = @as_text(sheet) catch _ { return false }
  bytes == text
}
