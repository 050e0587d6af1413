// What the program says about the ranking and the notice.
pub const ranking_saved = "The final ranking is saved in ranking.txt."

pub const ranking_question =
  "ranking.txt holds a different ranking, or has been edited. Replace it?"

pub const ranking_warning = "jury: ranking.txt doesn't match the jury."

pub const notice_saved = "The notice is saved in ranking-notice.txt."

pub const notice_question =
  "ranking-notice.txt holds a different notice, or has been edited. Replace it?"

pub const notice_refused = "The notice wasn't saved: ranking-notice.txt holds something else"
pub const notice_warning = "jury: ranking-notice.txt doesn't match the jury."
