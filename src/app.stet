// The state of the interface, and what the chair can do to it. This module knows nothing about the
// terminal.
import ./document { Document }
import ./document_file { Contents }
import ./jury { Jury, Refusal }
import ./offers_wording { OffersWording }
import ./report
import ./worksheet { Worksheet }

pub table Screen | key: Char | title: Str {
  roster         | '1'       | "Roster"
  lanes          | '2'       | "Lanes"
  places         | '3'       | "Ranking"
  pairs          | '4'       | "Pairs"
  reasoning      | '5'       | "Reasoning"
  offers         | '6'       | "Offers"
}

pub type Role = candidate | judge

pub type Dialog =
  | add_name
  | rename
  | confirm_fixing
  | confirm_removal
  | set_number(Number)
  // Asks whether to replace the document's file, which held these contents.
  | confirm_replacing(document: Document, file_name: Text, contents: Contents)

// `approved` is what the chair has just agreed to replace, if they were asked.
pub data SaveRequest { document: Document, approved: Contents? = none }

// The two numbers that the Offers screen asks for.
pub table Number | title: Str {
  offers         | "Number of offers"
  waiting_list   | "Length of the waiting list"
}

pub data ReportLine { text: Text, is_title: Bool = false }

// The text that's too slow to write for every frame. Each part is empty unless its screen is open.
pub data ScreenText { report: List<ReportLine> = [], offers: OffersWording = OffersWording {} }

pub type App {
  pub readonly sheet: Worksheet,
  pub readonly screen: Screen,
  pub readonly screen_text: Frozen<ScreenText> = Frozen.of(ScreenText {}),
  // The cursor is on one candidate and one judge. Each is 0 while there are none.
  pub candidate: Size = 0,
  pub judge: Size = 0,
  // The grid of pairs also has a column, which is a position in the combined order.
  pub column: Size = 0,
  // Which of the roster's two lists takes the keys.
  pub role: Role = :candidate,
  // The candidates whose positions are being explained, who are two at most.
  pub selected: List<Size> = [],
  pub readonly dialog: Dialog? = none,
  // What's in the open dialog's field, if it has one.
  pub typed: Text = "",
  // The view touches no file, so that tests can run it with no disk. It leaves a request here
  // instead, and main carries that out before the next key.
  pub save_request: SaveRequest? = none,
  // What the last key led to, if that needs saying. It goes at the foot of the screen.
  pub message: Text = "",
  // Why the work isn't on the disk. This stays on the screen until a save succeeds.
  pub save_problem: Text? = none,
}
  // The report and the offers on show are never out of date.
  claim @screen_text == text_for(@screen, @sheet)

pub fn App.new(take jury: Jury) -> App {
  screen: Screen = if jury.is_order_fixed { :lanes } else { :roster }
  App { sheet: Worksheet.new(jury), screen }
}

pub fn App.jury(self) -> read Jury { @sheet.jury.value }

// Returns false if the change is refused, and the message then says why.
pub fn App.change(edit self, action: fn(edit Jury) fails Refusal) -> Bool {
  @sheet.change(action) catch refusal {
    @message = refusal.message
    return false
  }

  @screen_text = text_for(@screen, @sheet)
  @keep_cursor_in_range()
  true
}

pub fn App.undo(edit self) {
  @message = if @sheet.undo() {
    "Undone."
  } else if @sheet.is_undo_cut_short {
    "Undo can't go back past the adding of a late candidate who has been ranked."
  } else {
    "There's nothing to undo."
  }

  @screen_text = text_for(@screen, @sheet)
  @keep_cursor_in_range()
}

pub fn App.open(edit self, screen: Screen) {
  @screen = screen
  @screen_text = text_for(@screen, @sheet)
}

pub fn App.open_dialog(edit self, take dialog: Dialog, typed: Str = "") {
  (@dialog, @typed) = (dialog, typed)
}

pub fn App.close_dialog(edit self) { @dialog = none }

fn text_for(screen: Screen, sheet: Worksheet) -> Frozen<ScreenText> {
  Frozen.of(match screen {
    :reasoning => ScreenText { report: report_lines(sheet) }
    :offers => ScreenText { offers: OffersWording.new(sheet.jury.value, sheet.ranking) }
    :roster | :lanes | :places | :pairs => ScreenText {}
  })
}

fn report_lines(sheet: Worksheet) -> List<ReportLine> {
  var lines = List<ReportLine>()
  for section in report.sections(sheet.jury.value, sheet.ranking) {
    if not lines.is_empty() { lines.push(ReportLine { text: "" }) }
    lines.push(ReportLine { text: section.title, is_title: true })
    lines += section.lines.map(text => ReportLine { text })
  }

  lines
}

// Moves the cursor through all of the candidates, in the order that a screen shows them.
pub fn App.step_through(edit self, shown: [Size], step: Int) {
  at = shown.find(@candidate) else panic("a screen shows every candidate")
  @candidate = shown[stepped(at, step, shown.size)]
}

pub fn App.in_ranked_order(self) -> List<Size> {
  @sheet.ranking.with_unranked(@jury().candidates.size)
}

// A third candidate replaces the second, so that the first can be compared with each in turn.
pub fn App.toggle_selection(edit self) {
  if @selected.find(@candidate) is some(at) {
    @selected.remove(at)
  } else {
    @selected.truncate(1)
    @selected.push(@candidate)
  }
}

fn App.keep_cursor_in_range(edit self) {
  // Until the order is fixed, a change may give a candidate's number to someone else.
  if not @jury().is_order_fixed { @selected.clear() }
  count = @jury().candidates.size
  @selected.retain(candidate => candidate < count)
  @candidate = stepped(@candidate, 0, count)
  @column = stepped(@column, 0, count)
  @judge = stepped(@judge, 0, @jury().lanes.size)
}

// Moves a cursor through a list, and stops at either end.
pub fn stepped(at: Size, step: Int, count: Size) -> Size { Size(max(min(at + step, count - 1), 0)) }
