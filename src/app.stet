// The state of the interface, and what the chair can do to it. This module knows nothing about the
// terminal.
import ./jury { Jury, Refusal }
import ./worksheet { Worksheet }

pub table Screen | key: Char | title: Str {
  roster         | '1'       | "Roster"
  lanes          | '2'       | "Lanes"
}

pub type Role = candidate | judge

pub type Dialog = add_name | rename | confirm_fixing

pub type App {
  pub readonly sheet: Worksheet,
  pub screen: Screen,
  // The cursor is on one candidate and one judge. Each is 0 while there are none.
  pub candidate: Size = 0,
  pub judge: Size = 0,
  // Which of the roster's two lists takes the keys.
  pub role: Role = :candidate,
  pub dialog: Dialog? = none,
  pub typed_name: Text = "",
  // What the last key led to, if that needs saying.
  pub notice: Text = "",
  // Why the work isn't on the disk. This stays on the screen until a save succeeds.
  pub save_problem: Text? = none,
}

pub fn App.new(take jury: Jury) -> App {
  screen: Screen = if jury.is_order_fixed { :lanes } else { :roster }
  App { sheet: Worksheet.new(jury), screen }
}

pub fn App.jury(self) -> read Jury { @sheet.jury.value }

// Returns false if the change is refused, and the notice then says why.
pub fn App.change(edit self, action: fn(edit Jury) fails Refusal) -> Bool {
  @sheet.change(action) catch refusal {
    @notice = refusal.message
    return false
  }

  @keep_cursor_in_range()
  true
}

pub fn App.undo(edit self) {
  @notice = if @sheet.undo() { "Undone." } else { "There's nothing to undo." }
  @keep_cursor_in_range()
}

// Moves the cursor through all of the candidates, in the order that a screen shows them.
pub fn App.step_through(edit self, shown: [Size], step: Int) {
  at = shown.find(@candidate) else panic("a screen shows every candidate")
  @candidate = shown[stepped(at, step, shown.size)]
}

fn App.keep_cursor_in_range(edit self) {
  @candidate = stepped(@candidate, 0, @jury().candidates.size)
  @judge = stepped(@judge, 0, @jury().lanes.size)
}

// Moves a cursor through a list, and stops at either end.
pub fn stepped(at: Size, step: Int, count: Size) -> Size { Size(max(min(at + step, count - 1), 0)) }
