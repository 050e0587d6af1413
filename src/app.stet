// The state of the interface, and what the chair can do to it. This module knows nothing about the
// terminal.
import ./jury { Jury }

pub type App {
  pub readonly jury: Jury,
  // The name that's being typed, while its dialog is open.
  pub typed_name: Text? = none,
  // What the last key led to, if that needs saying.
  pub notice: Text = "",
}

pub fn App.new(take jury: Jury) -> App { App { jury } }

// The dialog stays open for the next name, until an empty one is entered.
pub fn App.submit_name(edit self) {
  typed = @typed_name else return
  if typed.is_empty() {
    @typed_name = none
    return
  }

  @jury.add_candidate(typed) catch refusal {
    @notice = refusal.message
    return
  }

  @typed_name = ""
}
