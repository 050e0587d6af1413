// What surrounds every screen. The view runs again after every key, so the state changes only
// inside a handler.
import extra/term_ui as ui
import extra/tui { Run, Style }
import ./app { App, Screen }
import ./screens/lanes
import ./screens/offers
import ./screens/pairs
import ./screens/places
import ./screens/reasoning
import ./screens/roster
import ./screens/widgets

pub fn show(edit app: App) {
  // A message lasts until the next key.
  ui.intercept_keys(_ => {
    app.message.clear()
    false
  })

  header(app)
  if app.save_problem is some(problem) {
    ui.text("Not saved: {problem}", style: Style { color: :red, bold: true })
  }

  match app.screen {
    :roster => roster.show(edit app)
    :lanes => lanes.show(edit app)
    :places => places.show(edit app)
    :pairs => pairs.show(edit app)
    :reasoning => reasoning.show(app)
    :offers => offers.show(edit app)
  }

  for screen in Screen.all {
    if ui.is_pressed(:char(screen.key)) { app.open(screen) }
  }

  if ui.is_pressed(:char('u')) { app.undo() }
  if ui.is_pressed(:char('q')) { ui.quit() }

  if app.message.is_empty() or app.screen is :offers {
    widgets.key_hints([("↑↓←→", "cursor"), ("u", "undo"), ("s", "save the ranking"), ("q", "quit")])
  }

  if not app.message.is_empty() { ui.text(app.message, style: widgets.warning) }

  roster.show_dialog(edit app)
  offers.show_dialog(edit app)
}

// Draws the question over the screen. Returns none until the chair has said yes or no.
pub fn ask_to_replace(document: Str, file_name: Str) -> Bool? {
  var answer: Bool? = none
  ui.dialog("replace", "Save the {document}", width: :fit, () => {
    ui.text("{file_name} holds a different {document}, or has been edited. Replace it?")
    if ui.is_pressed(:char('y')) { answer = true }
    if ui.is_pressed(:char('n')) or ui.is_pressed(:escape) { answer = false }
    widgets.key_hints([("y", "replace it"), ("n", "leave it")])
  })

  answer
}

fn header(app: App) {
  var runs: List<Run> = [Run { text: "The Jury's Ranking", style: Style { bold: true } }]
  for screen in Screen.all {
    style = if screen == app.screen { Style { ..widgets.accent, reverse: true } } else { Style {} }
    runs.push(Run { text: " {screen.key} {screen.title} ", style })
  }

  ui.styled_text(runs, wraps: false)
}
