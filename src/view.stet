// What surrounds every screen. The view runs again after every key, so the state changes only
// inside a handler.
import extra/term_ui as ui
import extra/tui { Run, Style }
import ./app { App, SaveRequest, Screen }
import ./document { Document }
import ./document_file { Contents }
import ./screens/lanes
import ./screens/offers
import ./screens/pairs
import ./screens/places
import ./screens/reasoning
import ./screens/roster
import ./screens/widgets

pub fn show(edit app: App) {
  // A message lasts until the next key.
  ui.intercept_keys(_ => {
    app.message.clear()
    false
  })

  header(app)
  if app.save_problem is some(problem) {
    ui.text("Not saved: {problem}", style: Style { color: :red, bold: true })
  }

  match app.screen {
    :roster => roster.show(edit app)
    :lanes => lanes.show(edit app)
    :places => places.show(edit app)
    :pairs => pairs.show(edit app)
    :reasoning => reasoning.show(app)
    :offers => offers.show(edit app)
  }

  for screen in Screen.all {
    if ui.is_pressed(:char(screen.key)) { app.open(screen) }
  }

  if ui.is_pressed(:char('u')) { app.undo() }
  if ui.is_pressed(:char('s')) { app.save_request = SaveRequest { document: :ranking } }
  if ui.is_pressed(:char('q')) { ui.quit() }

  if app.message.is_empty() or keeps_hints_with_message(app.screen) {
    widgets.key_hints([("↑↓←→", "cursor"), ("u", "undo"), ("s", "save the ranking"), ("q", "quit")])
  }

  if not app.message.is_empty() { ui.text(app.message, style: widgets.warning) }

  show_dialog(edit app)
}

// A message usually takes the place of the last line of hints. The chair finishes on the Offers
// screen, though, and once the notice is saved still needs the keys to save the ranking and quit.
fn keeps_hints_with_message(screen: Screen) -> Bool { screen is :offers }

fn show_dialog(edit app: App) {
  match app.dialog else return {
    :add_name => roster.name_dialog(edit app, "New {app.role.name}")
    :rename => roster.name_dialog(edit app, "Rename the {app.role.name}")
    :confirm_fixing => roster.fixing_dialog(edit app)
    :confirm_removal => roster.removal_dialog(edit app)
    :set_number(asked) => offers.number_dialog(edit app, asked)
    :confirm_replacing(document, file_name, contents) => {
      replacing_dialog(edit app, document, file_name, contents)
    }
  }
}

fn replacing_dialog(edit app: App, document: Document, file_name: Str, contents: Contents) {
  ui.dialog("replace", "Save the {document.name}", width: :fit, () => {
    ui.text("{file_name} holds a different {document.name}, or has been edited. Replace it?")
    is_yes = widgets.yes_or_no("replace it", "leave it") else return
    app.close_dialog()
    if is_yes {
      app.save_request = SaveRequest { document, approved: contents }
    } else {
      app.message = "The {document.name} wasn't saved."
    }
  })
}

fn header(app: App) {
  var runs: List<Run> = [Run { text: "The Jury's Ranking", style: Style { bold: true } }]
  for screen in Screen.all {
    style = if screen == app.screen { Style { ..widgets.accent, reverse: true } } else { Style {} }
    runs.push(Run { text: " {screen.key} {screen.title} ", style })
  }

  ui.styled_text(runs, wraps: false)
}
