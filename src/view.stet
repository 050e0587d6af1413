// What the screen shows, and what each key does. The view runs again after every key, so the state
// changes only inside a handler.
import extra/term_ui as ui
import extra/tui { Style }
import ./app { App }

pub fn show(edit app: App) {
  // A notice lasts until the next key.
  ui.intercept_keys(_ => {
    app.notice.clear()
    false
  })

  ui.panel("Candidates", height: :fill, () => {
    for candidate in app.jury.candidates { ui.label(candidate.name) }
  })

  if ui.is_pressed(:char('a'), help: "add") { app.typed_name = "" }
  if ui.is_pressed(:char('q'), help: "quit") { ui.quit() }

  ui.label(app.notice, style: Style { color: :yellow, bold: true })
  ui.key_help()
  if app.typed_name is not none { name_dialog(edit app) }
}

fn name_dialog(edit app: App) {
  ui.dialog("name", "New candidate", () => {
    if edit app.typed_name is some(typed) and ui.text_input("name", edit typed) {
      app.submit_name()
    }

    if ui.is_pressed(:escape, help: "close") { app.typed_name = none }
  })
}
