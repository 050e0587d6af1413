// What surrounds every screen. The view runs again after every key, so the state changes only
// inside a handler.
import extra/term_ui as ui
import ./app { App }
import ./screens/roster
import ./screens/widgets

pub fn show(edit app: App) {
  // A notice lasts until the next key.
  ui.intercept_keys(_ => {
    app.notice.clear()
    false
  })

  roster.show(edit app)
  if ui.is_pressed(:char('u')) { app.undo() }
  if ui.is_pressed(:char('q')) { ui.quit() }

  if app.notice.is_empty() {
    widgets.key_hints([("u", "undo"), ("q", "quit")])
  } else {
    ui.text(app.notice, style: widgets.warning)
  }

  roster.show_dialog(edit app)
}
