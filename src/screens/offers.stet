// The screen that says who is offered a place and who waits, and where candidates withdraw.
import extra/term_ui as ui
import extra/tui { Style }
import /src/app { App }
import ./widgets { Row }

pub fn show(edit app: App) {
  ui.with_size((_, height) => {
    // However many are borderline, their names mustn't push the groups off the screen.
    ui.scroll("summary", takes_focus: false, height: :at_most(height / 3), () => {
      for line in app.announcement.lines { ui.text(line) }
    })

    offers = app.jury().offers.with_noun("offer", "offers")
    widgets.row_panel("{offers}, and a waiting list of {app.jury().waiting_list}", rows(app), true)
  })

  widgets.key_hints([("x", "withdraw or reinstate"), ("PgUp PgDn", "scroll")])
  handle_keys(edit app)
}

fn rows(app: App) -> List<Row> {
  var rows = List<Row>()
  for group in app.announcement.groups {
    widgets.add_heading(edit rows, group.title, Style { bold: true })
    for entry in group.entries {
      number = entry.place.map(at => "{at + 1}") else ""
      rows.push(Row {
        text: "{number.pad_start(3)} {entry.text}",
        has_cursor: entry.candidate == app.candidate,
      })
    }
  }

  rows
}

fn handle_keys(edit app: App) {
  shown = app.announcement.groups.flat_map(group => group.entries.map(entry => entry.candidate))
  if widgets.arrow_step() is some(step) and not shown.is_empty() { app.step_through(shown, step) }

  // Until the order is fixed, the refusal is given even if there are no candidates yet.
  if ui.is_pressed(:char('x')) and not (shown.is_empty() and app.jury().is_order_fixed) {
    candidate = app.candidate
    _ = app.change(jury => jury.toggle_withdrawal(candidate))
  }
}
