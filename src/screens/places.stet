// The screen with the combined order, where selecting two candidates explains their positions.
import extra/term_ui as ui
import extra/tui { Style }
import /src/app { App }
import /src/explanation
import /src/report
import /src/tie_rule
import ./widgets { Row }

pub fn show(edit app: App) {
  ui.row(() => {
    widgets.row_panel("Combined order", rows(app), true, :weighted(2))
    ui.panel("Why", width: :weighted(3), padding: (1, 0), border_style: widgets.muted, () => {
      // A new pair is shown from the top.
      ui.scroll("why {app.selected}", takes_focus: false, () => show_reasons(app))
    })
  })

  widgets.key_hints([("Enter", "select"), ("Esc", "clear selection"), ("PgUp PgDn", "scroll")])

  if app.jury().candidates.is_empty() { return }
  if widgets.arrow_step() is some(step) { app.step_through(app.in_ranked_order(), step) }
  if ui.is_pressed(:enter) or ui.is_pressed(:char(' ')) { app.toggle_selection() }
  if ui.is_pressed(:escape) { app.selected.clear() }
}

fn rows(app: App) -> List<Row> {
  places = app.sheet.ranking.places
  helped = tie_rule.helped(app.sheet.ranking)
  var rows = List<Row>()
  for at, candidate in app.in_ranked_order() {
    if at == places.size {
      widgets.add_heading(edit rows, "Not ranked by any judge", widgets.muted)
    }

    is_selected = app.selected.has(candidate)
    number = if at < places.size { widgets.place_number(at, helped.has(candidate)) } else { "   " }
    rows.push(Row {
      text: "{if is_selected { "●" } else { " " }}{number} {app.jury().name(candidate)}",
      style: if is_selected { widgets.accent } else { Style {} },
      has_cursor: candidate == app.candidate,
    })
  }

  if not helped.is_empty() { widgets.add_tie_rule_legend(edit rows) }
  rows
}

fn show_reasons(app: App) {
  lines: List<Text> = match app.selected {
    [a, b] => explanation.of_pair(app.jury(), app.sheet.ranking, a, b)
    [first] => ["Now select someone to compare with {app.jury().name(first)}."]
    else => ["Select two candidates to see why they stand where they do.", ""]
      + report.summary(app.jury(), app.sheet.ranking)
  }

  for at, line in lines { ui.text(line, style: Style { bold: at == 0 }) }
}
