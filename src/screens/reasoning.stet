// The screen that shows the whole report, just as it would be saved.
import extra/term_ui as ui
import extra/tui { Style }
import /src/app { App, ReportLine }
import ./widgets

pub fn show(app: App) {
  lines = app.screen_text.report
  ui.panel("Reasoning", padding: (1, 0), border_style: widgets.accent, () => {
    ui.scroll_list("report", lines.size, at => {
      ui.text(lines[at].text, style: if lines[at].is_title { widgets.accent } else { Style {} })
    })
  })

  widgets.key_hints([("PgUp PgDn", "scroll"), ("n p", "next or previous section")])

  if widgets.arrow_step() is some(step) { ui.scroll_by("report", step) }
  if ui.is_pressed(:char('n')) { go_to_section(lines, is_forward: true) }
  if ui.is_pressed(:char('p')) { go_to_section(lines, is_forward: false) }
}

fn go_to_section(lines: [ReportLine], is_forward: Bool) {
  (top, _) = ui.visible_items("report")
  var titles = List<Size>()
  for at, line in lines {
    if line.is_title { titles.push(at) }
  }

  target = if is_forward {
    titles.first_where(at => at > top)
  } else {
    titles.last_where(at => at < top)
  }

  ui.scroll_to("report", target else return)
}
