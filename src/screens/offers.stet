// The screen that says who is offered a place and who waits, and where candidates withdraw.
import unicode
import extra/term_ui as ui
import extra/tui { Style }
import /src/app { App, Number, SaveRequest }
import /src/jury { Quota }
import ./widgets { Row }

pub fn show(edit app: App) {
  ui.with_size((_, height) => {
    // However many are borderline, their names mustn't push the groups off the screen.
    ui.scroll("summary", takes_focus: false, height: :at_most(height / 3), () => {
      for line in app.screen_text.offers.lines { ui.text(line) }
    })

    offers = app.jury().offers.with_noun("offer", "offers")
    widgets.row_panel("{offers}, and a waiting list of {app.jury().waiting_list}", rows(app), true)
  })

  widgets.key_hints([
    ("o", "offers"),
    ("w", "waiting list"),
    ("x", "withdraw or reinstate"),
    ("p", "notice"),
    ("PgUp PgDn", "scroll"),
  ])
  handle_keys(edit app)
}

fn rows(app: App) -> List<Row> {
  var rows = List<Row>()
  for group in app.screen_text.offers.groups {
    widgets.add_heading(edit rows, group.title, Style { bold: true })
    for entry in group.entries {
      number = entry.place.map(at => "{at + 1}") else ""
      rows.push(Row {
        text: "{number.pad_start(3)} {entry.text}",
        has_cursor: entry.candidate == app.candidate,
      })
    }
  }

  rows
}

fn handle_keys(edit app: App) {
  if ui.is_pressed(:char('o')) { app.open_dialog(:set_number(:offers)) }
  if ui.is_pressed(:char('w')) { app.open_dialog(:set_number(:waiting_list)) }
  if ui.is_pressed(:char('p')) { app.save_request = SaveRequest { document: :notice } }

  shown =
    app.screen_text.offers.groups.flat_map(group => group.entries.map(entry => entry.candidate))
  if widgets.arrow_step() is some(step) and not shown.is_empty() { app.step_through(shown, step) }

  // Until the order is fixed, the refusal is given even if there are no candidates yet.
  if ui.is_pressed(:char('x')) and not (shown.is_empty() and app.jury().is_order_fixed) {
    candidate = app.candidate
    _ = app.change(jury => jury.toggle_withdrawal(candidate))
  }
}

pub fn number_dialog(edit app: App, asked: Number) {
  ui.dialog("number", asked.title, () => {
    if ui.text_input("number", edit app.typed, placeholder: "Type it and Enter, or Esc to cancel") {
      submit_number(edit app, asked)
    }

    if ui.is_pressed(:escape) { app.close_dialog() }
  })
}

// After a refusal, the dialog stays open, and is emptied for another try.
fn submit_number(edit app: App, asked: Number) {
  number = parse_quota(replace(edit app.typed, "")) else {
    app.message = "Type a whole number from 0 to 999."
    return
  }

  app.close_dialog()
  _ = app.change(jury => match asked {
    :offers => jury.set_offers(number)
    :waiting_list => jury.set_waiting_list(number)
  })
}

fn parse_quota(typed: Str) -> Quota? { Quota.of(try unicode.trim(typed).parse_digits(10)) }
