// The screen for entering the candidates and the judges, and for fixing the tie-break order.
import random
import extra/term_ui as ui
import /src/app { App, stepped }
import /src/jury { Jury }
import ./widgets { Row }

pub fn show(edit app: App) {
  ui.row(() => {
    state = if app.jury().is_order_fixed { "fixed" } else { "not fixed" }
    title = "Candidates (tie-break order {state})"
    widgets.row_panel(title, candidate_rows(app), app.role is :candidate, :weighted(3))
    widgets.row_panel("Judges", judge_rows(app), app.role is :judge, :weighted(2))
  })

  if not app.jury().is_order_fixed {
    ui.text(
      "Add the candidates and the judges. Then arrange or draw the tie-break order, which favors "
        + "whoever is earlier in it, and fix it to open the lanes.",
      style: widgets.muted,
    )
  }

  widgets.key_hints(hints(app))
  handle_keys(edit app)
}

fn hints(app: App) -> List<(Str, Str)> {
  names: List<(Str, Str)> = [("a", "add"), ("r", "rename"), ("x", "remove")]
  if app.jury().is_order_fixed { return names }
  names + [("K J", "move"), ("d", "draw lots"), ("f", "fix order")]
}

fn candidate_rows(app: App) -> List<Row> {
  var rows = List<Row>()
  for at, candidate in app.jury().candidates {
    withdrawn = if candidate.is_withdrawn { " (withdrawn)" } else { "" }
    late = if candidate.is_late { " (added late)" } else { "" }
    renamed = if candidate.is_renamed() { " (was {candidate.fixed_name})" } else { "" }
    text = "{"{at + 1}".pad_start(3)} {candidate.name}{withdrawn}{late}{renamed}"
    rows.push(Row { text, has_cursor: at == app.candidate })
  }

  rows
}

fn judge_rows(app: App) -> List<Row> {
  var rows = List<Row>()
  for at, lane in app.jury().lanes {
    rows.push(Row { text: " {lane.judge}", has_cursor: at == app.judge })
  }

  rows
}

fn handle_keys(edit app: App) {
  if widgets.horizontal_step() is some(step) {
    app.role = if step < 0 { :candidate } else { :judge }
  }

  if widgets.vertical_step() is some(step) { move_cursor(edit app, step) }
  if ui.is_pressed(:char('a')) { app.open_dialog(:add_name) }

  if name_at_cursor(app) is some(name) {
    if ui.is_pressed(:char('r')) { app.open_dialog(:rename, typed: name) }
    if ui.is_pressed(:char('x')) { request_removal(edit app, name) }
  }

  if app.jury().is_order_fixed or app.jury().candidates.is_empty() { return }

  if app.role is :candidate {
    if widgets.is_move_up_pressed() { move_candidate(edit app, -1) }
    if widgets.is_move_down_pressed() { move_candidate(edit app, 1) }
  }

  if ui.is_pressed(:char('d')) {
    var rng = random.new(Random.below(Int.max_value()))
    _ = app.change(jury => jury.draw_lots(edit rng))
  }

  if ui.is_pressed(:char('f')) { app.open_dialog(:confirm_fixing) }
}

fn name_at_cursor(app: App) -> Text? {
  match app.role {
    :candidate => app.jury().candidates.get(app.candidate)?.name
    :judge => app.jury().lanes.get(app.judge)?.judge
  }
}

fn move_cursor(edit app: App, step: Int) {
  match app.role {
    :candidate => app.candidate = stepped(app.candidate, step, app.jury().candidates.size)
    :judge => app.judge = stepped(app.judge, step, app.jury().lanes.size)
  }
}

fn move_candidate(edit app: App, step: Int) {
  from = app.candidate
  to = stepped(from, step, app.jury().candidates.size)
  if app.change(jury => jury.swap_candidates(from, to)) { app.candidate = to }
}

fn request_removal(edit app: App, name: Str) {
  // With no question, a judge only goes if they've said nothing about anyone.
  claim before remove(from, _) {
    from.role is :candidate or every candidate: Size {
      from.sheet.jury.lanes[from.judge].standing(candidate) is :unplaced
    }
  }

  if app.role is :candidate and app.jury().is_order_fixed {
    verb = if app.jury().is_withdrawn(app.candidate) { "reinstate" } else { "withdraw" }
    app.message = "The order is fixed. To {verb} {name}, press x on the Offers screen (6)."
  } else if app.role is :judge and not app.jury().lanes[app.judge].is_empty() {
    app.open_dialog(:confirm_removal)
  } else {
    remove(edit app, name)
  }
}

fn remove(edit app: App, name: Str) {
  // No judge goes but the one at the cursor.
  claim before Jury.remove_judge(_, removed) { old app.role is :judge and removed == old app.judge }

  (role, candidate, judge) = (app.role, app.candidate, app.judge)
  is_removed = app.change(jury => match role {
    :candidate => jury.remove_candidate(candidate)
    :judge => jury.remove_judge(judge)
  })

  if is_removed { app.message = "{name} is removed. Press u to undo that." }
}

pub fn name_dialog(edit app: App, title: Str) {
  ui.dialog("name", title, () => {
    if ui.text_input(
      "name",
      edit app.typed,
      placeholder: "Type a name and Enter, or Esc to close",
    ) {
      submit_name(edit app)
    }

    if ui.is_pressed(:escape) { app.close_dialog() }
  })
}

// When adding, the dialog stays open for the next name.
fn submit_name(edit app: App) {
  // If an Enter too many closed the dialog, the next name would be taken for commands.
  if app.typed.is_empty() { return }

  (typed, role, candidate, judge) = (app.typed, app.role, app.candidate, app.judge)
  if app.dialog == :rename {
    is_renamed = app.change(jury => match role {
      :candidate => jury.rename_candidate(candidate, typed)
      :judge => jury.rename_judge(judge, typed)
    })

    if is_renamed { app.close_dialog() }
  } else {
    is_added = app.change(jury => match role {
      :candidate => jury.add_candidate(typed)
      :judge => jury.add_judge(typed)
    })

    if not is_added { return }
    app.typed.clear()
    match role {
      :candidate => app.candidate = app.jury().candidates.size - 1
      :judge => app.judge = app.jury().lanes.size - 1
    }
  }
}

pub fn fixing_dialog(edit app: App) {
  ui.dialog("fix", "Fix the tie-break order?", () => {
    ui.text(
      "This can't be undone. Candidates can't be moved or removed afterward, and any who are "
        + "added go to the end."
    )
    is_yes = widgets.yes_or_no("fix it", "not yet") else return
    app.close_dialog()
    if not is_yes { return }

    _ = app.change(jury => jury.fix_order())
    if not app.jury().lanes.is_empty() {
      (app.judge, app.candidate) = (0, 0)
      app.open(:lanes)
    }
  })
}

pub fn removal_dialog(edit app: App) {
  claim before remove(_, _) { ui.is_pressed(key: :char('y')) returned true }

  name = app.jury().lanes[app.judge].judge
  ui.dialog("remove", "Remove the judge", width: :fit, () => {
    ui.text("Remove {name} and their lane?")
    ui.text("Undo may not be able to bring the lane back.")
    is_yes = widgets.yes_or_no("remove them", "keep them") else return
    app.close_dialog()
    if is_yes { remove(edit app, name) }
  })
}
