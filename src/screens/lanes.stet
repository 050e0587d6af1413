// The screen where the chair arranges each judge's lane, with the combined order beside them.
import extra/term_ui as ui
import extra/tui { Style }
import /src/app { App, stepped }
import /src/jury { Jury }
import /src/lane { Lane, Move }
import /src/tie_rule
import ./widgets { Row }

const min_lane_columns = 19

// What a lane needs beside a name, for its borders and a number, or its borders and arrows.
const candidate_margin = 7
const judge_margin = 8

pub fn show(edit app: App) {
  if not app.jury().is_order_fixed or app.jury().lanes.is_empty() {
    ui.panel("Lanes", height: :fill, () => {
      ui.text("The lanes open once the roster has a judge and the tie-break order is fixed.")
    })

    return
  }

  ui.with_size((columns, _) => ui.row(() => {
    judge_count = app.jury().lanes.size
    room = max(columns / lane_columns(app.jury()) - 1, 1)
    (first, end) = widgets.window(app.judge, judge_count, room)
    for judge in first..end {
      left = if judge == first and first > 0 { "‹ " } else { "" }
      right = if judge == end - 1 and end < judge_count { "› " } else { "" }
      lane = app.jury().lanes[judge]
      widgets.row_panel("{left}{right}{lane.judge}", lane_rows(app, lane), judge == app.judge)
    }

    widgets.row_panel("Combined", combined_rows(app), false)
  }))

  widgets.key_hints([
    ("Enter", "rank last"),
    ("=", "tie with above"),
    ("K J", "move"),
    ("x", "own student"),
    ("Del", "unplace"),
  ])
  handle_keys(edit app)
}

fn lane_columns(jury: Jury) -> Int {
  for_candidates = widgets.widest(jury.candidate_names()) + candidate_margin
  for_judges = widgets.widest(jury.judge_names()) + judge_margin
  max(min_lane_columns, max(for_candidates, for_judges))
}

// Tied candidates share a number, and a bracket joins them.
fn lane_rows(app: App, lane: Lane) -> List<Row> {
  var rows = List<Row>()
  for group in lane.groups() {
    number = "{rows.size + 1}".pad_start(2)
    for at, candidate in group {
      prefix = if group.size == 1 {
        "{number}  "
      } else if at == 0 {
        "{number}┌ "
      } else {
        "{" ".repeat(number.size)}{if at == group.size - 1 { "└" } else { "│" }} "
      }

      rows.push(candidate_row(app, prefix, candidate, Style {}))
    }
  }

  count = app.jury().candidates.size
  add_section(edit rows, app, "To place", lane.candidates_with(:unplaced, count), widgets.warning)
  add_section(edit rows, app, "Abstains on", lane.candidates_with(:abstained, count), widgets.muted)
  rows
}

fn add_section(edit rows: List<Row>, app: App, title: Str, candidates: [Size], style: Style) {
  if candidates.is_empty() { return }
  widgets.add_heading(edit rows, title, style)
  for candidate in candidates { rows.push(candidate_row(app, "    ", candidate, style)) }
}

fn combined_rows(app: App) -> List<Row> {
  helped = tie_rule.helped(app.sheet.ranking)
  var rows = List<Row>()
  for at, place in app.sheet.ranking.places {
    number = widgets.place_number(at, helped.has(place.candidate))
    rows.push(candidate_row(app, "{number} ", place.candidate, Style {}))
  }

  if not helped.is_empty() { widgets.add_tie_rule_legend(edit rows) }
  rows
}

fn candidate_row(app: App, prefix: Str, candidate: Size, style: Style) -> Row {
  Row {
    text: "{prefix}{app.jury().name(candidate)}",
    style,
    has_cursor: candidate == app.candidate,
  }
}

fn handle_keys(edit app: App) {
  if widgets.horizontal_step() is some(step) { change_lane(edit app, step) }
  if app.jury().candidates.is_empty() { return }

  if widgets.vertical_step() is some(step) {
    app.step_through(top_to_bottom(app.jury().lanes[app.judge], app.jury().candidates.size), step)
  }

  if pressed_move() is some(move) { arrange(edit app, move) }
}

fn pressed_move() -> Move? {
  if ui.is_pressed(:enter) or ui.is_pressed(:char(' ')) { return :to_bottom }
  if ui.is_pressed(:char('=')) { return :tie }
  if widgets.is_move_up_pressed() { return :up }
  if widgets.is_move_down_pressed() { return :down }
  if ui.is_pressed(:char('x')) { return :abstain }
  if ui.is_pressed(:delete) or ui.is_pressed(:backspace) { :unplace } else { none }
}

fn top_to_bottom(lane: Lane, count: Size) -> List<Size> {
  lane.groups().flat_map(group => group)
    + lane.candidates_with(:unplaced, count)
    + lane.candidates_with(:abstained, count)
}

// A lane that hasn't been started is entered at its top. In any other, even one that's empty again,
// the cursor stays on the same candidate, to make judges easy to compare.
fn change_lane(edit app: App, step: Int) {
  app.judge = stepped(app.judge, step, app.jury().lanes.size)
  if not app.jury().lanes[app.judge].is_started() { app.candidate = 0 }
}

// Once a candidate has been placed, the cursor goes on to another who is waiting.
fn arrange(edit app: App, move: Move) {
  (judge, candidate) = (app.judge, app.candidate)
  lane = app.jury().lanes[judge]
  if lane.refuses(candidate, move) {
    name = app.jury().name(candidate)
    app.message = "{lane.judge} abstains on {name}. To rank them, press Del first."
    return
  }

  was_unplaced = lane.standing(candidate) is :unplaced
  if not app.change(jury => jury.arrange(judge, candidate, move)) or not was_unplaced { return }

  waiting = app.jury().lanes[judge].candidates_with(:unplaced, app.jury().candidates.size)
  app.candidate =
    waiting.first_where(other => other >= candidate) else waiting.last() else candidate
}
