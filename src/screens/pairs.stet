// The screen with every head-to-head score, as a grid in the combined order.
import extra/term_ui as ui
import extra/tui { Frame, Style }
import /src/app { App, stepped }
import /src/tally
import ./widgets

const min_name_columns = 18
const min_cell_columns = 7

pub fn show(edit app: App) {
  shown = app.in_ranked_order()
  ui.panel(
    "Head to head, for the candidate on the left",
    height: :fill,
    border_style: widgets.accent,
    () => {
      if shown.size < 2 { return ui.text("There's no pair to compare yet.") }
      ui.canvas((edit frame) => draw_grid(edit frame, app, shown))
      ui.label("! skipped, since it would close a circle    = no majority", style: widgets.muted)
    },
  )
  widgets.key_hints([("Enter", "explain this pair")])

  if shown.size < 2 { return }
  if widgets.vertical_step() is some(step) { app.step_through(shown, step) }
  if widgets.horizontal_step() is some(step) { app.column = stepped(app.column, step, shown.size) }
  if ui.is_pressed(:enter) and shown[app.column] != app.candidate {
    app.selected = [app.candidate, shown[app.column]]
    app.open(:places)
  }
}

fn draw_grid(edit frame: Frame, app: App, shown: [Size]) {
  cursor_row = shown.find(app.candidate) else panic("the grid shows every candidate")
  (top, bottom) = widgets.window(cursor_row, shown.size, Size(max(frame.rows - 1, 0)))
  widest_name = widgets.widest(app.jury().candidate_names())
  name_columns = max(min(widest_name + 1, frame.columns / 2), min_name_columns)
  grid_columns = frame.columns - name_columns
  cell_columns = (grid_columns / shown.size).clamp(min_cell_columns, name_columns)
  room = Size(max(grid_columns / cell_columns, 1))
  (left, right) = widgets.window(app.column, shown.size, room)

  for row in top..bottom {
    name = tui.truncate(app.jury().name(shown[row]), name_columns - 1)
    frame.put(0, row - top + 1, name, heading_style(row == cursor_row))
  }

  for column in left..right {
    x = name_columns + (column - left) * cell_columns
    name = tui.truncate(app.jury().name(shown[column]), cell_columns - 1)
    frame.put(x, 0, name, heading_style(column == app.column))
    for row in top..bottom {
      (text, style) = cell(app, shown, row, column)
      has_cursor = row == cursor_row and column == app.column
      frame.put(x, row - top + 1, text, Style { ..style, reverse: has_cursor })
    }
  }

  if top > 0 or bottom < shown.size or left > 0 or right < shown.size {
    frame.put(0, 0, "(scroll for more)", widgets.muted)
  }
}

fn heading_style(has_cursor: Bool) -> Style {
  if has_cursor { widgets.accent } else { Style {} }
}

fn cell(app: App, shown: [Size], row: Size, column: Size) -> (Text, Style) {
  if row == column { return (" · ", widgets.muted) }
  votes_for = tally.votes(app.jury().lanes, shown[row], shown[column])
  votes_against = tally.votes(app.jury().lanes, shown[column], shown[row])
  score = "{votes_for}–{votes_against}"
  if votes_for == votes_against { return ("{score}=", widgets.warning) }

  // `rank` proves that a majority was skipped exactly if its winner is placed below its loser.
  is_win = votes_for > votes_against
  if is_win != (row < column) { return ("{score}!", Style { color: :red, bold: true }) }
  (score, if is_win { Style { color: :green } } else { widgets.muted })
}
