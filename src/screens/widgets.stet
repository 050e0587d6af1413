// The pieces that the screens share.
import extra/term_ui as ui
import extra/tui { Frame, Run, Style }

pub const muted = Style { dim: true }
pub const accent = Style { color: :cyan, bold: true }
pub const warning = Style { color: :yellow }

const no_break_space = "\u{a0}"

pub data Row { text: Text, style: Style = Style {}, has_cursor: Bool = false }

pub fn add_heading(edit rows: List<Row>, title: Str, style: Style) {
  if not rows.is_empty() { rows.push(Row { text: "" }) }
  rows.push(Row { text: title, style: Style { ..style, italic: true } })
}

pub fn place_number(at: Size, was_helped: Bool) -> Text {
  "{at + 1}".pad_start(2) + if was_helped { "*" } else { " " }
}

pub fn add_tie_rule_legend(edit rows: List<Row>) {
  add_heading(edit rows, "* tie rule helped", muted)
}

// A list in a box, which scrolls to keep the row with the cursor in view.
pub fn row_panel(title: Str, rows: [Row], is_active: Bool, width: ui.Length = :fill) {
  border = if is_active { accent } else { muted }
  ui.panel(title, width: width, height: :fill, border_style: border, () => {
    ui.canvas((edit frame) => draw_rows(edit frame, rows, is_active))
  })
}

fn draw_rows(edit frame: Frame, rows: [Row], is_active: Bool) {
  (first, end) = window(rows.find_where(row => row.has_cursor) else 0, rows.size, frame.rows)
  for line, row in rows[first..end] {
    text = tui.truncate(row.text, frame.columns)
    if not row.has_cursor {
      frame.put(0, line, text, row.style)
    } else if is_active {
      frame.put(0, line, padded(text, frame.columns), Style { reverse: true })
    } else {
      frame.put(0, line, text, Style { ..row.style, bold: true, underline: true })
    }
  }

  // In a box any shorter, these would cover the cursor.
  if frame.rows < 3 { return }
  if first > 0 { frame.put(0, 0, padded("  ↑ more", frame.columns), muted) }
  if end < rows.size {
    frame.put(0, frame.rows - 1, padded("  ↓ more", frame.columns), muted)
  }
}

// Returns the first and the end of the items to show, with the cursor near their middle.
pub fn window(cursor: Size, count: Size, room: Size) -> (Size, Size) {
  first = Size(max(min(cursor - room / 2, count - room), 0))
  (first, min(first + room, count))
}

pub fn widest(names: [Text]) -> Int { names.map(name => tui.display_width(name)).max() else 0 }

pub fn padded(text: Str, columns: Size) -> Text {
  "{text}{" ".repeat(max(columns - tui.display_width(text), 0))}"
}

// Lists keys and what they do. A line never breaks inside one of them.
pub fn key_hints(hints: [(Str, Str)]) {
  var runs = List<Run>()
  for (key, action) in hints {
    runs.push(Run { text: key.replace(" ", no_break_space), style: accent })
    runs.push(Run { text: " {action}".replace(" ", no_break_space) + "  " })
  }

  ui.styled_text(runs)
}

// Ends a dialog that asks a question. Returns none until the chair has said yes or no.
pub fn yes_or_no(yes_hint: Str, no_hint: Str) -> Bool? {
  claim if result == true { ui.is_pressed(key: :char('y')) returned true }

  key_hints([("y", yes_hint), ("n", no_hint)])
  if ui.is_pressed(:char('y')) { return true }
  if ui.is_pressed(:char('n')) or ui.is_pressed(:escape) { false } else { none }
}

// These return how far an arrow, or its vi key, asks the cursor to go.
pub fn arrow_step() -> Int? {
  if ui.is_pressed(:up) or ui.is_pressed(:char('k')) { return -1 }
  if ui.is_pressed(:down) or ui.is_pressed(:char('j')) { 1 } else { none }
}

pub fn vertical_step() -> Int? {
  if arrow_step() is some(step) { return step }
  if ui.is_pressed(:page_up) { return -10 }
  if ui.is_pressed(:page_down) { 10 } else { none }
}

pub fn horizontal_step() -> Int? {
  if ui.is_pressed(:left) or ui.is_pressed(:char('h')) { return -1 }
  if ui.is_pressed(:right) or ui.is_pressed(:char('l')) { 1 } else { none }
}

pub fn is_move_up_pressed() -> Bool {
  ui.is_pressed(:char('K')) or ui.is_pressed(:up, mods: :shift)
}

pub fn is_move_down_pressed() -> Bool {
  ui.is_pressed(:char('J')) or ui.is_pressed(:down, mods: :shift)
}
