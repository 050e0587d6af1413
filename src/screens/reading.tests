// Picks apart the text of a screen, which has a header and then one or more panels side by side.

pub type Panel = first | last

// Returns the words in each row of the panel, with one space between them.
pub fn panel_rows(screen: Str, panel: Panel) -> List<Text> {
  screen.lines().filter(line => line.starts_with("│")).map(line => {
    cells = line.split_text("│").list()
    words_in(cells[if panel is :first { 1 } else { cells.size - 2 }])
  })
}

// Returns the rows of the last panel that aren't blank.
pub fn filled_rows(screen: Str) -> List<Text> {
  panel_rows(screen, :last).filter(row => not row.is_empty())
}

// Returns the words of the last panel, as one line.
pub fn last_panel(screen: Str) -> Text { filled_rows(screen).join(" ") }

// Returns the words between the header and the panels, as one line.
pub fn above_panels(screen: Str) -> Text {
  (above, some(_)) = screen.cut_text("╭") else panic("there's no panel")
  words_in(above.lines()[1..].join(" "))
}

// This leaves out a scroll bar.
fn words_in(text: Str) -> Text { text.replace("┃", "").words().list().join(" ") }
