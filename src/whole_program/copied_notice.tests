// Works out the notice from the screen alone, without any of the program's code.

// Returns the notice that a chair would copy out from the Offers screen, or none if they wouldn't.
pub fn copied_out(shown: Str) -> Text? {
  if shown.contains("PROVISIONAL") { return none }

  var text = "", group = "", waiting = 0
  for line in shown.lines().filter(line => line.starts_with("│")) {
    (first, rest) = line.replace("│", "").trim().cut(' ')
    (name, _) = (rest else "").cut_text(" (ranked by")
    if first.to_int() is none {
      group = first
      if group == "Offered" { text += "\nOffered a place\n" }
      if group == "Waiting" { text += "\nWaiting list\n" }
    } else if group == "Offered" {
      text += "  {name}\n"
    } else if group == "Waiting" {
      waiting += 1
      text += "  {waiting}. {name}\n"
    }
  }

  if text.is_empty() { none } else { "AUDITION RESULTS\n{text}" }
}
