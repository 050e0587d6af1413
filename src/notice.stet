// The short notice of the results, for posting.
import ./jury { Jury }
import ./offers
import ./ranking { Ranking }

// The text is written from these names alone, so it has nothing else to give away.
pub type Notice { pub readonly offered: List<Text>, pub readonly waiting: List<Text> }

pub table Refusal | message: Str {
  provisional     | "the ranking is provisional."
  nobody_to_name  | "nobody is offered a place or waiting."
}

const title = "AUDITION RESULTS\n"
const offered_heading = "\nOffered a place\n"
const waiting_heading = "\nWaiting list\n"

pub fn Notice.new(jury: Jury, ranking: Ranking) -> Notice {
  if not jury.unfinished_judges().is_empty() { fail Refusal.provisional }

  found = offers.allocate(jury, ranking)
  if found.offered.is_empty() and found.waiting.is_empty() { fail Refusal.nobody_to_name }
  Notice { offered: jury.names(found.offered), waiting: jury.names(found.waiting) }
}

pub fn Notice.as_text(self) -> Text {
  var text: Text = title
  if not @offered.is_empty() { text += offered_heading }
  for name in @offered { text += "  {name}\n" }
  if not @waiting.is_empty() { text += waiting_heading }
  for at, name in @waiting { text += "  {at + 1}. {name}\n" }
  text
}

// Returns the names in a notice, or none if `as_text` couldn't have written just this text.
pub fn names_in(text: Str) -> List<Text>? {
  (above, below) = text.cut_text(waiting_heading)
  found = Notice {
    offered: above.lines().filter_map(line => copy try line.strip_prefix("  ")),
    waiting: (below else "").lines().filter_map(line => copy try line.cut_text(". ").1),
  }

  if text != title and found.as_text() == text { found.offered + found.waiting } else { none }
}
