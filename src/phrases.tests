// Writes and reads the phrases of the report and the explanations, without the program's own
// wording.
import ./model { Scores, votes }
import ./samples { candidate_names }
import ./tally { Majority }

pub const ordinals: List<Text> = ["1st", "2nd", "3rd", "4th", "5th", "6th", "7th", "8th"]

pub const may_depend = "Places without a mark may also depend on the tie-break order."
pub const any_order = "Every tie-break order gives this ranking."

pub fn name(candidate: Size) -> Text { candidate_names[candidate] }

pub fn listed(names: [Text]) -> Text {
  var text = ""
  for at, each_name in names {
    if at > 0 {
      text += if at == names.size - 1 { " and " } else { ", " }
    }

    text += each_name
  }

  text
}

pub fn score(won: Majority) -> Text {
  "{name(won.winner)} beats {name(won.loser)} {won.votes_for}–{won.votes_against}"
}

pub fn level_pair(scores: [Scores], a: Size, b: Size) -> Text {
  if scores.all(given => given[a] is none or given[b] is none) {
    return "No judge has ranked both."
  }

  "They're level head to head, {votes(scores, a, b)}–{votes(scores, b, a)}."
}

// Reads the indented lines at the start, which have to be a chain of the allowed majorities.
pub fn read_chain(lines: [Text], from: Size, to: Size, allowed: [Majority]) -> List<Majority> {
  var chain = List<Majority>(), reached = from
  for line in lines {
    if not line.starts_with("  ") { break }
    link = allowed.first_where(won => line == "  {score(won)}") else panic("{line} isn't allowed")
    expect link.winner == reached
    reached = link.loser
    chain.push(link)
  }

  expect reached == to
  chain
}
