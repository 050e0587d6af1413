// Phrases that the explanations, the offers and the report share.
import ./jury { Jury }
import ./tally { Majority }

pub const nobody_ranked = "Nobody has been ranked yet."

pub fn provisional(jury: Jury) -> Text? {
  unfinished = jury.unfinished_judges()
  if unfinished.is_empty() { return none }
  "PROVISIONAL: some candidates are yet to be placed by {list(unfinished)}."
}

// Takes a position in the ranking, so 0 is "1st".
pub fn place(at: Size) -> Text {
  number = at + 1
  suffix = match number % 10 {
    _ if 11 <= number % 100 <= 13 => "th"
    1 => "st"
    2 => "nd"
    3 => "rd"
    else => "th"
  }

  "{number}{suffix}"
}

pub fn majority(jury: Jury, won: Majority) -> Text {
  "{jury.name(won.winner)} beats {jury.name(won.loser)} {won.votes_for}–{won.votes_against}"
}

pub fn list(names: [Text]) -> Text {
  last = names.last() else return "nobody"
  if names.size == 1 { last } else { "{names[..names.size - 1].join(", ")} and {last}" }
}

expect [0, 1, 2, 3, 10, 12, 20, 111].map(at => place(Size(at))).join(" ")
  == "1st 2nd 3rd 4th 11th 13th 21st 112th"

expect list([]) == "nobody" and list(["A"]) == "A" and list(["A", "B", "C"]) == "A, B and C"
