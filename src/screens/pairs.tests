import /src/model { jury_from, random_jury, slow_count, votes }
import /src/phrases { name }
import /src/samples { jury_of }
import ./chair { Chair }

test "the grid marks skipped majorities and level pairs" {
  var chair = Chair.new(jury_of("B C A D, C A B/D, D A B C", 4), (50, 14))
  expect chair.press("4").lines()[2..7].join("\n") == """
    │                  Ada    Ben    Cleo   Dev      │
    │Ada                ·     2–1    1–2!   1–1=     │
    │Ben               1–2     ·     2–1    1–1=     │
    │Cleo              2–1!   1–2     ·     1–1=     │
    │Dev               1–1=   1–1=   1–1=    ·       │
    """
}

test "each cell of the grid has the slow model's score and verdict" (seed: u32) {
  scores = random_jury(seed, 7)
  expected = slow_count(scores, 7)
  skipped = expected.decisions
    .filter(decision => decision.verdict is not :accepted)
    .map(decision => (decision.majority.winner, decision.majority.loser))
  var order = expected.places.map(place => place.candidate)
  for candidate in 0..7 { order.push_unique(candidate) }

  var chair = Chair.new(jury_from(scores, 7))
  grid = chair.press("4").replace("│", "").lines()[2..10].map(line => line.words().list().join(" "))
  expect grid[0] == order.map(candidate => name(candidate)).join(" ")
  for row, a in order {
    cells = order.map(b => {
      (won, lost) = (votes(scores, a, b), votes(scores, b, a))
      mark = if won == lost {
        "="
      } else if skipped.has((a, b)) or skipped.has((b, a)) {
        "!"
      } else {
        ""
      }

      if a == b { "·" } else { "{won}–{lost}{mark}" }
    })

    expect grid[row + 1] == "{name(a)} {cells.join(" ")}"
  }
}

test "Enter explains the pair at the cursor" {
  var chair = Chair.new(jury_of("C B A", 3))
  expect chair.press("4kk\r").contains("Head to head, for")
  expect chair.press("ll\r").contains("Cleo (1st) is above Ada (3rd).")
}

test "columns widen to fit their names, or scroll if there's no room" {
  var jury = jury_of("A B C D E F G H", 8)
  jury.rename_candidate(0, "Adalheidis")
  var wide = Chair.new(jury, (120, 14)), narrow = Chair.new(jury, (50, 14))
  expect wide.press("4").lines()[2].contains("Adalheidis  Ben")
  expect narrow.press("4").lines()[2] == "│(scroll for more) Adalh… Ben    Cleo   Dev      │"
  expect narrow.press("lllllll").lines()[2] == "│(scroll for more) Eva    Finn   Gus    Hana     │"
}
