import /src/samples { jury_of }
import ./chair { Chair }

test "the grid marks skipped majorities and level pairs" {
  var chair = Chair.new(jury_of("B C A D, C A B/D, D A B C", 4), (50, 14))
  expect chair.press("4").lines()[2..7].join("\n") == """
    │                  Ada    Ben    Cleo   Dev      │
    │Ada                ·     2–1    1–2!   1–1=     │
    │Ben               1–2     ·     2–1    1–1=     │
    │Cleo              2–1!   1–2     ·     1–1=     │
    │Dev               1–1=   1–1=   1–1=    ·       │
    """
}

test "Enter explains the pair at the cursor" {
  var chair = Chair.new(jury_of("C B A", 3))
  expect chair.press("4kk\r").contains("Head to head, for")
  expect chair.press("ll\r").contains("Cleo (1st) is above Ada (3rd).")
}

test "columns widen to fit their names, or scroll if there's no room" {
  var jury = jury_of("A B C D E F G H", 8)
  jury.rename_candidate(0, "Adalheidis")
  var wide = Chair.new(jury, (120, 14)), narrow = Chair.new(jury, (50, 14))
  expect wide.press("4").lines()[2].contains("Adalheidis  Ben")
  expect narrow.press("4").lines()[2] == "│(scroll for more) Adalh… Ben    Cleo   Dev      │"
  expect narrow.press("lllllll").lines()[2] == "│(scroll for more) Eva    Finn   Gus    Hana     │"
}
