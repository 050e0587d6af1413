import ./ranking { rank }
import ./samples { jury_of }

// The two can be given in either order.
fn explained(pictures: Str, a: Size, b: Size) -> Text {
  jury = jury_of(pictures, 5)
  ranking = rank(jury.lanes, 5)
  expect of_pair(jury, ranking, a, b) == of_pair(jury, ranking, b, a)
  of_pair(jury, ranking, a, b).join("\n")
}

test "an accepted majority, and what every judge said" {
  expect explained("B A, A B, B A, AB, B/A, A, /AB", 0, 1) == """
    Ben (1st) is above Ada (2nd).

    Ben beats Ada 2–1, and that majority was accepted.

    For Ben: Judge 1 and Judge 3
    For Ada: Judge 2
    Can't separate them: Judge 4
    Abstaining on Ada: Judge 5
    Yet to place Ben: Judge 6
    Abstaining on Ben and Ada: Judge 7
    """
}

test "a majority that stronger ones outweigh" {
  expect explained("A B, C A, C A, B C, B C, B C", 0, 1).starts_with("""
    Ben (1st) is above Ada (3rd).

    Ada beats Ben 1–0, but that majority was skipped. It would have closed a circle with stronger ones:
      Ben beats Cleo 3–0
      Cleo beats Ada 2–0

    For Ben: nobody
    """)
}

test "a circle that the tie rule broke is owned up to, for every pair in it" {
  circle = "A B C, B C A, C A B"
  expect explained(circle, 0, 2)
    .contains("The tie rule took those that are equal first:\n  Ada beats Ben 2–1")
  expect explained(circle, 1, each(0, 2))
    .contains("3 majorities with a margin of 1, which decided which")
  expect explained("A B C", 0, 1).contains("3 majorities with a margin of 1, which changed nothing")
}

test "so is one among stronger majorities, which a weaker one may owe its acceptance to" {
  lanes = "A B C, B C A, C A B, A B C, B C A, C A B, A D"
  expect explained(lanes, 0, 3).contains("3 majorities with a margin of 2, which decided which")
}

test "a pair with no majority" {
  expect explained("C B, B A", 0, 2).contains(
    "No judge has ranked both. These accepted majorities order them:\n  Cleo beats Ben 1–0\n  Ben beats Ada 1–0"
  )
  expect explained("A B, B A", 0, 1).contains("They're level head to head, 1–1. No chain")
  expect explained("B, C A", 0, 1).contains(
    "gave 1st place to Ben, who is earlier in the tie-break order than Cleo. And Ada has to come after Cleo:\n  Cleo beats Ada 1–0"
  )
}

test "a candidate with no place" {
  jury = jury_of("A/B", 2)
  expect of_pair(jury, rank(jury.lanes, 2), 0, 1)[0]
    == "Ben has no place, since no judge has ranked them."
}
