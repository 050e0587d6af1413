import ./samples { lanes_of, letters }
import ./tally

fn verdicts(pictures: Str, candidate_count: Size) -> Text {
  (decisions, _) = decide(tally.majorities(lanes_of(pictures), candidate_count), candidate_count)
  decisions
    .map(
      each_one => "{letters([each_one.majority.winner, each_one.majority.loser])} {each_one.verdict.name}"
    )
    .join(", ")
}

test "the weakest majority in a circle is skipped" {
  expect verdicts("A B, C A, C A, B C, B C, B C", 3) == "BC accepted, CA accepted, AB outweighed"
}

test "the tie rule breaks a circle of equal majorities" {
  expect verdicts("A B C, B C A, C A B", 3) == "AB accepted, BC accepted, CA lost_tie"
}

test "the tie rule isn't blamed if stronger majorities would close the circle anyway" {
  expect verdicts("A B, A B, B C, B C, A D, D C, C A", 4)
    == "AB accepted, BC accepted, AD accepted, CA outweighed, DC accepted"
}

test "a skipped majority is no part of a later circle" {
  lanes = "A B, A B, A B, B C, B C, B C, C A, C A, A D, A D, D C"
  expect verdicts(lanes, 4) == "AB accepted, BC accepted, AD accepted, CA outweighed, DC accepted"
}
