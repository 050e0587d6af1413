import ./samples { lanes_of, letters }

fn summary(pictures: Str, candidate_count: Size) -> Text {
  majorities(lanes_of(pictures), candidate_count)
    .map(found => "{letters([found.winner, found.loser])} {found.votes_for}-{found.votes_against}")
    .join(", ")
}

test "the widest margin comes first, however many judges had a say" {
  expect summary("A B C, A B C, A B C, C B/A, C B/A", 3) == "AC 3-0, AB 3-0, BC 3-2"
  expect summary("B C, B C, B C, C B, C B, A C/B, A C/B", 3) == "AC 2-0, BC 3-2"
}

test "equal margins go by the earlier winner, and then by the later loser" {
  expect summary("C A D B", 4) == "AD 1-0, AB 1-0, CD 1-0, CB 1-0, CA 1-0, DB 1-0"
}

test "a pair that's level, tied or never compared has no majority" {
  expect summary(each("A B, B A", "AB, AB", "A/B, B/A", ""), 2) == ""
}

test "a judge who abstains on a candidate still counts for the others" {
  expect summary("B C/A", 3) == "BC 1-0"
}
