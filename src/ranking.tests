import ./samples { lanes_of, letters }

fn order_of(pictures: Str, candidate_count: Size) -> Text {
  letters(rank(lanes_of(pictures), candidate_count).places.map(place => place.candidate))
}

test "the usual textbook example, of choosing a capital for Tennessee" {
  // A is Memphis, which has the most first places. B is Nashville, which beats every rival.
  lanes =
    "A B C D,".repeat(42) + "B C D A,".repeat(26) + "C D B A,".repeat(15) + "D C B A,".repeat(17)
  expect order_of(lanes, 4) == "BCDA"
}

test "a circle is broken at its weakest majority" {
  expect order_of("A B, C A, C A, B C, B C, B C", 3) == "BCA"
}

test "a place that the majorities leave open goes by the tie-break order, which is recorded" {
  expect rank(lanes_of("C B A, B C A"), 3).places == [
    Place { candidate: 1, passed_over: [2] },
    Place { candidate: 2, passed_over: [] },
    Place { candidate: 0, passed_over: [] },
  ]
}

test "a candidate whom nobody ranked gets no place, even from the top of the tie-break order" {
  expect order_of("C B/A, C B", 3) == "CB"
  expect order_of("", each(0, 3)) == ""
}
