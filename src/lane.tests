import ./samples { lane_of, picture_of }

fn after(picture: Str, letter: u8, move: Move) -> Text {
  var lane = lane_of(picture)
  lane.apply(Size(letter - 'A'), move)
  picture_of(lane)
}

test "a candidate moves past a whole group" {
  expect after("AB C D", 'C', :up) == "C AB D"
  expect after("A BC D", 'A', :down) == "BC A D"
  expect after("A B C", 'A', :to_bottom) == "B C A"
}

test "a candidate who is tied first steps out of the tie" {
  expect after("A BC D", 'C', :up) == "A C B D"
  expect after("A BC D", 'B', :down) == "A C B D"
}

test "a tie joins the group above, or the last one" {
  expect after("AB C D", 'C', :tie) == "ABC D"
  expect after("A B", 'D', :tie) == "A BD"
}

test "a move with nowhere to go does nothing" {
  expect after("A B", 'A', each(Move.up, Move.tie)) == "A B"
  expect after("A B", 'B', :down) == "A B"
  expect after("A B", 'C', each(Move.up, Move.down)) == "A B"
  expect after("", 'A', :tie) == ""
}

test "a judge prefers only among those they ranked" {
  lane = lane_of("AB C/D")
  expect lane.prefers(0, 2) and not lane.prefers(2, 0) and not lane.prefers(0, 1)
  left_out = each(3, 4)
  expect not lane.prefers(0, left_out) and not lane.prefers(left_out, 0)
  expect lane.candidates_with(:abstained, 5) == [3] and lane.candidates_with(:unplaced, 5) == [4]
}

type Entrant = Size where it < 5

test "the groups on show are what's counted" (moves: List<(Entrant, Move)>) {
  var lane = Lane.new("Judge")
  for (candidate, move) in moves { lane.apply(candidate, move) }

  groups = lane.groups()
  expect groups.all(group => not group.is_empty())
  for a in 0..5 {
    expect groups.count(group => group.has(a)) == if lane.is_ranked(a) { 1 } else { 0 }
    for b in 0..5 {
      is_shown_above = groups.find_where(group => group.has(a)) is some(high)
        and groups.find_where(group => group.has(b)) is some(low)
        and high < low
      expect lane.prefers(a, b) == is_shown_above
    }
  }
}

test "a move changes the lane only if that shows" (moves: List<(Entrant, Move)>) {
  var lane = Lane.new("Judge")
  for (candidate, move) in moves {
    before = copy lane
    lane.apply(candidate, move)
    looks_the_same = lane.groups() == before.groups()
      and lane.candidates_with(:abstained, 5) == before.candidates_with(:abstained, 5)
    expect (lane == before) == looks_the_same
  }
}
