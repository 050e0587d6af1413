import ./ranking { rank }
import ./samples { lanes_of }

fn summary(pictures: Str, candidate_count: Size) -> List<Text> {
  uses_in(rank(lanes_of(pictures), candidate_count)).map(use => match use {
    :equal_majorities(equals) =>
      "{equals.size} equal, {if use.is_decisive() { "decisive" } else { "idle" }}"
    :open_place(at) => "place {at + 1}"
  })
}

test "with no equal margins and no open place, the rule isn't used" {
  expect summary("A B, C A, C A, B C, B C, B C", 3).is_empty()
}

test "equal majorities are reported even if their order changed nothing" {
  expect summary("A B C", 3) == ["3 equal, idle"]
  expect summary("A B C, B C A, C A B", 3) == ["3 equal, decisive"]
}

test "each place that's left open is reported" {
  expect summary("ABC", 3) == ["place 1", "place 2"]
}

test "the rule helps whoever it saves from a defeat, or gives an open place" {
  expect helped(rank(lanes_of("A B C DE, B C A DE, C A B DE"), 5)).keys() == [0, 3]
  expect helped(rank(lanes_of("A B, C A, C A, B C, B C, B C"), 3)).is_empty()
}
