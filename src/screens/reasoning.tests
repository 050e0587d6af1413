import /src/samples { jury_of }
import ./chair { Chair }
import ./reading { panel_rows }

fn top_line(screen: Str) -> Text { panel_rows(screen, :first)[0] }

test "the report can be read by line and by section" {
  var chair = Chair.new(jury_of("A B C, B C A, C A B", 3))
  expect chair.press("5").contains("Uses of the tie rule: 1, of which 1 made a difference.")
  expect top_line(chair.press("j")).starts_with("1. Ada (helped by the tie rule)")
  expect top_line(chair.press("n")).starts_with("CIRCLES")
  expect top_line(chair.press("n")).starts_with("THE TIE RULE")
  expect top_line(chair.press("p")).starts_with("CIRCLES")
}

test "undo changes the report that's on show" {
  var chair = Chair.new(jury_of("A B", 2))
  expect chair.press("J5").contains("Ben beats every rival")
  expect chair.press("u").contains("Ada beats every rival")
}

test "the ranking screen has the summary, until someone is selected" {
  var chair = Chair.new(jury_of("A B", 2))
  expect chair.press("3").contains("Ada beats every rival")
}
