import /src/model { jury_from, random_jury, slow_count }
import /src/phrases { name }
import /src/samples { jury_of }
import ./chair { Chair }
import ./reading { Panel, panel_rows }

test "selecting two candidates explains their positions, and a third replaces the second" {
  var chair = Chair.new(jury_of("A B C", 4))
  expect chair.press("3").contains("Select two candidates")
  expect chair.press("\r").contains("compare with Ada")
  expect chair.press("j\r").contains("Ada (1st) is above Ben (2nd).")
  expect chair.press("j\r").contains("Ada (1st) is above Cleo (3rd).")
  expect chair.press("j\r").contains("Dev has no place")
  expect chair.press("\r").contains("compare with Ada")
  expect chair.press("\x1b").contains("Select two candidates")
}

test "the explanation follows a change to the lanes, and its undoing" {
  var chair = Chair.new(jury_of("A B", 2))
  _ = chair.press("3\rj\r")
  expect chair.press("2K3").contains("Ben (1st) is above Ada (2nd).")
  expect chair.press("u").contains("Ada (1st) is above Ben (2nd).")
}

test "a selected candidate can be taken away by undo" {
  var chair = Chair.new(jury_of("A", 1))
  expect chair.press("1aZed\r\x1b3\rk\r").contains("Zed has no place")
  expect chair.press("u").contains("compare with Ada")
}

test "a long explanation scrolls" {
  var chair = Chair.new(jury_of("A B C, B C A, C A B", 3), (80, 12))
  expect not chair.press("3\rjj\r").contains("For Cleo")
  expect chair.press("\x1b[6~\x1b[6~").contains("For Cleo")
}

test "this screen and the lanes' show the slow model's order, and mark whom the tie rule helped" (
  seed: u32,
) {
  scores = random_jury(seed, 7)
  expected = slow_count(scores, 7)
  var wanted = List<Text>()
  for at, place in expected.places {
    wanted.push(
      "{at + 1}{if expected.helped.has(place.candidate) { "*" } else { "" }} {name(place.candidate)}"
    )
  }

  var chair = Chair.new(jury_from(scores, 7))
  for (key, panel) in [("2", Panel.last), ("3", Panel.first)] {
    shown = panel_rows(chair.press(key), panel)
    expect shown[..wanted.size] == wanted
    expect shown.has("* tie rule helped") == not expected.helped.is_empty()
  }
}
