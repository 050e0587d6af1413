import /src/jury { Jury }
import /src/samples { jury_of, picture_of }
import ./chair { Chair }
import ./reading { last_panel }

fn lanes_after(pictures: Str, keys: Str) -> Text {
  var chair = Chair.new(jury_of(pictures, 4))
  _ = chair.press(keys)
  chair.app.jury().lanes.map(lane => picture_of(lane)).join(",")
}

test "the lanes stay shut until the order is fixed" {
  var chair = Chair.new(Jury.new())
  expect chair.press("aAda\r\x1blaIto\r\x1b2\r").contains("The lanes open once")
  expect chair.press("1fy").contains("To place")
}

test "a lane is entered from the top, and the cursor goes on to whoever is waiting" {
  expect lanes_after("", "\r\r\r\r") == "A B C D"
  expect lanes_after("", "jj\r=x\r") == "CD A"
  expect lanes_after(",", "j\r\rl\r\r") == "B C,A B"
}

test "the cursor follows a candidate who is moved" {
  expect lanes_after("A B C D", "JJ") == "B C A D"
  expect lanes_after("A B C D", "jjjKK=") == "AD B C"
  expect lanes_after("A B C D,D C B A", "jl\x7f") == "A B C D,D C A"
  expect lanes_after("A B C D", "xu") == "A B C D"
}

test "a lane shows its ties, who is left to place, and who is left out" {
  var chair = Chair.new(jury_of("BCD A/F", 6), (40, 17))
  expect chair.press("").lines()[1..13].join("\n") == """
    ╭ Judge 1 ─────────╮╭ Combined ────────╮
    │ 1┌ Ben           ││ 1* Ben           │
    │  │ Cleo          ││ 2* Cleo          │
    │  └ Dev           ││ 3  Dev           │
    │ 4  Ada           ││ 4  Ada           │
    │                  ││                  │
    │To place          ││* tie rule helped │
    │    Eva           ││                  │
    │                  ││                  │
    │Abstains on       ││                  │
    │    Finn          ││                  │
    ╰──────────────────╯╰──────────────────╯
    """
}

test "the lanes scroll sideways to the judge with the cursor" {
  var chair = Chair.new(jury_of(",,,,,,", 4))
  expect chair.press("").contains("› Judge 3")
  screen = chair.press("llllll")
  expect screen.contains("‹ Judge 5") and screen.contains("Judge 7")
}

test "long names that begin alike can be told apart in a lane" {
  var jury = jury_of("A B,,,,,,,,", 2)
  jury.rename_candidate(0, "Alexandra Petrova")
  jury.rename_candidate(1, "Alexandra Petrenko")
  var chair = Chair.new(jury, (each(80, 160), 24))
  screen = chair.press("")
  expect screen.contains("1  Alexandra Petrova") and screen.contains("2  Alexandra Petrenko")
}

test "undo takes back the last move that did something" {
  expect lanes_after("A B C", "jjj\r\ru") == "A B C"
  expect lanes_after("", "\r\x7fu") == ""
}

test "a judge only ranks their own student after Del" {
  var chair = Chair.with_sample()
  sample = copy chair.app.jury()
  _ = chair.press("lllljjjjj")
  for key in ["\r", " ", "="] {
    screen = chair.press(key)
    expect chair.app.jury() == sample and chair.ranked_names()[0] == "Yuna Park"
    expect screen.contains("Mr. Silva abstains on Yuna Park. To rank them, press Del first.")
  }

  expect chair.press("u").contains("There's nothing to undo.")

  _ = chair.press("\x1b[3~\r")
  expect chair.app.jury().lanes[4].groups().last() == [2]
  expect chair.ranked_names()[..3] == ["Emil Novak", "Noor Haddad", "Yuna Park"]
}

test "a lane is entered at its top until it's started, and not when it's only empty again" {
  var chair = Chair.new(jury_of("A B C,", 3))
  for (keys, expected) in [("jjl\r", "A"), ("k\x1b[3~", ""), ("hjjl\r", "C")] {
    _ = chair.press(keys)
    expect picture_of(chair.app.jury().lanes[1]) == expected
  }
}

test "the page keys go ten rows, and Shift with an arrow moves a candidate" {
  var jury = Jury.new()
  for number in 1..=25 { jury.add_candidate("P{number}") }
  jury.add_judge("Ito")
  jury.fix_order()
  for candidate in 0..25 { jury.arrange(0, candidate, :to_bottom) }

  var chair = Chair.new(jury)
  _ = chair.press("\x1b[6~\x1b[6~\x1b[5~\x1b[1;2B")
  expect last_panel(chair.press("3 k ")).starts_with("P12 (11th) is above P11 (12th).")
}
