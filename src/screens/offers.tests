import /src/jury { Jury }
import /src/model { CandidateCount }
import /src/offers_model { random_audition }
import /src/samples { jury_of }
import ./chair { Chair }
import ./reading { above_panels, filled_rows }

test "the screen shows what the slow model does" (seed: u32, count: CandidateCount) {
  audition = random_audition(seed, count)
  var chair = Chair.new(audition.jury())
  screen = chair.press("6")
  expect [above_panels(screen)] + filled_rows(screen) == audition.slow_lines()
}

test "the header has room for every screen's name in 80 columns" {
  var chair = Chair.new(Jury.new())
  expect chair.press("6").lines()[0].trim().ends_with("5 Reasoning  6 Offers")
}

test "x withdraws and reinstates, and either can be undone" {
  var jury = jury_of("A B C", 3)
  jury.set_offers(1)
  var chair = Chair.new(jury)
  before = filled_rows(chair.press("6"))
  after = filled_rows(chair.press("x"))
  expect after == ["Offered (1 of 1)", "2 Ben", "Not offered", "3 Cleo", "Withdrawn", "1 Ada"]
  expect filled_rows(chair.press("x")) == before
  expect filled_rows(chair.press("u")) == after
  expect filled_rows(chair.press("u")) == before
}

test "the cursor goes through every candidate, in the order that they're shown" {
  var chair = Chair.new(jury_of("C A D", 4)), visited = List<Text>()
  _ = chair.press("6xkkkk")
  for _ in 0..5 {
    visited.push(ui.highlighted_text(chair.render()).lines()[1].trim())
    _ = chair.press("j")
  }

  expect visited == ["1 Cleo", "3 Dev", "Ben", "2 Ada", "2 Ada"]
}

test "x is refused until the tie-break order is fixed" {
  var chair = Chair.new(Jury.new())
  screen = chair.press("{each("", "aAda\r\x1b")}6jx")
  expect screen.contains("Nobody can withdraw until the tie-break order is fixed.")
  expect above_panels(screen) == "Nobody has been ranked yet." and not screen.contains("Withdrawn")
}

test "it does nothing in a fixed order that's empty" {
  var chair = Chair.new(jury_of("", 0))
  expect chair.press("6") == chair.press("jx")
}

test "a long list of the borderline scrolls, and leaves room for the groups" {
  var jury = jury_of("", 0)
  for at in 0..100 {
    jury.add_candidate("Player {at + 1}")
    jury.arrange(0, at, if at == 0 { :to_bottom } else { :tie })
  }

  jury.set_offers(1)
  var chair = Chair.new(jury)
  screen = chair.press("6")
  expect above_panels(screen)
    .starts_with("The tie-break order may have decided the offers among Player 1,")
  expect filled_rows(screen)[..2] == ["Offered (1 of 1)", "1 Player 1"]
  expect above_panels(chair.press("\x1b[6~".repeat(3))).ends_with("Player 99 and Player 100.")
}

fn Chair.numbers(self) -> (Size, Size) { (@app.jury().offers, @app.jury().waiting_list) }

test "o and w set the numbers, even before the order is fixed, and that can be undone" {
  var chair = Chair.new(each(jury_of("A B C", 3), Jury.new()))
  expect chair.press("6").contains("0 offers, and a waiting list of 0")
  expect chair.press("o").contains("Number of offers")
  expect chair.press("1\rw").contains("Length of the waiting list")
  expect chair.press("999\r").contains("1 offer, and a waiting list of 999")
  expect chair.press("o 020 \r").contains("20 offers, and a waiting list of 999")
  expect chair.press("uu").contains("1 offer, and a waiting list of 0")
}

test "anything but a whole number from 0 to 999 is refused, and another can be tried" {
  var chair = Chair.new(jury_of("A B C", 3))
  key = each("o", "w")
  _ = chair.press("6o2\rw2\r{key}")
  for typed in ["-1", "1000", "2.5", "two", "", " ", "+3", "1 2", "1e2", "0x1", "9".repeat(30)] {
    expect chair.press("{typed}\r").contains("Type a whole number from 0 to 999.")
    expect chair.numbers() == (2, 2)
  }

  _ = chair.press("0\r")
  expect chair.numbers() == if key == "o" { (0, 2) } else { (2, 0) }
}

test "what's typed for a number isn't taken for keys, and Esc leaves it as it was" {
  var chair = Chair.new(jury_of("A B C", 3))
  before = chair.press("6o2\r")
  expect chair.press("{each("o", "w")}123uxq45").contains("123uxq45")
  expect chair.press("\x1b") == before
  expect chair.press("o3\r").contains("Offered (3 of 3)")
}
