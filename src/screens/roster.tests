import ./chair { Chair }

fn after(keys: Str) -> Jury {
  var chair = Chair.new(Jury.new())
  _ = chair.press("aAda\rBen\rCleo\r\x1blaIto\rRoth\r\x1bh{keys}")
  chair.app.jury()
}

test "names are typed one after another, until Esc closes the dialog" {
  expect after("").candidate_names() == ["Ada", "Ben", "Cleo"]
  expect after("").judge_names() == ["Ito", "Roth"]
}

test "a name that's refused is explained until the next key" {
  var chair = Chair.new(Jury.new())
  expect chair.press("aAda\rada\r").contains("already on the list")
  expect not chair.press("m").contains("already on the list")
  expect chair.app.typed == "adam"
}

test "names can be moved, corrected and removed, and that can be undone" {
  expect after("KKKJ").candidate_names() == ["Ada", "Cleo", "Ben"]
  expect after("\x1b[1;2A").candidate_names() == ["Ada", "Cleo", "Ben"]
  expect after("krji\r").candidate_names() == ["Ada", "Benji", "Cleo"]
  expect after("xxxxu").candidate_names() == ["Ada"]
  expect after("lxrh\r").judge_names() == ["Itoh"]
  expect after("lre\r").judge_names() == ["Ito", "Rothe"]
}

test "drawing lots again and again gives every order" {
  var chair = Chair.new(after("")), seen = Set<List<Text>>()
  for _ in 0..200 {
    _ = chair.press("d")
    seen.add(chair.app.jury().candidate_names())
  }

  expect seen.size == 6
}

test "fixing the order asks first, and then nothing changes it" {
  expect not after("fn").is_order_fixed
  expect after("fy").is_order_fixed and after("fy1KdxuuK") == after("fy")
}

test "a candidate who is renamed in a fixed order keeps their old name from everyone else" {
  var chair = Chair.new(Jury.new())
  expect chair.press("aAda\rBen\r\x1bfykrh\r").contains("1 Adah (was Ada)")
  expect chair.press("jr\x7f\x7f\x7fAda\r").contains("Another candidate has that name")
  expect chair.app.jury().candidate_names() == ["Adah", "Ben"]
}

test "removing a candidate from a fixed order says what to do instead" {
  var chair = Chair.new(Jury.new())
  expect chair.press("aAda\r\x1bfyx").contains("To withdraw Ada, press x on the Offers screen (6).")
  expect chair.press("6x1").contains("1 Ada (withdrawn)")
  expect chair.press("x").contains("To reinstate Ada, press x on the Offers screen (6).")
}

test "a long list scrolls to the cursor" {
  var jury = Jury.new()
  for number in 1..=60 { jury.add_candidate("Player {number}") }
  var chair = Chair.new(jury)
  screen = chair.press("j".repeat(39))
  expect screen.contains("↑ more") and screen.contains("↓ more")
  expect ui.highlighted_text(chair.render()).trim() == "1 Roster\n40 Player 40"
}

test "x asks before it removes a judge's lane" {
  var chair = Chair.with_sample()
  sample = copy chair.app.jury()
  before = chair.press("1l")
  asking = chair.press("x")
  expect chair.app.jury() == sample
  expect asking.contains("Remove Prof. Ito and their lane?")
  expect asking.contains("Undo may not be able to bring the lane back.")
  expect chair.press("\r xuqarfYN123456jkhl\t\x7f\x1b[B\x1b[200~y\x1b[201~") == asking
  expect chair.press(each("n", "\x1b")) == before and chair.app.jury() == sample

  expect chair.press("xy").contains("Prof. Ito is removed.") and chair.app.jury().lanes.size == 4
  expect chair.ranked_names()[..3] == ["Emil Novak", "Noor Haddad", "Yuna Park"]
  _ = chair.press("u")
  expect chair.app.jury() == sample

  expect chair.press("aDr. Lind\r\x1bx").contains("Dr. Lind is removed.")
  expect chair.app.jury() == sample
}

test "undo says so if it stops at a late candidate" {
  var chair = Chair.with_sample()
  _ = chair.press("1aZoe\r\x1b2\r")
  expect chair.app.jury().lanes[0].is_ranked(6)
  expect chair.press("u").contains("Undone.") and not chair.app.jury().lanes[0].is_ranked(6)
  expect chair.press("u")
    .contains("Undo can't go back past the adding of a late candidate who has been ranked.")
  expect chair.app.jury().name(6) == "Zoe"
}

test "an Enter too many doesn't turn the next name into commands" {
  var chair = Chair.new(Jury.new())
  _ = chair.press("aAda\rBo\rCy\r\rQuentin\r\rSofya\r\x1b")
  expect chair.app.jury().candidate_names() == ["Ada", "Bo", "Cy", "Quentin", "Sofya"]
  expect not chair.app.jury().is_order_fixed

  expect chair.press("kkkkr\x7f\x7f\x7f\r").contains("Rename the candidate")
  expect not chair.press("\x1b").contains("Rename") and chair.app.jury().name(0) == "Ada"
}

// Outside a dialog, most of these letters would be commands.
const typed_names: List<Text> = [
  "", "", "", " ", "Quentin", "Sofya", "Max", "Jakub 2", "Ada", "Ito",
]

test "whatever is entered for a name, the dialog stays open until Esc or a renaming" {
  var rng = random.new(u32(each(0..10)))
  var chair = Chair.new(after(each("", "fy")))
  (is_judge, is_renaming) = (each(false, true), each(false, true))
  _ = chair.press(if is_judge { "1l" } else { "1h" })
  at = if is_judge { chair.app.judge } else { chair.app.candidate }
  title = if is_renaming { "Rename the " } else { "New " }
  var expected = copy chair.app.jury()
  _ = chair.press(if is_renaming { "r" } else { "a" })
  for _ in 0..8 {
    name = typed_names[rng.below(typed_names.size)]
    is_accepted = {
      match (is_judge, is_renaming) {
        (false, false) => expected.add_candidate(name)
        (false, true) => expected.rename_candidate(at, name)
        (true, false) => expected.add_judge(name)
        (true, true) => expected.rename_judge(at, name)
      }

      true
    } catch _ {
      false
    }

    // Ctrl-U clears what was there.
    is_open = chair.press("\x15{name}\r").contains(title)
    expect chair.app.jury() == expected and is_open == not (is_renaming and is_accepted)
    if not is_open { break }
  }

  expect not chair.press("\x1b").contains(title) and chair.app.jury() == expected
}
