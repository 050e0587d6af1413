import ./chair { Chair }

fn after(keys: Str) -> Jury {
  var chair = Chair.new(Jury.new())
  _ = chair.press("aAda\rBen\rCleo\r\rlaIto\rRoth\r\rh{keys}")
  chair.app.jury()
}

test "names are typed one after another, and an empty one closes the dialog" {
  expect after("").candidate_names() == ["Ada", "Ben", "Cleo"]
  expect after("").judge_names() == ["Ito", "Roth"]
}

test "a name that's refused is explained until the next key" {
  var chair = Chair.new(Jury.new())
  expect chair.press("aAda\rada\r").contains("already on the list")
  expect not chair.press("m").contains("already on the list")
  expect chair.app.typed_name == "adam"
}

test "names can be moved, corrected and removed, and that can be undone" {
  expect after("KKKJ").candidate_names() == ["Ada", "Cleo", "Ben"]
  expect after("\x1b[1;2A").candidate_names() == ["Ada", "Cleo", "Ben"]
  expect after("krji\r").candidate_names() == ["Ada", "Benji", "Cleo"]
  expect after("xxxxu").candidate_names() == ["Ada"]
  expect after("lxrh\r").judge_names() == ["Itoh"]
  expect after("lre\r").judge_names() == ["Ito", "Rothe"]
}

test "drawing lots again and again gives every order" {
  var chair = Chair.new(after("")), seen = Set<List<Text>>()
  for _ in 0..200 {
    _ = chair.press("d")
    seen.add(chair.app.jury().candidate_names())
  }

  expect seen.size == 6
}

test "fixing the order asks first, and then nothing changes it" {
  expect not after("fn").is_order_fixed
  expect after("fy").is_order_fixed and after("fy1KdxuuK") == after("fy")
}

test "a candidate who is renamed in a fixed order keeps their old name from everyone else" {
  var chair = Chair.new(Jury.new())
  expect chair.press("aAda\rBen\r\rfykrh\r").contains("1 Adah (was Ada)")
  expect chair.press("jr\x7f\x7f\x7fAda\r").contains("Another candidate has that name")
  expect chair.app.jury().candidate_names() == ["Adah", "Ben"]
}

test "removing a candidate from a fixed order says what to do instead" {
  var chair = Chair.new(Jury.new())
  expect chair.press("aAda\r\rfyx").contains("To withdraw Ada, press x on the Offers screen (6).")
  expect chair.press("6x1").contains("1 Ada (withdrawn)")
  expect chair.press("x").contains("To reinstate Ada, press x on the Offers screen (6).")
}

test "a long list scrolls to the cursor" {
  var jury = Jury.new()
  for number in 1..=60 { jury.add_candidate("Player {number}") }
  var chair = Chair.new(jury)
  screen = chair.press("j".repeat(39))
  expect screen.contains("↑ more") and screen.contains("↓ more")
  expect ui.highlighted_text(chair.render()).trim() == "1 Roster\n40 Player 40"
}
