fn started() -> Worksheet {
  var sheet = Worksheet.new(Jury.new())
  for name in ["Ada", "Ben"] { sheet.change(jury => jury.add_candidate(name)) }
  sheet.change(jury => jury.add_judge("Ito"))
  sheet.change(jury => jury.fix_order())
  sheet
}

test "a change is counted at once, and undo goes back as far as fixing the order" {
  var sheet = started()
  for candidate in [1, 0] {
    sheet.change(jury => jury.arrange(0, Size(candidate), :to_bottom))
  }

  expect sheet.ranking.places.map(place => place.candidate) == [1, 0]

  expect sheet.undo()
  expect sheet.ranking.places.map(place => place.candidate) == [1]
  expect sheet.undo()
  expect not sheet.undo()
  expect sheet.jury.is_order_fixed
}

test "a change that's refused or does nothing leaves nothing to undo" {
  var sheet = started()
  expect sheet.change(jury => jury.remove_candidate(0)) fails :order_fixed
  sheet.change(jury => jury.arrange(0, 0, :up))
  expect not sheet.undo()
}

test "undo takes a late candidate away only if they have never been ranked" {
  var sheet = started()
  for name in ["Yan", "Zed"] { sheet.change(jury => jury.add_candidate(name)) }
  sheet.change(jury => jury.arrange(0, 3, :abstain))
  sheet.change(jury => jury.arrange(0, 2, :to_bottom))

  for _ in 0..3 { expect sheet.undo() }
  expect not sheet.undo()
  expect sheet.jury.candidate_names() == ["Ada", "Ben", "Yan"] and sheet.ranking.places.is_empty()
}
