test "a name is trimmed, and has to be printable and new" {
  var jury = Jury.new()
  jury.add_candidate("  Zoë ")
  expect jury.add_candidate(" \t") fails :blank_name
  expect jury.add_candidate("a\x1b[2Jb") fails :unprintable_name
  expect jury.add_candidate("ZOË") fails :name_taken
  expect jury.candidate_names() == ["Zoë"]
}
