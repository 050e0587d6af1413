test "a name is trimmed, and has to be printable and new" {
  var jury = Jury.new()
  jury.add_candidate("  Zoë ")
  expect jury.add_candidate(" \t") fails :blank_name
  expect jury.add_candidate("a\x1b[2Jb") fails :unprintable_name
  expect jury.add_candidate("ZOË") fails :name_taken
  expect jury.candidate_names() == ["Zoë"]
}

fn trio() -> Jury {
  var jury = Jury.new()
  for name in ["Ada", "Ben", "Cleo"] { jury.add_candidate(name) }
  for name in ["Ito", "Roth"] { jury.add_judge(name) }
  jury
}

test "a name can be corrected, but not to someone else's" {
  var jury = trio()
  jury.rename_candidate(0, "ADA")
  jury.rename_judge(1, "Ben")
  expect jury.rename_candidate(0, "ben") fails :name_taken
  expect jury.rename_judge(1, "ito") fails :name_taken
  expect jury.candidate_names() == ["ADA", "Ben", "Cleo"] and jury.judge_names() == ["Ito", "Ben"]
}

test "the tie-break order is arranged first, and the lanes afterward" {
  var jury = trio(), rng = random.new(1)
  expect jury.arrange(0, 0, :to_bottom) fails :order_not_fixed
  jury.swap_candidates(0, 2)
  jury.remove_candidate(1)

  jury.fix_order()
  jury.arrange(1, 0, :to_bottom)
  expect jury.swap_candidates(0, 1) fails :order_fixed
  expect jury.remove_candidate(0) fails :order_fixed
  expect jury.draw_lots(edit rng) fails :order_fixed
  expect jury.candidate_names() == ["Cleo", "Ada"] and jury.lanes[1].is_ranked(0)
}

test "a late candidate joins the end of the order, unplaced" {
  var jury = trio()
  jury.fix_order()
  jury.add_candidate("Dev")
  expect jury.candidates[3] == Candidate { name: "Dev", fixed_name: "Dev", is_late: true }
  expect not jury.candidates[2].is_late and jury.lanes[0].standing(3) is :unplaced
}

test "a candidate can withdraw once the order is fixed, and can be reinstated" {
  var jury = trio()
  expect jury.toggle_withdrawal(1) fails :too_early

  jury.fix_order()
  before = copy jury
  jury.toggle_withdrawal(1)
  expect jury.candidates.map(candidate => candidate.is_withdrawn) == [false, true, false]
  jury.toggle_withdrawal(1)
  expect jury == before
}

test "a judge has finished once all whom they're yet to place have withdrawn" {
  var jury = trio()
  jury.fix_order()
  for (judge, candidate) in [(0, 0), (0, 1), (1, 0)] {
    jury.arrange(Size(judge), Size(candidate), :to_bottom)
  }

  expect jury.unfinished_judges() == ["Ito", "Roth"]
  jury.toggle_withdrawal(2)
  expect jury.unfinished_judges() == ["Roth"]
  jury.toggle_withdrawal(1)
  expect jury.unfinished_judges().is_empty()
}

test "renaming can't swap two candidates in a fixed order, or send one to its end" {
  var jury = trio()
  jury.fix_order()
  jury.rename_candidate(0, "Spare")
  name = each("Ada", " ADA")
  expect jury.rename_candidate(1, name) fails :name_reserved
  expect jury.add_candidate(name) fails :name_reserved
  expect jury.candidate_names() == ["Spare", "Ben", "Cleo"]

  jury.rename_candidate(0, "Ada")
  expect not jury.candidates[0].is_renamed()
}

test "until the order is fixed, a name that's given up is free" {
  var jury = trio()
  for (candidate, name) in [(0, "Spare"), (1, "Ada"), (0, "Ben")] {
    jury.rename_candidate(Size(candidate), name)
  }

  expect jury.candidates.map(candidate => candidate.fixed_name) == ["Ben", "Ada", "Cleo"]
}

test "drawing lots can give any order" {
  var jury = trio(), rng = random.new(1), seen = Set<List<Text>>()
  for _ in 0..100 {
    jury.draw_lots(edit rng)
    expect jury.candidate_names().sorted() == ["Ada", "Ben", "Cleo"]
    seen.add(jury.candidate_names())
  }

  expect seen.size == 6
}

test "spacing and invisible characters don't make a new name" {
  var jury = Jury.new()
  jury.add_candidate("Ada Lee")
  twin = each("Ada  Lee", "Ada\u{a0}Lee", "Ada Lee\u{200b}")
  expect jury.add_candidate(twin) fails :name_taken
  expect jury.add_candidate("\u{200b}") fails :blank_name
}

// Types a name in one of the ways that a reader couldn't tell from the others.
fn retyped(name: Str, edit rng: random.Rng) -> Text {
  spaces = [" ", "  ", "\u{a0}", "\u{3000}", " \u{200b} "]
  unseen = ["", "", "\u{200b}", "\u{200d}", "\u{ad}", "\u{feff}"]
  var typed: Text = unseen[rng.below(unseen.size)]
  for char in (if rng.below(2) == 0 { unicode.nfd(name) } else { unicode.upper(name) }).chars {
    if char == ' ' { typed += spaces[rng.below(spaces.size)] } else { typed.push_char(char) }
    typed += unseen[rng.below(unseen.size)]
  }

  typed
}

type Entry = add_candidate | rename_candidate | add_judge | rename_judge

fn refusal_of(take jury: Jury, entry: Entry, typed: Str) -> Refusal? {
  var edited = jury
  match entry {
    :add_candidate => edited.add_candidate(typed)
    :rename_candidate => edited.rename_candidate(0, typed)
    :add_judge => edited.add_judge(typed)
    :rename_judge => edited.rename_judge(0, typed)
  } catch refusal {
    return refusal
  }

  none
}

test "however it's typed, a name is refused exactly if it reads as blank or as taken" (
  seed: u32,
  entry: Entry,
) {
  var jury = trio(), rng = random.new(seed)
  jury.add_candidate("Zoë Ann Lee")
  jury.add_judge("Zoë Ann Lee")
  expect refusal_of(jury, entry, retyped(" ", edit rng)) == :blank_name
  for name in ["Zoë Ann Lee", " Zoë Ann Lee "] {
    expect refusal_of(jury, entry, retyped(name, edit rng)) == :name_taken
  }

  for name in ["Zoe Ann Lee", "Zoë Annlee", "Zoë Ann"] {
    expect refusal_of(jury, entry, retyped(name, edit rng)) is none
  }
}
