import ./model { jury_from, random_jury }
import ./samples { jury_of, picture_of }

test "a file that's written by hand is read" {
  jury = decode(`
    {"candidates": ["Ada", "Ben", "Cleo"], "late_candidates": ["Dev"], "is_order_fixed": true,
     "judges": [{"name": "Ito", "ranking": [["Dev"], ["Ada", "Cleo"]], "abstains_on": ["Ben"]}]}
    `)
  expect picture_of(jury.lanes[0]) == "D AC" and jury.lanes[0].standing(1) is :abstained
  expect jury.candidates.map(candidate => candidate.is_late) == [false, false, false, true]
  expect (jury.offers, jury.waiting_list) == (0, 0)
  expect not jury.candidates.any(candidate => candidate.is_withdrawn)
}

test "a jury reads back as it was" (seed: u32) {
  var jury = jury_from(random_jury(seed, 6), 6)
  jury.add_candidate(`"Late" \ Zoë`)
  expect decode(encode(jury)) == jury
}

test "so do the names that the order was fixed with" {
  var jury = jury_of("B A", 2)
  jury.add_candidate("Zed")
  jury.rename_candidate(0, "Adah")
  jury.rename_candidate(2, "Zedd")
  expect decode(encode(jury)) == jury
}

test "so does a withdrawal, under a name that has since been corrected" {
  var jury = jury_of("B A", 2)
  jury.add_candidate("Zed")
  candidate = Size(each(0..3))
  jury.toggle_withdrawal(candidate)
  jury.rename_candidate(candidate, "Yan")
  expect decode(encode(jury)) == jury and jury.is_withdrawn(candidate)
}

test "so do the number of offers and the length of the waiting list" (
  offers: Quota,
  length: Quota,
) {
  var jury = each(jury_of("B A", 2), Jury.new())
  jury.set_offers(offers)
  jury.set_waiting_list(length)
  reopened = decode(encode(jury))
  expect reopened == jury and (reopened.offers, reopened.waiting_list) == (offers, length)
}

test "so does one whose order isn't fixed" {
  var jury = Jury.new()
  jury.add_candidate("Ada")
  jury.add_judge("Ito")
  expect decode(encode(jury)) == jury
}

fn problem(from: Str, to: Str) -> Text {
  valid = `{"candidates":["Ada","Ben"],"is_order_fixed":true,"judges":[{"name":"Ito","ranking":[["Ada"]]}]}`
  _ = decode(valid.replace(from, to)) catch invalid { return invalid.reason }
  "none"
}

test "a file that breaks a rule is refused, with the reason" {
  expect problem(`[["Ada"]]`, `[["Ada"],["Ada"]]`) == `the lane of Ito has "Ada" twice`
  expect problem(`]]`, `]],"abstains_on":["Ada"]`) == `the lane of Ito has "Ada" twice`
  expect problem(`[["Ada"]]`, `[["Eva"]]`) == `the lane of Ito has "Eva", who isn't a candidate`
  expect problem("Ben", "ada") == `"ada": That name is already on the list.`
  expect problem("true", "false").contains("has to be fixed before")
  expect problem("true", `false,"late_candidates":["Eva"]`).contains("late candidates")
  expect problem("true", `true,"late_candidates":["ben"]`).contains("already on the list")
  expect problem("Ito", " ") == `" ": A name can't be blank.`
  expect problem("true", `true,"renamed":[{"from":"Eva","to":"Eve"}]`)
    == `"Eva" is renamed, but isn't a candidate`
  expect problem("true", `true,"renamed":[{"from":"Ada","to":"Eva"},{"from":"Ben","to":"Ada"}]`)
    == `"Ada": Another candidate has that name in the fixed tie-break order.`
  expect problem("ranking", "rankings").starts_with(`"judges[0].*": isn't known`)
}

test "so is one with a withdrawal that the chair couldn't have entered" {
  expect problem("true", `true,"withdrawn":["ben "]`) == "none"
  expect problem("true", `true,"withdrawn":["Eva"]`) == `"Eva" is withdrawn, but isn't a candidate`
  expect problem("true", `true,"withdrawn":["Ben","BEN"]`) == `"BEN" is withdrawn twice`
  expect problem("true", `false,"withdrawn":["Ben"]`).contains("Nobody can withdraw until")
}

test "so is one with a number that's out of range" {
  field = each("offers", "waiting_list")
  expect problem("true", "true,\"{field}\":{each("-1", "1000", "2.5")}").contains(field)
}

test "a damaged file is read or refused, and never causes a panic" (at: u16, byte: u8) {
  var bytes = encode(jury_of("AB C/D, D A", 4)).into_bytes()
  bytes[at % bytes.size] = byte
  _ = decode(bytes) catch _ { return }
}

test "a lane that's written by hand may type a name another way" {
  jury = decode(`
    {"candidates": ["Ada ", "Zoe\u0308", "Ben "], "is_order_fixed": true,
     "renamed": [{"from": "Ben ", "to": "Ben Ito"}],
     "judges": [{"name": "Ito", "ranking": [["Zo\u00eb"], ["Ada "], ["ben  ito"]]}]}
    `)
  expect picture_of(jury.lanes[0]) == "B A C"
}
