import ./model { lane_from, random_jury }
import ./ranking { rank }
import ./samples { jury_of, jury_with }

const circle_report: [u8] = embed "../test/circle_report.txt"

fn text_of(jury: Jury) -> Text { as_text(jury, rank(jury.lanes, jury.candidates.size)) }

test "a whole report, with a circle, a tie and abstentions" {
  expect text_of(jury_of("A B C DE, B C A D/E, C A B E/D", 5)) == circle_report
}

test "a ranking from unfinished lanes says so, and names whoever has no place" {
  text = text_of(jury_of("A B/C, B", 3))
  expect text.contains("PROVISIONAL: some candidates are yet to be placed by Judge 2.")
  expect text.contains("Not ranked by any judge: Cleo")
    and text.contains("Yet to place Ada and Cleo")
  expect text.contains("Ada beats every rival") and text.contains("The rule wasn't used.")
}

test "a late candidate is marked in the tie-break order" {
  var jury = jury_of("A", 1)
  jury.add_candidate("Zed")
  expect text_of(jury).contains("2. Zed (added after it was fixed)")
}

test "every use of the tie rule, every circle and every pair is written down" (seed: u32) {
  jury = jury_with(random_jury(seed, 7).map(scores => lane_from(scores)), 7)
  ranking = rank(jury.lanes, 7)
  [_, circles, ties, _, pairs, _] = sections(jury, ranking) else panic("a section is missing")

  expect ties.lines.count(line => line.starts_with("Use ")) == tie_rule.uses_in(ranking).size
  expect circles.lines.count(line => line.contains("skipped"))
    == ranking.decisions.count(decision => not decision.is_accepted())
  expect pairs.lines.size - 2 == ranking.places.size * (ranking.places.size - 1) / 2
}
