import ./model {
  CandidateCount, Expected, Scores, another_order_differs, jury_from, margin_of, random_jury,
  slow_count, varied_juries, votes,
}
import ./offers_model { random_audition }
import ./phrases { any_order, level_pair, listed, may_depend, name, ordinals, read_chain, score }
import ./ranking { rank }
import ./samples { jury_of }

const circle_report: [u8] = embed "../test/circle_report.txt"

fn text_of(jury: Jury) -> Text { as_text(jury, rank(jury.lanes, jury.candidates.size)) }

test "a whole report, with a circle, a tie and abstentions" {
  expect text_of(jury_of("A B C DE, B C A D/E, C A B E/D", 5)) == circle_report
}

test "a ranking from unfinished lanes says so, and names whoever has no place" {
  text = text_of(jury_of("A B/C, B", 3))
  expect text.contains("PROVISIONAL: some candidates are yet to be placed by Judge 2.")
  expect text.contains("Not ranked by any judge: Cleo")
    and text.contains("Yet to place Ada and Cleo")
  expect text.contains("Ada beats every rival") and text.contains("The rule wasn't used.")
}

test "a late candidate is marked in the tie-break order" {
  var jury = jury_of("A", 1)
  jury.add_candidate("Zed")
  expect text_of(jury).contains("2. Zed (added after it was fixed)")
}

test "the tie-break order is given as it was fixed, even after a swap by names that look alike" {
  var jury = jury_of("AB", 2)
  jury.rename_candidate(0, "Ben.")
  jury.rename_candidate(1, "Ada.")
  expect text_of(jury).contains("""
    The tie-break order, fixed before any lane was filled in:
      1. Ada (since renamed Ben.)
      2. Ben (since renamed Ada.)
    """)
}

test "every use of the tie rule, every circle and every pair is written down" (seed: u32) {
  jury = jury_from(random_jury(seed, 7), 7)
  ranking = rank(jury.lanes, 7)
  [_, circles, ties, _, pairs, _] = sections(jury, ranking) else panic("a section is missing")

  expect ties.lines.count(line => line.starts_with("Use ")) == tie_rule.uses_in(ranking).size
  expect circles.lines.count(line => line.contains("skipped"))
    == ranking.decisions.count(decision => not decision.is_accepted())
  expect pairs.lines.size - 2 == ranking.places.size * (ranking.places.size - 1) / 2
}

type FewCandidates = Size where it <= 5

test "the jury is warned if another tie-break order would move anyone, and else told that none would" (
  seed: u32,
  count: FewCandidates,
) {
  scores = random_jury(seed, count)
  jury = jury_from(scores, count)
  ranking = rank(jury.lanes, count)
  could_move = another_order_differs(scores, count, ranking.places)
  for lines in [summary(jury, ranking), as_text(jury, ranking).lines().map(line => "{line}")] {
    expect lines.has(may_depend) == could_move
    expect lines.has(any_order) == (not could_move and not ranking.places.is_empty())
  }
}

// What follows writes down what each section should say, from the slow model.

fn expected_decision(decision: Decision) -> Text {
  "{score(decision.majority)}: " + match decision.verdict {
    :accepted => "accepted"
    :outweighed => "skipped"
    :lost_tie => "skipped by the tie rule"
  }
}

fn expected_opening(scores: [Scores], count: Size, expected: Expected) -> List<Text> {
  var lines = List<Text>()
  placed = expected.places.map(place => place.candidate)
  for at, candidate in placed {
    note = if expected.helped.has(candidate) { " (helped by the tie rule)" } else { "" }
    lines.push("{at + 1}. {name(candidate)}{note}")
  }

  for candidate in 0..count {
    if not placed.has(candidate) { lines.push("Not ranked by any judge: {name(candidate)}") }
  }

  if placed.is_empty() { return lines + ["", "Nobody has been ranked yet."] }
  champion =
    placed.first_where(a => placed.all(b => a == b or votes(scores, a, b) > votes(scores, b, a)))
  skipped = expected.decisions.count(decision => decision.verdict is not :accepted)
  decisive = expected.uses.count(((_, is_decisive)) => is_decisive)
  lines + [
    "",
    "{champion.map(candidate => name(candidate)) else "Nobody"} beats every rival head to head.",
    "Majorities skipped to avoid a circle: {skipped} of {expected.decisions.size}.",
    "Uses of the tie rule: {expected.uses.size}, of which {decisive} made a difference.",
    if decisive > 0 { may_depend } else { any_order },
  ]
}

// A circle may be shown by any chain that's strong enough.
fn check_circles(lines: [Text], expected: Expected) {
  skipped = expected.decisions.filter(decision => decision.verdict is not :accepted)
  if skipped.is_empty() {
    expect lines == ["The majorities form no circle."]
    return
  }

  var at = 0
  for decision in skipped {
    expect lines[at] == "{expected_decision(decision)}. It would have closed a circle with:"
    (winner, loser) = (decision.majority.winner, decision.majority.loser)
    at += 1 + read_chain(lines[at + 1..], loser, winner, expected.overruling(decision)).size
  }

  expect at == lines.size
}

fn expected_ties(count: Size, expected: Expected) -> List<Text> {
  var lines: List<Text> = ["The tie-break order, fixed before any lane was filled in:"]
  for candidate in 0..count { lines.push("  {candidate + 1}. {name(candidate)}") }
  if expected.uses.is_empty() { return lines + ["", "The rule wasn't used."] }

  for number, (use, is_decisive) in expected.uses {
    lines.push("")
    match use {
      :equal_majorities(equals) => {
        subject = "{equals.size} majorities with a margin of {margin_of(equals[0].majority)}"
        effect = if is_decisive { "decided which to skip" } else { "changed nothing" }
        lines.push("Use {number + 1}: it ordered {subject}, which {effect}.")
        for decision in equals { lines.push("  {expected_decision(decision)}") }
      }
      :open_place(at) => {
        choice = "{ordinals[at]} place to {name(expected.places[at].candidate)}"
        others = listed(expected.places[at].passed_over.map(other => name(other)))
        lines.push("Use {number + 1}: it gave {choice}, ahead of {others}.")
      }
    }
  }

  lines
}

fn expected_pairs(scores: [Scores], expected: Expected) -> List<Text> {
  var lines = expected.decisions.map(decision => expected_decision(decision))
  placed = expected.places.map(place => place.candidate)
  for at, a in placed {
    for b in placed[at + 1..] {
      if votes(scores, a, b) != votes(scores, b, a) { continue }
      lines.push("{name(a)} and {name(b)}: {level_pair(scores, a, b)}")
    }
  }

  lines
}

fn expected_lanes(scores: [Scores]) -> List<Text> {
  var lines = List<Text>()
  for judge, given in scores {
    if judge > 0 { lines.push("") }
    lines.push("Judge {judge + 1}")
    for level in reverse 0..6 {
      number = 1 + given.count(other => other is some(higher) and higher > level)
      tied = names_given(given, level)
      if not tied.is_empty() { lines.push("  {number}. {tied.join(" = ")}") }
    }

    if given.has(none) {
      lines.push("  Abstains on {listed(names_given(given, none))}")
    }
  }

  lines
}

fn names_given(given: Scores, wanted: Int?) -> List<Text> {
  var names = List<Text>()
  for candidate, level in given {
    if level == wanted { names.push(name(candidate)) }
  }

  names
}

fn check_report(scores: [Scores], count: Size) {
  jury = jury_from(scores, count)
  ranking = rank(jury.lanes, count)
  expected = slow_count(scores, count)
  parts = sections(jury, ranking)
  [opening, circles, ties, neighbors, pairs, lanes] = parts else panic("a section is missing")

  expect opening.lines == expected_opening(scores, count, expected)
  check_circles(circles.lines, expected)
  expect ties.lines[2..] == expected_ties(count, expected)
  expect pairs.lines[2..] == expected_pairs(scores, expected)
  expect lanes.lines == expected_lanes(scores)

  // The explanations have tests of their own.
  var reasons = List<Text>()
  for at in 1..expected.places.size {
    reasons += explanation.of_pair(
      jury,
      ranking,
      expected.places[at - 1].candidate,
      expected.places[at].candidate,
    )
  }

  expect neighbors.lines.join(" ").words().list() == reasons.join(" ").words().list()

  // Laying it out for the file loses nothing.
  shown = parts.flat_map(part => [part.title, "=".repeat(part.title.size)] + part.lines)
  expect as_text(jury, ranking).words().list() == shown.join(" ").words().list()
}

test "each line of the report says what the slow model does" (seed: u32, count: CandidateCount) {
  check_report(random_jury(seed, count), count)
}

test "that goes for the rare cases too" {
  for scores in varied_juries() { check_report(scores, 7) }
}

test "either number or a withdrawal adds the OFFERS section, and it's a report either way" {
  var jury = jury_of("A B", 2)
  expect is_report(text_of(jury)) and not text_of(jury).contains("OFFERS")
  match each(0..3) {
    0 => jury.set_offers(1)
    1 => jury.set_waiting_list(1)
    else => jury.toggle_withdrawal(1)
  }

  expect is_report(text_of(jury)) and text_of(jury).contains("\n\nOFFERS\n======\n")
}

test "it comes second, says what the slow model does, and changes no other section" (
  seed: u32,
  count: CandidateCount,
) {
  audition = random_audition(seed, count)
  (jury, plain) = (audition.jury(), jury_from(audition.scores, count))
  var parts = sections(jury, rank(jury.lanes, count))
  if audition.offers > 0 or audition.waiting_list > 0 or not audition.withdrawn.is_empty() {
    added = parts.remove(1)
    expect added.title == "OFFERS"
    expect added.lines
        .filter(line => not line.is_empty())
        .map(line => line.trim().replace(". ", " "))
      == audition.slow_lines()
  }

  expect parts == sections(plain, rank(plain.lanes, count))
}
