import ./model {
  Expected, Scores, jury_from, margin_of, random_jury, reaches, slow_count, varied_juries,
}
import ./phrases { level_pair, listed, name, ordinals, read_chain, score }
import ./ranking { rank }
import ./samples { jury_of }

// The two can be given in either order.
fn explained(pictures: Str, a: Size, b: Size) -> Text {
  jury = jury_of(pictures, 5)
  ranking = rank(jury.lanes, 5)
  expect of_pair(jury, ranking, a, b) == of_pair(jury, ranking, b, a)
  of_pair(jury, ranking, a, b).join("\n")
}

test "an accepted majority, and what every judge said" {
  expect explained("B A, A B, B A, AB, B/A, A, /AB", 0, 1) == """
    Ben (1st) is above Ada (2nd).

    Ben beats Ada 2–1, and that majority was accepted.

    For Ben: Judge 1 and Judge 3
    For Ada: Judge 2
    Can't separate them: Judge 4
    Abstaining on Ada: Judge 5
    Yet to place Ben: Judge 6
    Abstaining on Ben and Ada: Judge 7
    """
}

test "a majority that stronger ones outweigh" {
  expect explained("A B, C A, C A, B C, B C, B C", 0, 1).starts_with("""
    Ben (1st) is above Ada (3rd).

    Ada beats Ben 1–0, but that majority was skipped. It would have closed a circle with stronger ones:
      Ben beats Cleo 3–0
      Cleo beats Ada 2–0

    For Ben: nobody
    """)
}

test "a circle that the tie rule broke is owned up to, for every pair in it" {
  circle = "A B C, B C A, C A B"
  expect explained(circle, 0, 2)
    .contains("The tie rule took those that are equal first:\n  Ada beats Ben 2–1")
  expect explained(circle, 1, each(0, 2))
    .contains("3 majorities with a margin of 1, which decided which")
  expect explained("A B C", 0, 1).contains("3 majorities with a margin of 1, which changed nothing")
}

test "so is one among stronger majorities, which a weaker one may owe its acceptance to" {
  lanes = "A B C, B C A, C A B, A B C, B C A, C A B, A D"
  expect explained(lanes, 0, 3).contains("3 majorities with a margin of 2, which decided which")
}

test "a pair with no majority" {
  expect explained("C B, B A", 0, 2).contains(
    "No judge has ranked both. These accepted majorities order them:\n  Cleo beats Ben 1–0\n  Ben beats Ada 1–0"
  )
  expect explained("A B, B A", 0, 1).contains("They're level head to head, 1–1. No chain")
  expect explained("B, C A", 0, 1).contains(
    "gave 1st place to Ben, who is earlier in the tie-break order than Cleo. And Ada has to come after Cleo:\n  Cleo beats Ada 1–0"
  )
}

test "a candidate with no place" {
  jury = jury_of("A/B", 2)
  expect of_pair(jury, rank(jury.lanes, 2), 0, 1)[0]
    == "Ben has no place, since no judge has ranked them."
}

// What follows checks each sentence of an explanation against the slow model.

// Returns the margins of the majorities that are cited, and whether an open place is.
fn check_reasons(
  lines: [Text],
  scores: [Scores],
  expected: Expected,
  high: Size,
  lower: Size,
) -> (List<Int>, Bool) {
  upper = expected.places[high].candidate
  for decision in expected.decisions {
    won = decision.majority
    if (won.winner, won.loser) == (upper, lower) {
      expect lines == ["{score(won)}, and that majority was accepted."]
      return ([margin_of(won)], false)
    }

    if (won.winner, won.loser) != (lower, upper) { continue }
    others = if decision.verdict is :outweighed {
      "stronger ones:"
    } else {
      "ones that are at least as strong. The tie rule took those that are equal first:"
    }

    expect lines[0]
      == "{score(won)}, but that majority was skipped. It would have closed a circle with {others}"
    return (
      cited(lines[1..], upper, lower, expected.overruling(decision)) + [margin_of(won)],
      false,
    )
  }

  accepted = expected.decisions
    .filter(decision => decision.verdict is :accepted)
    .map(decision => decision.majority)
  var lead = level_pair(scores, upper, lower)
  if reaches(accepted, upper, lower) {
    expect lines[0] == "{lead} These accepted majorities order them:"
    return (cited(lines[1..], upper, lower, accepted), false)
  }

  rival = expected.places[high].passed_over.first_where(other => reaches(accepted, other, lower))
    else panic("nothing puts {name(upper)} above {name(lower)}")
  lead += " No chain of accepted majorities joins them either."
  lead += " The tie rule gave {ordinals[high]} place to {name(upper)},"
  lead += " who is earlier in the tie-break order than {name(rival)}."
  if rival != lower {
    lead += " And {name(lower)} has to come after {name(rival)}:"
  }

  expect lines[0] == lead
  (cited(lines[1..], rival, lower, accepted), true)
}

fn cited(lines: [Text], from: Size, to: Size, allowed: [tally.Majority]) -> List<Int> {
  chain = read_chain(lines, from, to, allowed)
  expect chain.size == lines.size
  chain.map(link => margin_of(link))
}

// A use is named if it ordered a majority that's cited, or was decisive before anything that is.
fn expected_notes(expected: Expected, margins: [Int], cites_open_place: Bool) -> List<Text> {
  var notes = List<Text>()
  for (use, is_decisive) in expected.uses {
    :equal_majorities(equals) = use else continue
    margin = margin_of(equals[0].majority)
    is_earlier = cites_open_place or margins.any(other => other < margin)
    if margins.has(margin) or is_decisive and is_earlier {
      effect = if is_decisive { "decided which of them to skip" } else { "changed nothing" }
      notes.push(
        "The tie rule ordered the {equals.size} majorities with a margin of {margin}, which {effect}."
      )
    }
  }

  notes
}

fn expected_ballots(scores: [Scores], a: Size, b: Size) -> List<Text> {
  var judges = Map<Text, List<Text>>()
  for candidate in [a, b] { judges["For {name(candidate)}"] = [] }
  for judge, given in scores {
    heading: Text = match (given[a], given[b]) {
      (some(x), some(y)) if x == y => "Can't separate them"
      (some(x), some(y)) => "For {name(if x > y { a } else { b })}"
      (none, some(_)) => "Abstaining on {name(a)}"
      (some(_), none) => "Abstaining on {name(b)}"
      (none, none) => "Abstaining on {name(a)} and {name(b)}"
    }

    judges.get_or_insert(heading, []).push("Judge {judge + 1}")
  }

  judges.map(
    (heading, names) => "{heading}: {if names.is_empty() { "nobody" } else { listed(names) }}"
  )
}

fn check_explanations(scores: [Scores]) {
  jury = jury_from(scores, 7)
  ranking = rank(jury.lanes, 7)
  expected = slow_count(scores, 7)
  for low, below in expected.places {
    for high, above in expected.places[..low] {
      (upper, lower) = (above.candidate, below.candidate)
      lines = of_pair(jury, ranking, lower, upper)
      parts = lines.split_where(line => line.is_empty())
      expect parts[0]
        == ["{name(upper)} ({ordinals[high]}) is above {name(lower)} ({ordinals[low]})."]

      (margins, cites_open_place) = check_reasons(parts[1], scores, expected, high, lower)
      notes = expected_notes(expected, margins, cites_open_place)
      expect if notes.is_empty() { parts.size == 3 } else { parts.size == 4 and parts[2] == notes }
      expect parts[parts.size - 1] == expected_ballots(scores, upper, lower)
    }
  }
}

test "each sentence of an explanation is true, for every pair" (seed: u32) {
  check_explanations(random_jury(seed, 7))
}

test "that goes for the rare cases too" {
  for scores in varied_juries() { check_explanations(scores) }
}
