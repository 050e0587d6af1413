// Says in words why two candidates stand where they do.
import ./decisions { Decision }
import ./grounds { Chain, Grounds }
import ./jury { Jury }
import ./lane { Lane }
import ./ranking { Ranking }
import ./tally
import ./tie_rule
import ./wording

// Returns lines of text, of which the first is a headline.
pub fn of_pair(jury: Jury, ranking: Ranking, a: Size, b: Size) -> List<Text> {
  require a != b

  (some(place_a), some(place_b)) = (ranking.place_of(a), ranking.place_of(b)) else {
    absent = jury.names([a, b].filter(candidate => ranking.place_of(candidate) is none))
    lines = absent.map(name => "{name} has no place, since no judge has ranked them.")
    return lines + [""] + ballots(jury, a, b)
  }

  (high, low) = (min(place_a, place_b), max(place_a, place_b))
  (upper, lower) = (ranking.places[high].candidate, ranking.places[low].candidate)
  found = grounds.between(ranking, jury.candidates.size, high, low)
  headline =
    "{jury.name(upper)} ({wording.place(high)}) is above {jury.name(lower)} ({wording.place(low)})."
  [headline, ""]
    + reasons(jury, found, high, upper, lower)
    + tie_rule_notes(ranking, found)
    + [""]
    + ballots(jury, upper, lower)
}

fn reasons(jury: Jury, found: Grounds, high: Size, upper: Size, lower: Size) -> List<Text> {
  match found {
    :accepted(decision) => {
      ["{wording.majority(jury, decision.majority)}, and that majority was accepted."]
    }
    :overruled(decision, chain) => {
      var lead = "{wording.majority(jury, decision.majority)}, but that majority was skipped. "
      lead += "It would have closed a circle with "
      lead += if decision.verdict is :outweighed {
        "stronger ones:"
      } else {
        "ones that are at least as strong. The tie rule took those that are equal first:"
      }

      with_links(jury, lead, chain)
    }
    :implied(chain) => {
      lead = "{no_majority(jury, upper, lower)} These accepted majorities order them:"
      with_links(jury, lead, chain)
    }
    :tie_rule(rival, chain) => {
      var lead = no_majority(jury, upper, lower)
      lead += " No chain of accepted majorities joins them either."
      lead += " The tie rule gave {wording.place(high)} place to {jury.name(upper)},"
      lead += " who is earlier in the tie-break order than {jury.name(rival)}."
      if rival != lower {
        lead += " And {jury.name(lower)} has to come after {jury.name(rival)}:"
      }

      with_links(jury, lead, chain)
    }
  }
}

pub fn no_majority(jury: Jury, a: Size, b: Size) -> Text {
  if not jury.lanes.any(lane => lane.is_ranked(a) and lane.is_ranked(b)) {
    return "No judge has ranked both."
  }

  "They're level head to head, {tally.votes(jury.lanes, a, b)}–{tally.votes(jury.lanes, b, a)}."
}

fn with_links(jury: Jury, take lead: Text, chain: Chain) -> List<Text> {
  [lead] + chain.map(link => "  {wording.majority(jury, link.majority)}")
}

// Names each use of the tie rule that ordered a majority in these grounds, or that decided which
// majorities had been accepted by then.
fn tie_rule_notes(ranking: Ranking, found: Grounds) -> List<Text> {
  cited: List<Decision> = match found {
    :accepted(decision) => [decision]
    :overruled(decision, chain) => chain + [decision]
    :implied(chain) | :tie_rule(_, chain) => chain
  }

  margins = cited.map(decision => decision.majority.margin())

  var notes = List<Text>()
  for use in tie_rule.uses_in(ranking) {
    :equal_majorities(equals) = use else continue
    margin = equals[0].majority.margin()
    came_first = found is :tie_rule(_, _) or margins.any(other => other < margin)
    if not margins.has(margin) and not (came_first and use.is_decisive()) { continue }

    effect = if use.is_decisive() { "decided which of them to skip" } else { "changed nothing" }
    notes.push(
      "The tie rule ordered the {equals.size} majorities with a margin of {margin}, which {effect}."
    )
  }

  if notes.is_empty() { notes } else { [""] + notes }
}

// Every judge is on exactly one of these lines.
fn ballots(jury: Jury, a: Size, b: Size) -> List<Text> {
  var judges = Map<Text, List<Text>>()
  judges[vote_for(jury, a)] = []
  judges[vote_for(jury, b)] = []
  for lane in jury.lanes {
    judges.get_or_insert(stance(jury, lane, a, b), []).push(lane.judge)
  }

  judges.map((heading, names) => "{heading}: {wording.list(names)}")
}

fn stance(jury: Jury, lane: Lane, a: Size, b: Size) -> Text {
  if lane.prefers(a, b) { return vote_for(jury, a) }
  if lane.prefers(b, a) { return vote_for(jury, b) }
  if lane.is_ranked(a) and lane.is_ranked(b) { return "Can't separate them" }

  left_out = [a, b].filter(candidate => lane.standing(candidate) is :abstained)
  if not left_out.is_empty() { return "Abstaining on {wording.list(jury.names(left_out))}" }

  waiting = [a, b].filter(candidate => not lane.is_ranked(candidate))
  "Yet to place {wording.list(jury.names(waiting))}"
}

fn vote_for(jury: Jury, candidate: Size) -> Text { "For {jury.name(candidate)}" }
