// The ranking with all of its reasoning, in enough detail to check it by hand.
import ./decisions { Decision, Verdict }
import ./explanation
import ./grounds { Wins }
import ./jury { Jury }
import ./offers_wording { OffersWording }
import ./ranking { Ranking }
import ./tally
import ./tie_rule { Use }
import ./wording

const page_columns = 80

const method = "Every pair of candidates is compared, by the judges who ranked both. The "
  + "majorities are taken from the widest margin to the narrowest, and each is accepted unless it "
  + "would close a circle with those accepted before it. The ranking follows all that are accepted."

const tie_rule_text = "Of majorities with equal margins, the one whose winner is earlier in the "
  + "tie-break order is taken first, and for one winner, the one whose loser is later in it. If the "
  + "accepted majorities allow several candidates in a place, the earliest in that order gets it."

table Topic    | title: Str {
  order        | "THE JURY'S RANKING"
  offers       | "OFFERS"
  circles      | "CIRCLES"
  tie_rule     | "THE TIE RULE"
  neighbors    | "WHY EACH IS ABOVE THE NEXT"
  head_to_head | "HEAD TO HEAD"
  lanes        | "THE JUDGES' LANES"
}

pub data Section { title: Text, lines: List<Text> }

pub fn sections(jury: Jury, ranking: Ranking) -> List<Section> {
  Topic.all
    .filter(topic => topic is not :offers or has_offers_section(jury))
    .map(topic => Section { title: topic.title, lines: lines_on(topic, jury, ranking) })
}

fn has_offers_section(jury: Jury) -> Bool {
  jury.offers > 0 or jury.waiting_list > 0 or jury.candidates.any(entry => entry.is_withdrawn)
}

fn lines_on(topic: Topic, jury: Jury, ranking: Ranking) -> List<Text> {
  match topic {
    :order => order_lines(jury, ranking) + [""] + summary(jury, ranking)
    :offers => offer_lines(OffersWording.new(jury, ranking))
    :circles => circle_lines(jury, ranking)
    :tie_rule => tie_rule_lines(jury, ranking)
    :neighbors => neighbor_lines(jury, ranking)
    :head_to_head => head_to_head_lines(jury, ranking)
    :lanes => lane_lines(jury)
  }
}

pub fn as_text(jury: Jury, ranking: Ranking) -> Text {
  pages = sections(jury, ranking).map(section => {
    ([underlined(section.title)] + section.lines.map(line => wrapped(line))).join("\n")
  })

  pages.join("\n\n") + "\n"
}

// Another document may well begin with the same title, so this looks for every section that a
// report always has.
pub fn is_report(bytes: [u8]) -> Bool {
  bytes.starts_with(underlined(Topic.order.title))
    and Topic.all.all(topic => topic is :offers or bytes.contains(underlined(topic.title)))
}

fn underlined(title: Str) -> Text { "{title}\n{"=".repeat(title.size)}" }

// Breaks a line between words, and keeps its indentation.
fn wrapped(line: Str) -> Text {
  indent = line[..line.skip(0, " ")]
  var rows = List<Text>(), row = ""
  for word in line.words() {
    if not row.is_empty() and row.char_count() + 1 + word.char_count() > page_columns {
      rows.push(replace(edit row, ""))
    }

    row += if row.is_empty() { indent } else { " " }
    row += word
  }

  (rows + [row]).join("\n")
}

fn order_lines(jury: Jury, ranking: Ranking) -> List<Text> {
  helped = tie_rule.helped(ranking)
  var lines = List<Text>()
  for at, place in ranking.places {
    note = if helped.has(place.candidate) { " (helped by the tie rule)" } else { "" }
    lines.push("{at + 1}. {jury.name(place.candidate)}{note}")
  }

  for at, candidate in jury.candidates {
    if ranking.place_of(at) is none { lines.push("Not ranked by any judge: {candidate.name}") }
  }

  lines
}

// Says in a few lines how far the ranking can be relied on.
pub fn summary(jury: Jury, ranking: Ranking) -> List<Text> {
  first = ranking.places.first()?.candidate else return [wording.nobody_ranked]
  var lines = List<Text>()
  if wording.provisional(jury) is some(line) { lines.push(line) }

  if ranking.places[1..].all(rival => tally.beats(jury.lanes, first, rival.candidate)) {
    lines.push("{jury.name(first)} beats every rival head to head.")
  } else {
    lines.push("Nobody beats every rival head to head.")
  }

  skipped = ranking.decisions.count(decision => not decision.is_accepted())
  lines.push("Majorities skipped to avoid a circle: {skipped} of {ranking.decisions.size}.")
  all_uses = tie_rule.uses_in(ranking)
  decisive = all_uses.count(use => use.is_decisive())
  lines.push("Uses of the tie rule: {all_uses.size}, of which {decisive} made a difference.")
  if decisive > 0 {
    lines.push("Places without a mark may also depend on the tie-break order.")
  } else {
    lines.push("Every tie-break order gives this ranking.")
  }

  lines
}

fn offer_lines(offers: OffersWording) -> List<Text> {
  var lines = copy offers.lines
  for group in offers.groups {
    lines += ["", group.title]
    for entry in group.entries {
      number = entry.place.map(at => "{at + 1}. ") else ""
      lines.push("  {number}{entry.text}")
    }
  }

  lines
}

fn circle_lines(jury: Jury, ranking: Ranking) -> List<Text> {
  wins = Wins.new(ranking, jury.candidates.size)
  var lines = List<Text>()
  for at, decision in ranking.decisions {
    if decision.is_accepted() { continue }
    lines.push("{decided(jury, decision)}. It would have closed a circle with:")
    for link in wins.circle(at) { lines.push("  {wording.majority(jury, link.majority)}") }
  }

  if lines.is_empty() { ["The majorities form no circle."] } else { lines }
}

table verdict_text(verdict: Verdict) -> Str {
  :accepted   => "accepted"
  :outweighed => "skipped"
  :lost_tie   => "skipped by the tie rule"
}

fn decided(jury: Jury, decision: Decision) -> Text {
  "{wording.majority(jury, decision.majority)}: {verdict_text(decision.verdict)}"
}

fn tie_rule_lines(jury: Jury, ranking: Ranking) -> List<Text> {
  var lines: List<Text> = [tie_rule_text, ""]
  state = if jury.is_order_fixed { "fixed before any lane was filled in" } else { "not fixed yet" }
  lines.push("The tie-break order, {state}:")
  for at, candidate in jury.candidates {
    late = if candidate.is_late { " (added after it was fixed)" } else { "" }
    renamed = if candidate.is_renamed() { " (since renamed {candidate.name})" } else { "" }
    lines.push("  {at + 1}. {candidate.fixed_name}{late}{renamed}")
  }

  all_uses = tie_rule.uses_in(ranking)
  if all_uses.is_empty() { lines += ["", "The rule wasn't used."] }
  for at, use in all_uses { lines += [""] + use_lines(jury, ranking, at + 1, use) }
  lines
}

fn use_lines(jury: Jury, ranking: Ranking, number: Int, use: Use) -> List<Text> {
  match use {
    :equal_majorities(equals) => {
      effect = if use.is_decisive() { "decided which to skip" } else { "changed nothing" }
      subject = "{equals.size} majorities with a margin of {equals[0].majority.margin()}"
      ["Use {number}: it ordered {subject}, which {effect}."]
        + equals.map(decision => "  {decided(jury, decision)}")
    }
    :open_place(at) => {
      place = ranking.places[at]
      choice = "{wording.place(at)} place to {jury.name(place.candidate)}"
      ["Use {number}: it gave {choice}, ahead of {wording.list(jury.names(place.passed_over))}."]
    }
  }
}

fn neighbor_lines(jury: Jury, ranking: Ranking) -> List<Text> {
  var lines = List<Text>()
  for at in 1..ranking.places.size {
    (upper, lower) = (ranking.places[at - 1].candidate, ranking.places[at].candidate)
    reasons = explanation.of_pair(jury, ranking, upper, lower).filter(line => not line.is_empty())
    if at > 1 { lines.push("") }
    lines += [reasons[0]] + reasons[1..].map(line => "  {line}")
  }

  lines
}

fn head_to_head_lines(jury: Jury, ranking: Ranking) -> List<Text> {
  var lines: List<Text> = [method, ""]
  lines += ranking.decisions.map(decision => decided(jury, decision))
  for at, upper in ranking.places {
    for lower in ranking.places[at + 1..] {
      (a, b) = (upper.candidate, lower.candidate)
      if tally.votes(jury.lanes, a, b) != tally.votes(jury.lanes, b, a) { continue }
      lines.push("{jury.name(a)} and {jury.name(b)}: {explanation.no_majority(jury, a, b)}")
    }
  }

  lines
}

fn lane_lines(jury: Jury) -> List<Text> {
  var lines = List<Text>()
  for lane in jury.lanes {
    if not lines.is_empty() { lines.push("") }
    lines.push(lane.judge)
    var number = 1
    for group in lane.groups() {
      lines.push("  {number}. {jury.names(group).join(" = ")}")
      number += group.size
    }

    left_out = jury.names(lane.candidates_with(:abstained, jury.candidates.size))
    if not left_out.is_empty() { lines.push("  Abstains on {wording.list(left_out)}") }
    waiting = jury.names(lane.candidates_with(:unplaced, jury.candidates.size))
    if not waiting.is_empty() { lines.push("  Yet to place {wording.list(waiting)}") }
  }

  lines
}
