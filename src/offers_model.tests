// A slow and obvious version of who gets what, written from README.md and NOTES.md.
import random
import ./jury { Jury, Quota }
import ./model { Scores, jury_from, margin_of, permutations, random_jury, slow_count }
import ./offers { Allocation }
import ./phrases { listed, name }
import ./tally { Majority }

// All that the offers depend on.
pub data Audition {
  scores: List<Scores>,
  count: Size,
  offers: Quota,
  waiting_list: Quota,
  withdrawn: List<Size>,
}

pub fn random_audition(seed: u32, count: Size) -> Audition {
  var rng = random.new(seed ^ 0xffff), withdrawn = List<Size>()
  for candidate in 0..count {
    if rng.below(5) == 0 { withdrawn.push(candidate) }
  }

  Audition {
    scores: random_jury(seed, count),
    count,
    offers: Quota(rng.below(count + 2)),
    waiting_list: Quota(rng.below(4)),
    withdrawn,
  }
}

pub fn Audition.jury(self) -> Jury {
  var jury = jury_from(@scores, @count)
  jury.set_offers(@offers)
  jury.set_waiting_list(@waiting_list)
  for candidate in @withdrawn { jury.toggle_withdrawal(candidate) }
  jury
}

pub fn Audition.ranked(self) -> List<Size> {
  slow_count(@scores, @count).places.map(place => place.candidate)
}

pub fn Audition.slow_allocation(self) -> Allocation {
  var expected = Allocation { offered: [], waiting: [], not_offered: [], withdrawn: [] }
  ranked = @ranked()
  for candidate in ranked {
    if @withdrawn.has(candidate) {
      expected.withdrawn.push(candidate)
    } else if expected.offered.size < @offers {
      expected.offered.push(candidate)
    } else if expected.waiting.size < @waiting_list {
      expected.waiting.push(candidate)
    } else {
      expected.not_offered.push(candidate)
    }
  }

  for candidate in 0..@count {
    if ranked.has(candidate) { continue }
    edit group = if @withdrawn.has(candidate) { expected.withdrawn } else { expected.not_offered }
    group.push(candidate)
  }

  expected
}

// Returns `from`, and all whom a chain of these majorities leads down to. They may form circles.
fn reached(majorities: [Majority], from: Size) -> List<Size> {
  var found: List<Size> = [from]
  loop {
    next = majorities.first_where(won => found.has(won.winner) and not found.has(won.loser))
      else return found
    found.push(next.loser)
  }
}

pub fn Audition.slow_borderline(self) -> List<Size> {
  counted = slow_count(@scores, @count)
  majorities = counted.decisions.map(decision => decision.majority)
  firm = majorities.filter(won => {
    as_strong = majorities.filter(other => margin_of(other) >= margin_of(won))
    not reached(as_strong, won.loser).has(won.winner)
  })

  contenders = @ranked().filter(candidate => not @withdrawn.has(candidate))
  contenders.filter(candidate => {
    others = contenders.filter(other => other != candidate)
    remaining = others.filter(other => not reached(firm, candidate).has(other))
    above = others.filter(other => reached(firm, other).has(candidate))
    made_no_difference = counted.uses.all(((_, is_decisive)) => not is_decisive)
    not (remaining.size < @offers or above.size >= @offers or made_no_difference)
  })
}

// Counts the jury again under every tie-break order, and returns who is offered a place in each.
pub fn Audition.offered_in_every_order(self) -> List<List<Size>> {
  permutations(@count).map(redrawn => {
    other = slow_count(@scores.map(given => redrawn.map(candidate => given[candidate])), @count)
    ranked = other.places.map(place => redrawn[place.candidate])
    copy ranked.filter(candidate => not @withdrawn.has(candidate)).first_items(@offers)
  })
}

// Returns what the chair should be told, with each number a space ahead of its name.
pub fn Audition.slow_lines(self) -> List<Text> {
  (ranked, groups, borderline) = (@ranked(), @slow_allocation(), @slow_borderline())
  verdict: Text = if ranked.is_empty() {
    "Nobody has been ranked yet."
  } else if borderline.is_empty() {
    "Every tie-break order gives these offers."
  } else {
    names = listed(borderline.map(candidate => name(candidate)))
    "The tie-break order may have decided the offers among {names}."
  }

  [verdict]
    + @group_lines("Offered ({groups.offered.size} of {@offers})", groups.offered, has_notes: true)
    + @group_lines(
      "Waiting list ({groups.waiting.size} of {@waiting_list})",
      groups.waiting,
      has_notes: true,
    )
    + @group_lines("Not offered", groups.not_offered, has_notes: false)
    + @group_lines("Withdrawn", groups.withdrawn, has_notes: false)
}

fn Audition.group_lines(self, title: Str, members: [Size], has_notes: Bool) -> List<Text> {
  if members.is_empty() { return [] }

  var lines: List<Text> = [title]
  for candidate in members {
    number = if @ranked().find(candidate) is some(at) { "{at + 1} " } else { "" }
    ranked_by = @scores.count(given => given[candidate] is not none)
    is_noted = has_notes and ranked_by <= @scores.size - ranked_by
    note = if is_noted { " (ranked by {ranked_by} of {@scores.size} judges)" } else { "" }
    lines.push("{number}{name(candidate)}{note}")
  }

  lines
}

// Returns the notice for posting, or none if it would name nobody.
pub fn Audition.slow_notice(self) -> Text? {
  groups = @slow_allocation()
  var lines: List<Text> = ["AUDITION RESULTS"]
  for at, candidate in groups.offered {
    if at == 0 { lines += ["", "Offered a place"] }
    lines.push("  {name(candidate)}")
  }

  for at, candidate in groups.waiting {
    if at == 0 { lines += ["", "Waiting list"] }
    lines.push("  {at + 1}. {name(candidate)}")
  }

  if lines.size == 1 { none } else { lines.join("\n") + "\n" }
}
