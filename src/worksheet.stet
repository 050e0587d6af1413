// A jury that's being edited, with its ranking and the versions that undo goes back to.
import ./jury { Jury, Refusal, keeps_order, ranks_no_own_student }
import ./ranking { Ranking, rank }
import ./tally { is_in_running }

// The interface copies its state at every key, so the large parts are shared.
pub type Worksheet {
  pub readonly jury: Frozen<Jury>,
  pub readonly ranking: Frozen<Ranking>,
  past: List<Frozen<Jury>> = [],
  // Whether the earliest versions were dropped, because a late candidate has been ranked.
  pub readonly is_undo_cut_short: Bool = false,
}
  // The ranking is never out of date.
  claim @ranking == Frozen.of(rank(@jury.lanes, @jury.candidates.size))

  // Undo can't reopen the tie-break order.
  claim every earlier in @past { earlier.is_order_fixed == @jury.is_order_fixed }

  // Nor can it bring back a different one.
  claim every earlier in @past { keeps_order(earlier.value, @jury.value) }
  claim every i in 0..@past.size, j in 0..i { keeps_order(@past[j].value, @past[i].value) }

  // With each action that the screens pass, a fixed order stays fixed and as it was.
  claim every method except [undo] { keeps_order((old @jury).value, @jury.value) }

  // Only undo can turn an abstention straight into a vote.
  claim every method except [undo] { ranks_no_own_student((old @jury).value, @jury.value) }

  // Whoever has been ranked is out of undo's reach, and stays so even if that ranking is undone.
  claim ranks_only_first(@jury.value, @settled_count())
  claim every earlier in @past { ranks_only_first(earlier.value, @settled_count()) }
  claim every method {
    if old @jury.is_order_fixed { @settled_count() >= (old self).settled_count() }
  }

// Returns how many candidates would be left if all that can be undone were.
spec fn Worksheet.settled_count(self) -> Size {
  if @past.size == 0 { @jury.candidates.size } else { @past[0].candidates.size }
}

spec fn ranks_only_first(jury: Jury, count: Size) -> Bool {
  every candidate in count..jury.candidates.size { not is_in_running(jury.lanes, candidate) }
}

pub fn Worksheet.new(take jury: Jury) -> Worksheet {
  ranking = rank(jury.lanes, jury.candidates.size)
  Worksheet { jury: Frozen.of(jury), ranking: Frozen.of(ranking) }
}

pub fn Worksheet.change(edit self, action: fn(edit Jury) fails Refusal) {
  claim if fails { self == old self }

  var next = copy @jury.value
  action(edit next)
  if next == @jury.value { return }

  if next.is_order_fixed == @jury.is_order_fixed { @past.push(@jury) } else { @past.clear() }

  // Otherwise late candidates could be added again in another order, once their result was known.
  needed = count_to_last_ranked(next)
  if @past.any(earlier => earlier.candidates.size < needed) { @is_undo_cut_short = true }
  @past.retain(earlier => earlier.candidates.size >= needed)

  @ranking = Frozen.of(rank(next.lanes, next.candidates.size))
  @jury = Frozen.of(next)
}

// Returns false if there's nothing to undo.
pub fn Worksheet.undo(edit self) -> Bool {
  claim @jury.is_order_fixed == old @jury.is_order_fixed

  // All that it can take from a fixed order is late candidates.
  claim keeps_order(@jury.value, (old @jury).value)

  @jury = @past.pop() else return false
  @ranking = Frozen.of(rank(@jury.lanes, @jury.candidates.size))
  true
}

fn count_to_last_ranked(jury: Jury) -> Size {
  claim result <= jury.candidates.size and ranks_only_first(jury, result)
  claim result == 0 or is_in_running(jury.lanes, result - 1)

  for candidate in reverse 0..jury.candidates.size {
    if is_in_running(jury.lanes, candidate) { return candidate + 1 }
  }

  0
}
