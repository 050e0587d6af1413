// A jury that's being edited, with its ranking and the versions that undo goes back to.
import ./jury { Jury, Refusal }
import ./ranking { Ranking, rank }

// The interface copies its state at every key, so the large parts are shared.
pub type Worksheet {
  pub readonly jury: Frozen<Jury>,
  pub readonly ranking: Frozen<Ranking>,
  past: List<Frozen<Jury>> = [],
}
  // The ranking is never out of date.
  claim @ranking == Frozen.of(rank(@jury.lanes, @jury.candidates.size))

  // Undo can't reopen the tie-break order.
  claim every earlier in @past { earlier.is_order_fixed == @jury.is_order_fixed }

pub fn Worksheet.new(take jury: Jury) -> Worksheet {
  ranking = rank(jury.lanes, jury.candidates.size)
  Worksheet { jury: Frozen.of(jury), ranking: Frozen.of(ranking) }
}

pub fn Worksheet.change(edit self, action: fn(edit Jury) fails Refusal) {
  var next = copy @jury.value
  action(edit next)
  if next == @jury.value { return }

  if next.is_order_fixed == @jury.is_order_fixed { @past.push(@jury) } else { @past.clear() }
  @ranking = Frozen.of(rank(next.lanes, next.candidates.size))
  @jury = Frozen.of(next)
}

// Returns false if there's nothing to undo.
pub fn Worksheet.undo(edit self) -> Bool {
  claim @jury.is_order_fixed == old @jury.is_order_fixed

  @jury = @past.pop() else return false
  @ranking = Frozen.of(rank(@jury.lanes, @jury.candidates.size))
  true
}
