// Who has to stand above whom, given the majorities that have been added so far.

pub type Precedence { pub readonly size: Size, rows: List<List<Bool>> }
  claim @rows.size == @size and every row in @rows { row.size == @size }

pub fn Precedence.new(size: Size) -> Precedence {
  claim result.size == size
  claim every a in 0..size, b in 0..size { not result.is_above(a, b) }

  Precedence { size, rows: List.filled(size, List.filled(size, false)) }
}

pub fn Precedence.is_above(self, a: Size, b: Size) -> Bool { @rows[a][b] }

pub fn Precedence.is_at_or_above(self, a: Size, b: Size) -> Bool { a == b or @is_above(a, b) }

// Says that whoever is above someone is above all who are below them.
pub spec fn Precedence.is_transitive(self) -> Bool {
  every a in 0..@size, b in 0..@size, c in 0..@size {
    if @is_above(a, b) and @is_above(b, c) { @is_above(a, c) }
  }
}

// Says that there are no circles either.
pub spec fn Precedence.is_consistent(self) -> Bool {
  @is_transitive() and every a in 0..@size { not @is_above(a, a) }
}

// Returns one of these candidates who has none of the others above them. There always is one.
pub spec fn Precedence.highest(self, candidates: [Size]) -> Size {
  require @is_consistent() and candidates.size > 0
  require every candidate in candidates { candidate < @size }

  claim candidates.has(result) and every other in candidates { not @is_above(other, result) }

  last = candidates[candidates.size - 1]
  if candidates.size == 1 { return last }
  best = @highest(candidates[..candidates.size - 1])
  if @is_above(last, best) { last } else { best }
}

// Puts the winner and all who are above them over the loser and all who are below them.
pub fn Precedence.add(edit self, winner: Size, loser: Size) {
  proved require winner < @size and loser < @size
  proved require @is_transitive()

  claim @size == old @size
  claim every a in 0..@size, b in 0..@size {
    @is_above(a, b)
      == ((old self).is_above(a, b)
        or (old self).is_at_or_above(a, winner) and (old self).is_at_or_above(loser, b))
  }

  claim @is_transitive()
  claim if (old self).is_consistent() and not (old self).is_at_or_above(loser, winner) {
    @is_consistent()
  }

  if @is_above(winner, loser) { return }

  var lower = copy @rows[loser]
  lower[loser] = true
  spec before = @rows
  for a, edit row in @rows {
    invariant every x in a..@size { @rows[x] == before[x] }

    // Each finished row at or above the winner has gained the loser and all who are below them.
    invariant every x in 0..a, b in 0..@size {
      @rows[x][b] == (before[x][b] or (x == winner or before[x][winner]) and lower[b])
    }

    // Passing over those who are already above the loser keeps a whole count to cubic time.
    if (a == winner or row[winner]) and not row[loser] { include(edit row, lower) }
  }
}

fn include(edit row: List<Bool>, extra: [Bool]) {
  require row.size == extra.size

  claim row.size == old row.size
  claim every b in 0..row.size { row[b] == ((old row)[b] or extra[b]) }

  for b, is_extra in extra { row[b] = row[b] or is_extra }
}
