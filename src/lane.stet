// One judge's ranking. A candidate is known by their position in the jury's list.

// A lower level is better, and candidates on one level are tied. Only the order of the levels
// matters, so there may be gaps between them.
pub type Standing = unplaced | abstained | ranked(level: Int)

// `standings` only grows when it has to, so a candidate past its end is unplaced.
pub type Lane { pub judge: Text, pub readonly standings: List<Standing> = [] }

pub type Move =
  | to_bottom  // alone, below everyone who's ranked
  | up         // out of a tie, or else past the group above
  | down       // out of a tie, or else past the group below
  | tie        // into the group above, which is the last group for someone who is unplaced
  | abstain
  | unplace

pub fn Lane.new(judge: Str) -> Lane { Lane { judge } }

pub fn Lane.standing(self, candidate: Size) -> Standing { @standings.get(candidate) else :unplaced }

pub fn Lane.is_ranked(self, candidate: Size) -> Bool { @standing(candidate) is :ranked(_) }

// Returns whether nobody is ranked or abstained on now. The lane may still have been started.
pub fn Lane.is_empty(self) -> Bool { @standings.all(standing => standing is :unplaced) }

// Returns whether anyone has been placed, even if they were unplaced again. Undo takes that back,
// and the jury's file doesn't keep it for a lane that's empty.
pub fn Lane.is_started(self) -> Bool { not @standings.is_empty() }

pub fn Lane.prefers(self, better: Size, worse: Size) -> Bool {
  // A judge has no say between two candidates without ranking both.
  claim if result { @is_ranked(better) and @is_ranked(worse) }

  @standing(better) is :ranked(high) and @standing(worse) is :ranked(low) and high < low
}

// Returns the ranked candidates from best to worst, with those who are tied in one group.
pub fn Lane.groups(self) -> List<List<Size>> {
  // The groups are what's shown and saved, and they say just what's counted.
  claim every x: Size {
    @is_ranked(x) == any group in result { group.has(x) }
  }

  claim every i, upper in result, j, lower in result, x in upper, y in lower {
    @prefers(x, y) == (i < j)
  }

  var levels = @levels().sorted()
  levels.dedup()
  prove every x: Size {
    if @standing(x) is :ranked(level) { levels.has(level) }
  }

  levels.map(level => @candidates_with(:ranked(level), @standings.size))
}

pub fn Lane.candidates_with(self, standing: Standing, candidate_count: Size) -> List<Size> {
  claim every x: Size {
    result.has(x) == (x < candidate_count and @standing(x) == standing)
  }

  var found = List<Size>()
  for candidate in 0..candidate_count {
    if @standing(candidate) == standing { found.push(candidate) }
  }

  found
}

// An abstention has to be taken back before that candidate can be ranked.
pub fn Lane.refuses(self, candidate: Size, move: Move) -> Bool {
  @standing(candidate) is :abstained and move is :to_bottom | :tie
}

// A move that's refused, or has nowhere to go, such as up from the top, does nothing.
pub fn Lane.apply(edit self, candidate: Size, move: Move) {
  // What the judge said about everyone else stays as it was.
  claim agree_except_on(self, old self, candidate)
  claim if move is :abstain { @standing(candidate) is :abstained }

  // No move ranks a judge's own student, and nobody else is ranked by accident.
  claim if (old self).standing(candidate) is :abstained { not @is_ranked(candidate) }
  claim if move is not :to_bottom | :tie and not (old self).is_ranked(candidate) {
    not @is_ranked(candidate)
  }

  if @refuses(candidate, move) { return }

  levels = @levels()
  own: Int? = if @standing(candidate) is :ranked(level) { level } else { none }
  is_tied = levels.count(level => own == level) > 1
  above = levels.filter(level => own is none or own is some(mine) and level < mine).max()
  below = levels.filter(level => own is some(mine) and level > mine).min()
  match move {
    :to_bottom => if own is none or is_tied or below is not none {
      @insert(candidate, if levels.max() is some(last) { last + 1 } else { 0 })
    }
    :up => if own is some(mine) {
      if is_tied {
        @insert(candidate, mine)
      } else if above is some(next) {
        @insert(candidate, next)
      }
    }
    :down => if own is some(mine) {
      if is_tied {
        @insert(candidate, mine + 1)
      } else if below is some(next) {
        @insert(candidate, next + 1)
      }
    }
    :tie => if above is some(level) { @set(candidate, :ranked(level)) }
    :abstain => @set(candidate, :abstained)
    :unplace => if @standing(candidate) is not :unplaced { @set(candidate, :unplaced) }
  }
}

pub spec fn agree_except_on(a: Lane, b: Lane, moved: Size) -> Bool {
  a.judge == b.judge
    and (every x: Size {
      x == moved
        or a.is_ranked(x) == b.is_ranked(x)
          and (a.standing(x) is :abstained) == (b.standing(x) is :abstained)
    })
    and every x: Size, y: Size {
      x == moved or y == moved or a.prefers(x, y) == b.prefers(x, y)
    }
}

// Returns the level of each ranked candidate.
fn Lane.levels(self) -> List<Int> {
  @standings.filter_map(standing => if standing is :ranked(level) { some(level) } else { none })
}

// Gives the candidate a level to themselves, and pushes down whoever was on it or below it.
fn Lane.insert(edit self, candidate: Size, level: Int) {
  claim agree_except_on(self, old self, candidate)

  for edit standing in @standings {
    if standing is :ranked(other) and other >= level { standing = :ranked(other + 1) }
  }

  @set(candidate, :ranked(level))
}

fn Lane.set(edit self, candidate: Size, standing: Standing) {
  claim @judge == old @judge
  claim every x: Size {
    @standing(x) == if x == candidate { standing } else { (old self).standing(x) }
  }

  @standings.grow_to(candidate + 1, :unplaced)
  @standings[candidate] = standing
}
