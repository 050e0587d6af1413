// Finds the majorities that account for one candidate standing above another.
import ./decisions { Decision }
import ./ranking { Ranking }

// Accepted majorities, each won by the loser of the one before.
pub type Chain = List<Decision>

pub type Grounds =
  | accepted(Decision)
  // The lower candidate won this majority, but the chain had been accepted before it.
  | overruled(Decision, Chain)
  // Neither has a majority over the other.
  | implied(Chain)
  // No chain joins them. The tie rule gave the upper one their place ahead of this rival, who is
  // the lower one, or else is above them by the chain.
  | tie_rule(rival: Size, Chain)

// For each candidate, the positions among a ranking's decisions of the accepted majorities that
// they won, strongest first.
pub type Wins { decisions: [Decision], by_winner: List<List<Size>> }

pub fn Wins.new(ranking: Ranking, candidate_count: Size) -> Wins {
  var by_winner = List.filled(candidate_count, List<Size>())
  for at, decision in ranking.decisions {
    if decision.is_accepted() { by_winner[decision.majority.winner].push(at) }
  }

  Wins { decisions: ranking.decisions, by_winner }
}

// Returns the rest of the circle that a skipped majority would have closed. If stronger majorities
// were enough to close it, only those are used.
pub fn Wins.circle(self, skipped_at: Size) -> Chain {
  skipped = @decisions[skipped_at]
  end = if skipped.verdict is :outweighed {
    @decisions.partition_point(decision => decision.majority.margin() > skipped.majority.margin())
  } else {
    skipped_at
  }

  @shortest_chain(skipped.majority.loser, skipped.majority.winner, end)
    else panic("a majority is only skipped if it closes a circle")
}

// Searches breadth first, among the decisions before `end`.
fn Wins.shortest_chain(self, from: Size, to: Size, end: Size) -> Chain? {
  var reached_by = List<Size?>.filled(@by_winner.size, none), queue = Deque<Size>()
  queue.push_back(from)
  while to != from and reached_by[to] is none {
    for at in @by_winner[try queue.pop_front()] {
      if at >= end { break }
      loser = @decisions[at].majority.loser
      if reached_by[loser] is not none { continue }
      reached_by[loser] = at
      queue.push_back(loser)
    }
  }

  var chain = Chain(), candidate = to
  while reached_by[candidate] is some(at) {
    chain.push(@decisions[at])
    candidate = @decisions[at].majority.winner
  }

  chain.reversed()
}

// Takes two positions in the ranking's places.
pub fn between(ranking: Ranking, candidate_count: Size, high: Size, low: Size) -> Grounds {
  require high < low < ranking.places.size

  (upper, lower) = (ranking.places[high].candidate, ranking.places[low].candidate)
  wins = Wins.new(ranking, candidate_count)
  for at, decision in ranking.decisions {
    pair = (decision.majority.winner, decision.majority.loser)
    if pair == (upper, lower) { return :accepted(decision) }
    if pair == (lower, upper) { return :overruled(decision, wins.circle(at)) }
  }

  end = ranking.decisions.size
  if wins.shortest_chain(upper, lower, end) is some(chain) { return :implied(chain) }
  for rival in ranking.places[high].passed_over {
    if wins.shortest_chain(rival, lower, end) is some(chain) { return :tie_rule(rival, chain) }
  }

  panic("whoever is placed later was passed over, or is below someone who was in line")
}
