import ./model { lanes_from, random_jury }
import ./ranking { rank }
import ./samples { lanes_of, letters }
import ./tally

fn picture(chain: Chain) -> Text {
  chain.map(link => letters([link.majority.winner, link.majority.loser])).join(" ")
}

fn summary(pictures: Str, high: Size, low: Size) -> Text {
  match between(rank(lanes_of(pictures), 4), 4, high, low) {
    :accepted(decision) => "accepted {picture([decision])}"
    :overruled(decision, chain) => "{picture([decision])} overruled by {picture(chain)}"
    :implied(chain) => "implied by {picture(chain)}"
    :tie_rule(rival, chain) => "ahead of {letters([rival])} {picture(chain)}".trim()
  }
}

test "each kind of grounds" {
  expect summary("B A", 0, 1) == "accepted BA"
  expect summary("A B C, B C A, C A B", 0, 2) == "CA overruled by AB BC"
  expect summary("C B, B A", 0, 2) == "implied by CB BA"
  expect summary("AB", 0, 1) == "ahead of B"
  expect summary("B, C A", 0, 2) == "ahead of C CA"
}

test "a circle of stronger majorities is preferred to a shorter one that needs the tie rule" {
  lanes = lanes_of("A B, A B, B C, B C, C D, C D, A C, D A")
  ranking = rank(lanes, 4)
  expect picture(Wins.new(ranking, 4).circle(4)) == "AB BC CD"
}

fn is_chain(chain: Chain, ranking: Ranking, from: Size, to: Size) -> Bool {
  ([from] + chain.map(link => link.majority.loser))
      == (chain.map(link => link.majority.winner) + [to])
    and chain.all(link => link.is_accepted() and ranking.decisions.has(link))
}

test "every pair has grounds, and they're true" (seed: u32) {
  lanes = lanes_from(random_jury(seed, 8))
  ranking = rank(lanes, 8)
  for low, below in ranking.places {
    for high, above in ranking.places[..low] {
      (upper, lower) = (above.candidate, below.candidate)
      lead = tally.votes(lanes, upper, lower) - tally.votes(lanes, lower, upper)
      match between(ranking, 8, high, low) {
        :accepted(decision) => expect lead > 0 and is_chain([decision], ranking, upper, lower)
        :overruled(decision, chain) => {
          expect lead < 0 and is_chain(chain, ranking, upper, lower)
          weakest = chain.map(link => link.majority.margin()).min() else panic("it's empty")
          expect if decision.verdict is :outweighed { weakest > -lead } else { weakest == -lead }
        }
        :implied(chain) => expect lead == 0 and is_chain(chain, ranking, upper, lower)
        :tie_rule(rival, chain) => {
          expect lead == 0 and upper < rival and is_chain(chain, ranking, rival, lower)
        }
      }
    }
  }
}
