// What a trainee has missed, and had out of reach, over all the rounds that have closed.
import ../../share/feed { Money }
import ../../src/results { Standing, Standings }

pub fn running_missed(trainee: Standing) -> List<Money> {
  var totals = List<Money>()
  for score in trainee.scores {
    totals.push((totals.last() else 0) + (score.shortfall?.missed else 0))
  }

  totals
}

// `is_cheapest` is false if any of the searches behind these didn't finish.
pub data Totals { missed: Money, out_of_reach: Money, is_cheapest: Bool }

// Returns none if no round has best moves.
pub fn totals_of(trainee: Standing) -> Totals? {
  shortfalls = trainee.scores.filter_map(score => score.shortfall)
  if shortfalls.is_empty() { return none }
  Totals {
    missed: Money.units(shortfalls.sum(it => it.missed.units)),
    out_of_reach: Money.units(shortfalls.sum(it => it.out_of_reach.units)),
    is_cheapest: shortfalls.all(it => it.is_cheapest),
  }
}

// Follows a figure or a name whose totals rest on a search that didn't finish.
pub fn mark_for(trainee: Standing) -> Str {
  if totals_of(trainee)?.is_cheapest == false { "*" } else { "" }
}

// Goes with the totals, wherever they're shown.
pub view Caveats(standings: Standings) {
  live left_out = standings.trainees.first()?.scores.count(it => it.shortfall is none) else 0

  "A best move looks at one round alone, so missing less doesn't always mean paying less. Ranks go "
  "by running cost."
  if @left_out > 0 {
    " This leaves out {@left_out.with_noun("round", "rounds")} that closed before the app worked "
    "out best moves."
  }
  if standings.trainees.any(it => mark_for(it) != "") {
    " A * means that a search didn't finish and the cheapest move found was used, so more may have "
    "been missed, and less out of reach."
  }
}
