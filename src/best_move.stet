// A trainee's best move in a closed round, and how their own compares.
import ../share/feed { Money, Price }
import ../share/mix { cost_of, Mix }
import ./reaches
import ./state { Reach }

// These two add up to what the trainee paid over the benchmark. `is_cheapest` is false if they rest
// on a search that didn't finish.
pub data Shortfall { missed: Money, out_of_reach: Money, is_cheapest: Bool }

// The trainee began the round with `from`, and ended it with `made`. `mix` would have been best.
pub data BestMove { from: Mix?, made: Mix?, mix: Mix, cost: Money, shortfall: Shortfall }

pub fn BestMove.new(
  found: [Reach],
  prices: [Price],
  benchmark_cost: Money,
  from: Mix?,
  made: Mix?,
) -> BestMove {
  reach = reaches.starting_at(found, from)
  paid = made.map(own => cost_of(own, prices)) else benchmark_cost
  mix = if made is some(own) and paid <= cost_of(reach.to, prices) { own } else { reach.to }
  cost = cost_of(mix, prices)
  shortfall = Shortfall {
    missed: paid - cost,
    out_of_reach: cost - benchmark_cost,
    is_cheapest: reach.is_cheapest,
  }

  BestMove { from, made, mix, cost, shortfall }
}
