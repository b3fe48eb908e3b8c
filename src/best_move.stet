// A trainee's best move in a closed round, and how their own compares.
import ../share/feed { Money, Price }
import ../share/mix { cost_of, Mix }
import ./on_record { cents_for }
import ./reaches
import ./state { Reach, State }

// These two add up to what the trainee paid over the benchmark. `is_cheapest` is false if they rest
// on a search that didn't finish.
pub data Shortfall { missed: Money, out_of_reach: Money, is_cheapest: Bool }

// The trainee began the round with `from`, and ended it with `made`. `mix` would have been best.
pub data BestMove { from: Mix?, made: Mix?, mix: Mix, cost: Money, shortfall: Shortfall }

pub fn BestMove.new(
  found: [Reach],
  prices: [Price],
  benchmark_cost: Money,
  from: Mix?,
  made: Mix?,
) -> BestMove {
  claim result.is_from(found, prices, benchmark_cost, from, made)

  reach = reaches.starting_at(found, from)
  paid = made.map(own => cost_of(own, prices)) else benchmark_cost
  mix = if made is some(own) and paid <= cost_of(reach.to, prices) { own } else { reach.to }
  cost = cost_of(mix, prices)
  shortfall = Shortfall {
    missed: paid - cost,
    out_of_reach: cost - benchmark_cost,
    is_cheapest: reach.is_cheapest,
  }

  BestMove { from, made, mix, cost, shortfall }
}

spec fn BestMove.is_from(
  self,
  found: [Reach],
  prices: [Price],
  benchmark_cost: Money,
  from: Mix?,
  made: Mix?,
) -> Bool {
  reach = found.first_where(it => it.from == from) else return false
  paid = if made is some(own) { cents_for(own, prices) } else { benchmark_cost.units }
  @from == from
    and @made == made
    and @mix
      == (if made is some(own) and paid <= cents_for(reach.to, prices) { own } else { reach.to })
    and @cost.units == cents_for(@mix, prices)
    and @shortfall.missed.units == paid - @cost.units
    and @shortfall.out_of_reach.units == @cost.units - benchmark_cost.units
    and @shortfall.is_cheapest == reach.is_cheapest
}

// ## What has to be shown, in the terms of on_record.stet

pub spec fn is_best_move(
  db: State,
  class_id: Str,
  number: Int,
  trainee_id: Str,
  shown: BestMove?,
) -> Bool {
  is_shortfall(db, class_id, number, trainee_id, shown?.shortfall)
    and if shown is some(best) {
      number >= 1
        and db.rounds.row((class_id, number)) is some(round)
        and best.from == on_record.held_mix(db, class_id, number - 1, trainee_id)
        and best.made == on_record.held_mix(db, class_id, number, trainee_id)
        and on_record.best_mix(db, class_id, number, trainee_id) == best.mix
        and best.cost.units == cents_for(best.mix, round.terms.prices)
    }
}

pub spec fn is_shortfall(
  db: State,
  class_id: Str,
  number: Int,
  trainee_id: Str,
  shown: Shortfall?,
) -> Bool {
  it = shown else return db.reaches.row((class_id, number)) is none
  round = db.rounds.row((class_id, number)) else return false
  best = on_record.best_mix(db, class_id, number, trainee_id) else return false
  cents = cents_for(best, round.terms.prices)
  it.missed.units == on_record.cost(db, class_id, number, trainee_id) - cents
    and it.out_of_reach.units == cents - cents_for(round.benchmark, round.terms.prices)
    and on_record.reach_for(db, class_id, number, trainee_id)?.is_cheapest == it.is_cheapest
}
