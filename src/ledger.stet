// What each round costs each trainee, and how they rank.
import ../share/feed { Money, Price }
import ../share/mix { cost_of, Mix }
import ./on_record { cents_for }
import ./state { Reach }

// Where a trainee stands after a round. `mix` is none until they have a recipe.
pub data Account { mix: Mix? = none, cost: Money = 0, running_cost: Money = 0 }

// What it takes to settle a round. `handed_in` has an item for each trainee. `starting_mix` is the
// class's starting recipe, if it had one once this round had closed.
pub data ClosedRound {
  prices: List<Price>,
  handed_in: List<Mix?>,
  starting_mix: Mix?,
  benchmark_cost: Money,
  reaches: List<Reach>? = none,
}

// What settling one round has to do.
pub spec fn is_settled(before: [Account], round: ClosedRound, after: [Account]) -> Bool {
  if after.size != before.size or round.handed_in.size != before.size { return false }

  // A trainee who hands in nothing keeps their last recipe, or else is given the starting recipe.
  keeps_recipes = every i, account in after {
    account.mix == (round.handed_in[i] else before[i].mix else round.starting_mix)
  }

  // Every recipe is charged at this round's prices, and having none costs what the benchmark does.
  charges_recipes = every account in after {
    if account.mix is some(mix) {
      account.cost.units == cents_for(mix, round.prices)
    } else {
      account.cost == round.benchmark_cost
    }
  }

  adds_up = every i, account in after {
    account.running_cost.units == before[i].running_cost.units + account.cost.units
  }

  keeps_recipes and charges_recipes and adds_up
}

// Charges a class for one round. `before` has an item for each trainee.
pub fn settle(before: [Account], round: ClosedRound) -> List<Account> {
  require round.handed_in.size == before.size
  claim is_settled(before, round, result)

  List.filled_by(before.size, i => {
    mix = round.handed_in[i] else before[i].mix else round.starting_mix
    cost = mix.map(held => cost_of(held, round.prices)) else round.benchmark_cost
    Account { mix, cost, running_cost: before[i].running_cost + cost }
  })
}

// Returns everyone's account after each round.
pub fn settle_all(rounds: [ClosedRound], class_size: Size) -> List<List<Account>> {
  claim result.size == rounds.size
  claim are_settled(rounds, class_size, result)

  var settled = List<List<Account>>()
  for done, round in rounds {
    invariant settled.size == done and are_settled(rounds, class_size, settled)

    before = settled.last() else List.filled(class_size, Account {})
    accounts = settle(before, round)
    settled.push(accounts)
  }

  settled
}

// Each round that has been settled starts from where the one before it ended.
spec fn are_settled(rounds: [ClosedRound], class_size: Size, settled: [List<Account>]) -> Bool {
  settled.size <= rounds.size and every i, after in settled {
    before = if i == 0 { List.filled(class_size, Account {}) } else { settled[i - 1] }
    is_settled(before, rounds[i], after)
  }
}

// The cheapest is first. Those who tie share a rank, and the next rank is skipped.
pub fn rank_among(costs: [Money], cost: Money) -> Int { 1 + costs.count(other => other < cost) }
