// What each round costs each trainee, and how they rank.
import ../share/feed { Money, Price }
import ../share/mix { cost_of, Mix }
import ./on_record { cents_for }

// Where a trainee stands after a round. `mix` is none until they've handed in their first recipe.
pub data Account { mix: Mix? = none, cost: Money = 0, running_cost: Money = 0 }

// What settling one round has to do.
pub spec fn is_settled(
  before: [Account],
  handed_in: [Mix?],
  prices: [Price],
  fallback: Money,
  after: [Account],
) -> Bool {
  if after.size != before.size or handed_in.size != before.size { return false }

  // A trainee who hands in nothing keeps their last recipe, and every recipe is charged at this
  // round's prices.
  keeps_recipes = every i, account in after { account.mix == (handed_in[i] else before[i].mix) }
  charges_recipes = every account in after {
    if account.mix is some(mix) { account.cost.units == cents_for(mix, prices) }
  }

  adds_up = every i, account in after {
    account.running_cost.units == before[i].running_cost.units + account.cost.units
  }

  // Having no recipe saves nothing in this round, though the free first recipe can in a later one.
  absence_saves_nothing = every absent in after {
    every other in after { absent.mix is not none or absent.cost >= other.cost }
  }

  // Nor does it cost more than a classmate's recipe, if there is one.
  absence_adds_nothing = every absent in after {
    absent.mix is not none
      or (any other in after { other.mix is not none and other.cost == absent.cost })
      or (absent.cost == fallback and every other in after { other.mix is none })
  }

  keeps_recipes and charges_recipes and adds_up and absence_saves_nothing and absence_adds_nothing
}

// Charges a class for one round. `before` and `handed_in` have an item for each trainee.
// `fallback` is what everyone pays if nobody has a recipe.
pub fn settle(
  before: [Account],
  handed_in: [Mix?],
  prices: [Price],
  fallback: Money,
) -> List<Account> {
  require handed_in.size == before.size
  claim is_settled(before, handed_in, prices, fallback, result)

  mixes = List.filled_by(before.size, i => handed_in[i] else before[i].mix)
  costs = mixes.map(held => held.map(mix => cost_of(mix, prices)))
  costliest = costs.filter_map(cost => cost).max() else fallback
  List.filled_by(before.size, i => {
    cost = costs[i] else costliest
    Account { mix: mixes[i], cost, running_cost: before[i].running_cost + cost }
  })
}

// What it takes to settle a round. `handed_in` has an item for each trainee.
pub data ClosedRound { prices: List<Price>, handed_in: List<Mix?>, benchmark_cost: Money }

// Returns everyone's account after each round.
pub fn settle_all(rounds: [ClosedRound], class_size: Size) -> List<List<Account>> {
  claim result.size == rounds.size
  claim are_settled(rounds, class_size, result)

  var settled = List<List<Account>>()
  for done, round in rounds {
    invariant settled.size == done and are_settled(rounds, class_size, settled)

    before = settled.last() else List.filled(class_size, Account {})
    accounts = settle(before, round.handed_in, round.prices, round.benchmark_cost)
    settled.push(accounts)
  }

  settled
}

// Each round that has been settled starts from where the one before it ended.
spec fn are_settled(rounds: [ClosedRound], class_size: Size, settled: [List<Account>]) -> Bool {
  settled.size <= rounds.size and every i, after in settled {
    before = if i == 0 { List.filled(class_size, Account {}) } else { settled[i - 1] }
    is_settled(before, rounds[i].handed_in, rounds[i].prices, rounds[i].benchmark_cost, after)
  }
}

// The cheapest is first. Those who tie share a rank, and the next rank is skipped.
pub fn rank_among(costs: [Money], cost: Money) -> Int { 1 + costs.count(other => other < cost) }
