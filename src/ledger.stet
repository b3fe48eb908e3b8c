// What each round costs each trainee, and how they rank.
import ../share/feed { Money, Price }
import ../share/mix { cost_of, Mix }

// Where a trainee stands after a round. `mix` is none until they've handed in their first recipe.
pub data Account { mix: Mix? = none, cost: Money = 0, running_cost: Money = 0 }

// Charges a class for one round. `before` and `handed_in` have an item for each trainee.
// `fallback` is what everyone pays if nobody has a recipe.
pub fn settle(
  before: [Account],
  handed_in: [Mix?],
  prices: [Price],
  fallback: Money,
) -> List<Account> {
  require handed_in.size == before.size
  claim result.size == before.size

  // A trainee who hands in nothing keeps their last recipe, and every recipe is charged at this
  // round's prices.
  claim every i, account in result { account.mix == (handed_in[i] else before[i].mix) }
  claim every account in result {
    if account.mix is some(mix) { account.cost == cost_of(mix, prices) }
  }

  claim every i, account in result {
    account.running_cost == before[i].running_cost + account.cost
  }

  // Having no recipe saves nothing in this round, though the free first recipe can in a later one.
  claim every absent in result {
    every other in result { absent.mix is not none or absent.cost >= other.cost }
  }

  mixes = List.filled_by(before.size, i => handed_in[i] else before[i].mix)
  costs = mixes.map(held => held.map(mix => cost_of(mix, prices)))
  costliest = costs.filter_map(cost => cost).max() else fallback
  List.filled_by(before.size, i => {
    cost = costs[i] else costliest
    Account { mix: mixes[i], cost, running_cost: before[i].running_cost + cost }
  })
}

// The cheapest is first. Those who tie share a rank, and the next rank is skipped.
pub fn rank_among(costs: [Money], cost: Money) -> Int { 1 + costs.count(other => other < cost) }
