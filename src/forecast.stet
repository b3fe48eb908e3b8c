// What a round's prices and allowance would leave within the class's reach.
import ../share/feed { Feed, Kilograms, Money, Price }
import ../share/mix { cost_of, Mix }
import ./reaches

// Of `trainee_count` trainees, `reaching_count` could reach the benchmark's cost. A saving is over
// keeping a recipe. If `is_cheapest` is false, a search didn't finish, and the figures may be low.
pub data Forecast {
  trainee_count: Int,
  reaching_count: Int,
  least_saving: Money,
  most_saving: Money,
  is_cheapest: Bool,
}

// `recipes` has what each trainee begins the round with.
pub fn Forecast.new(
  recipes: [Mix],
  feed: Feed,
  prices: [Price],
  allowance: Kilograms,
  benchmark: Mix,
) -> Forecast {
  require not recipes.is_empty()

  found = reaches.search_from(recipes.map(mix => some(mix)), feed, prices, allowance, benchmark)
  best_costs = recipes.map(mix => cost_of(reaches.starting_at(found, mix).to, prices))
  savings = List.filled_by(recipes.size, i => cost_of(recipes[i], prices) - best_costs[i]).sorted()
  Forecast {
    trainee_count: recipes.size,
    reaching_count: best_costs.count(cost => cost <= cost_of(benchmark, prices)),
    least_saving: savings[0],
    most_saving: savings[savings.size - 1],
    is_cheapest: found.all(reach => reach.is_cheapest),
  }
}
