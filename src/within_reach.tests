import random
import ../share/feed { small_feed, Ingredient, Ingredients, Limit, Money, Percent }
import ./examples { Example }
import ./least_cost { cheapest_batch, drawn_feed, feed_around_a_batch, list_prices }

const plenty = 20_000_000

// Tries every way of finishing a mix that puts in and takes out no more than it has left.
fn least_cost_by_trying_all(
  feed: Feed,
  from: Mix,
  begun: Mix,
  may_add: Int,
  may_take: Int,
) -> Money? {
  if begun.size == from.size {
    is_batch = may_add == may_take and fault_in(feed, begun, none, 0) is none
    return if is_batch { cost_of(begun, list_prices(feed)) } else { none }
  }

  had = from[begun.size]
  var costs = List<Money>()
  for kg in max(0, had - may_take)..=min(100, had + may_add) {
    (added, taken) = (max(0, kg - had), max(0, had - kg))
    cost = least_cost_by_trying_all(feed, from, begun + [kg], may_add - added, may_take - taken)
    costs.push(cost else continue)
  }

  costs.min()
}

fn expect_the_cheapest(feed: Feed, from: Mix, allowance: Kilograms) {
  found = cheapest_move(feed, list_prices(feed), from, allowance, from, plenty)
  expect found.is_cheapest and fault_in(feed, found.mix, from, allowance) is none
  expect least_cost_by_trying_all(feed, from, [], allowance, allowance)
    == cost_of(found.mix, list_prices(feed))
}

expect cheapest_move(small_feed(), [0.20, 0.60, 0.40], [60, 25, 15], 5, [76, 22, 2], plenty)
  == Found { mix: [65, 20, 15], is_cheapest: true }

test "the search finds what trying every move does" {
  set_time_limit(120s)
  (size, allowance) = each((2, 100), (3, 0), (3, 30), (4, 12), (6, 5), (10, 2), (20, 1))
  slack = each(3, 40)
  var tried = 0
  for seed in 0..80 {
    feed = drawn_feed(seed, size, 60, slack)
    var rng = random.new(seed)
    earlier_prices = List.filled_by(size, _ => Price(Money.units(rng.below(60))))
    expect_the_cheapest(feed, cheapest_batch(feed, earlier_prices) else continue, allowance)
    tried += 1
  }

  expect tried > 0 or (size, slack) == (2, 3)
}

test "at exact targets, a search that finishes finds what trying every move does" {
  set_time_limit(120s)
  (feed, batch) = feed_around_a_batch(each(Example.all), each(0..4), fiber_slack: each(0, 5))
  expect_the_cheapest(feed, batch, 4)
}

test "rounding errors lose no batch when the ingredients are nearly alike" {
  meals: List<(Percent, Percent, Kilograms, Price)> = [
    (100.0, 99.8, 40, 934.19), (99.8, 99.9, 100, 845.35), (99.7, 0.2, 16, 790.21),
    (99.9, 0.0, 100, 972.18), (0.1, 0.0, 4, 4.28), (100.0, 99.7, 4, 773.09), (0.1, 0.3, 4, 519.85),
  ]
  ingredients = List.filled_by(meals.size, id => {
    (protein, fiber, max_kg, price) = meals[id]
    Ingredient { id, name: "Meal", protein, fiber, price, max_kg }
  })

  (protein, fiber) = (Limit { min: 93.9, max: 94.0 }, Limit { min: 64.9, max: 65.0 })
  feed = Feed { name: "Alike", protein, fiber, ingredients: Ingredients(ingredients) }
  expect_the_cheapest(feed, [40, 21, 16, 13, 4, 4, 2], 5)
}

test "with no limit on swaps, the best move costs what the benchmark does" {
  set_time_limit(120s)
  (feed, batch) = feed_around_a_batch(each(Example.all), each(0..4), fiber_slack: each(0, 5))
  found = cheapest_move(feed, list_prices(feed), batch, 100, batch, plenty)
  expect found.is_cheapest
  expect cheapest_batch(feed, list_prices(feed)).map(it => cost_of(it, list_prices(feed)))
    == cost_of(found.mix, list_prices(feed))
}

test "a search that's cut short says so, and has a legal move that's no dearer than keeping" {
  set_time_limit(120s)
  (feed, batch) = feed_around_a_batch(:dairy_concentrate, each(0..4), fiber_slack: 0)
  prices = list_prices(feed)
  least = cost_of(cheapest_move(feed, prices, batch, 15, batch, plenty).mix, prices)
  for max_steps in [0, 1, 30, 1_000, 5_000] {
    found = cheapest_move(feed, prices, batch, 15, batch, max_steps)
    expect fault_in(feed, found.mix, batch, 15) is none
    expect least <= cost_of(found.mix, prices) <= cost_of(batch, prices)
    expect not found.is_cheapest or (max_steps > 30 and cost_of(found.mix, prices) == least)
  }
}

test "a hint is taken just if it's within reach and cheaper" {
  prices: List<Price> = [0.20, 0.60, 0.40]
  expect cheapest_move(small_feed(), prices, [60, 25, 15], 16, [76, 22, 2], 0).mix == [76, 22, 2]
  expect cheapest_move(small_feed(), prices, [60, 25, 15], 15, [76, 22, 2], 0).mix == [60, 25, 15]
  expect cheapest_move(small_feed(), prices, [76, 22, 2], 16, [60, 25, 15], 0).mix == [76, 22, 2]
}
