import random
import ../share/feed { small_feed, Ingredient, Ingredients, Limit, Money, Percent, Tenths }
import ../share/mix { grams_of }
import ./examples { Example }

pub fn list_prices(feed: Feed) -> List<Price> { feed.ingredients.map(it => it.price) }

fn least_cost(feed: Feed) -> Money? {
  cheapest_batch(feed, list_prices(feed)).map(batch => cost_of(batch, list_prices(feed)))
}

// Tries every way of finishing a mix.
fn least_cost_by_trying_all(feed: Feed, begun: Mix, kg_left: Kilograms) -> Money? {
  if begun.size == feed.ingredients.size - 1 {
    batch = begun + [kg_left]
    return if feed_fault(feed, batch) is none { cost_of(batch, list_prices(feed)) } else { none }
  }

  var costs = List<Money>()
  for kg in 0..=min(kg_left, feed.ingredients[begun.size].max_kg) {
    if least_cost_by_trying_all(feed, begun + [kg], kg_left - kg) is some(cost) { costs.push(cost) }
  }

  costs.min()
}

fn percent(tenths: Int) -> Percent { Percent(Tenths.units(tenths)) }

// All but the last two ingredients are limited to under `cap` kilograms, which keeps the slow
// search short. The limits are up to `slack` tenths of a percent wide.
pub fn drawn_feed(seed: Int, size: Int, cap: Int, slack: Int) -> Feed {
  var rng = random.new(seed)
  ingredients = List.filled_by(size, id => Ingredient {
    id,
    name: "Meal",
    protein: percent(rng.below(400)),
    fiber: percent(rng.below(120)),
    price: Price(Money.units(rng.below(60))),
    max_kg: if id < size - 2 { Kilograms(rng.below(cap)) } else { 100 },
  })

  (protein, fiber) = (150 + rng.below(80), 30 + rng.below(40))
  Feed {
    name: "Drawn",
    protein: Limit { min: percent(protein), max: percent(protein + rng.below(slack)) },
    fiber: Limit { min: percent(fiber), max: percent(fiber + rng.below(slack)) },
    ingredients,
  }
}

// Bran is cheap and fills its 25 kg. 18 kg of soy leave the protein at 16.33%, and 17 at 15.97%.
expect cheapest_batch(small_feed(), list_prices(small_feed())) == some([57, 18, 25])

test "the search finds what trying every batch does" {
  set_time_limit(120s)
  (size, cap) = each((2, 1), (3, 100), (4, 25), (6, 5))
  var possible = 0
  for seed in 0..60 {
    feed = drawn_feed(seed, size, cap, 40)
    expect least_cost(feed) == least_cost_by_trying_all(feed, [], 100)
    if least_cost(feed) is not none { possible += 1 }
  }

  expect 0 < possible < 60
}

test "every example has a batch that meets its limits" {
  expect least_cost(each(Example.all).feed()) is not none
}

test "limits that only fractions of a kilogram could meet have no batch" {
  var feed = small_feed()
  feed.ingredients[2].max_kg = 0
  feed.protein = Limit { min: 20.0, max: 20.0 }
  expect least_cost(feed) is none
}

test "the search ends on the largest feed with no slack, and keeps a batch that it was given" {
  set_time_limit(120s)
  feed = drawn_feed(each(0..3), 20, 100, 1)
  free = List.filled(20, Price(0))
  if cheapest_batch(feed, free) is some(known) {
    found = cheapest_batch(feed, list_prices(feed), known) else panic("it was given one")
    expect cost_of(found, list_prices(feed)) <= cost_of(known, list_prices(feed))
  }
}

test "a feed with an exact protein target has a benchmark, and no trainee can beat it" {
  cases: List<(Percent, Mix)> = [
    (17.9, [35, 3, 11, 9, 1, 2, 19, 20]),
    (18.0, [30, 6, 14, 10, 0, 0, 20, 20]),
  ]
  (target, by_hand) = cases[each(0..cases.size)]
  feed = Feed { ..Example.pig_grower.feed(), protein: Limit { min: target, max: target } }
  expect feed_fault(feed, by_hand) is none
  expect least_cost(feed) == cost_of(by_hand, list_prices(feed))
}

// Draws a batch of an example feed, at prices that have moved, and then narrows the limits until
// that batch only just meets them. Trying every batch of a feed this large would take too long.
pub fn feed_around_a_batch(example: Example, seed: Int, fiber_slack: Int) -> (Feed, Mix) {
  var rng = random.new(seed), feed = example.feed()
  for edit it in feed.ingredients {
    it.price = Price(Money.units(it.price.units * (80 + rng.below(41)) / 100))
  }

  var batch = cheapest_batch(feed, list_prices(feed)) else panic("every example has a batch")
  loop {
    (from, to) = (rng.below(batch.size), rng.below(batch.size))
    if from == to or batch[from] == 0 { continue }
    var moved = copy batch
    moved[from] -= 1
    moved[to] += 1
    if feed_fault(feed, moved) is not none { continue }

    batch = moved
    (protein, fiber) = (grams_of(:protein, feed, batch), grams_of(:fiber, feed, batch))
    if protein % 100 == 0 and fiber % 100 <= fiber_slack * 100 {
      feed.protein = Limit { min: percent(protein / 100), max: percent(protein / 100) }
      feed.fiber = Limit { min: percent(fiber / 100), max: percent(fiber / 100 + fiber_slack) }
      return (feed, batch)
    }
  }
}

test "however narrow the limits, the benchmark is found, and no batch that's known is cheaper" {
  set_time_limit(120s)
  (feed, batch) = feed_around_a_batch(each(Example.all), each(0..6), fiber_slack: each(0, 1, 5))
  expect feed_fault(feed, batch) is none
  expect least_cost(feed) is some(cost) and cost <= cost_of(batch, list_prices(feed))

  // Listing the ingredients in another order sends the search another way.
  reordered = Feed { ..feed, ingredients: Ingredients(feed.ingredients.reversed()) }
  expect least_cost(reordered) == least_cost(feed)
}
