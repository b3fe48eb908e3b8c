// Searches for the cheapest batch of a feed in whole kilograms, by branch and bound. It's the
// benchmark that trainees are compared with, and it shows a senior that the limits can be met.
import ../share/acceptable
import ../share/feed { batch_kg, grams_per_kg, Feed, Kilograms, Nutrient, Price }
import ../share/mix { cost_of, feed_fault, Mix }
import ./simplex { cheapest_blend, tolerance, Bounds, Constraint }

// Ordinary feeds take a few hundred blends. One whose limits leave almost no room could take
// billions, so the search settles for the best that it has found by now.
const max_blends = 30_000

// Returns none if no batch was found. The result is never worse than `known`, if that's a batch of
// this feed.
pub fn cheapest_batch(feed: Feed, prices: [Price], known: Mix? = none) -> Mix? {
  require prices.size == feed.ingredients.size
  claim if result is some(batch) { acceptable.is_batch_of(feed, batch) }

  // The search works in floating point, so it only proposes.
  proposed = try search(feed, prices, known)
  if feed_fault(feed, proposed) is none { proposed } else { none }
}

fn search(feed: Feed, prices: [Price], known: Mix?) -> Mix? {
  (cents, constraints) = (prices.map(price => F64(price.units)), constraints_of(feed))
  var best = if known is some(batch) and feed_fault(feed, batch) is none { known } else { none }
  var branches: List<List<Bounds>> = [feed.ingredients.map(it => bounds(0, it.max_kg))]
  for _ in 0..max_blends {
    amounts = branches.pop() else break
    blend = cheapest_blend(cents, amounts, constraints) else continue
    if best is some(batch) and not saves_a_cent(blend, batch, prices) { continue }

    if most_fractional(blend) is some(position) {
      branches.append(split(amounts, position, blend[position]))
    } else {
      whole = blend.map(kg => Kilograms(kg.round().to_int_clamped(0, batch_kg)))
      if feed_fault(feed, whole) is none { best = whole }
    }
  }

  best
}

fn bounds(low: Int, high: Int) -> Bounds { Bounds { low: F64(low), high: F64(high) } }

fn constraints_of(feed: Feed) -> List<Constraint> {
  weight = Constraint { per_kg: feed.ingredients.map(_ => 1.0), bounds: bounds(batch_kg, batch_kg) }
  [weight] + Nutrient.all.map(nutrient => Constraint {
    per_kg: feed.ingredients.map(it => F64(grams_per_kg(it.percent_of(nutrient)))),
    bounds: bounds(feed.limit_on(nutrient).min_grams(), feed.limit_on(nutrient).max_grams()),
  })
}

// No batch in a branch is cheaper than its blend, and a batch costs whole cents.
fn saves_a_cent(blend: [F64], batch: [Kilograms], prices: [Price]) -> Bool {
  var cents = 0.0
  for i, kg in blend { cents += kg * F64(prices[i].units) }
  cents < F64(cost_of(batch, prices).units) - 0.99
}

// Returns the position of the amount that's furthest from a whole kilogram, unless all are whole.
fn most_fractional(blend: [F64]) -> Int? {
  var furthest: Int? = none, distance = tolerance
  for i, kg in blend {
    if (kg - kg.round()).abs() > distance { (furthest, distance) = (i, (kg - kg.round()).abs()) }
  }

  furthest
}

// Splits a branch into one that rounds an amount down and one that rounds it up. The nearer comes
// last, so that it's tried first.
fn split(amounts: [Bounds], position: Int, kg: F64) -> List<List<Bounds>> {
  var down: List<Bounds> = amounts, up: List<Bounds> = amounts
  down[position].high = kg.floor()
  up[position].low = kg.ceil()
  if kg.round() > kg { [down, up] } else { [up, down] }
}
