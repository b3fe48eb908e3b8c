// Searches for the cheapest batch of a feed in whole kilograms, by branch and bound. It's the
// benchmark that trainees are compared with, and it shows a senior that the limits can be met.
import ../share/acceptable
import ../share/feed { batch_kg, grams_per_kg, Feed, Kilograms, Nutrient, Price }
import ../share/mix { cost_of, feed_fault, Mix }
import ./simplex { cheapest_blend, tolerance, Bounds, Constraint }

// Ordinary feeds take a few hundred blends, and exact targets for both nutrients can take a hundred
// thousand. Some feeds would take billions, so the search settles for the best that it has by now.
const max_blends = 200_000

// Returns none if no batch was found. The result is never worse than `known`, if that's a batch of
// this feed.
pub fn cheapest_batch(feed: Feed, prices: [Price], known: Mix? = none) -> Mix? {
  require prices.size == feed.ingredients.size
  claim if result is some(batch) { acceptable.is_batch_of(feed, batch) }
  claim if known is some(batch) and acceptable.is_batch_of(feed, batch) { result is not none }

  (cents, constraints) = (cents_of(prices), constraints_of(feed))
  start = if known is some(batch) and feed_fault(feed, batch) is none { known } else { none }
  var search = Search(feed, start)
  for _ in 0..max_blends {
    invariant start is none or (search.best is some(best) and acceptable.is_batch_of(feed, best))

    amounts = search.next_branch(prices) else break
    search.follow(feed, prices, amounts, cheapest_blend(cents, amounts, constraints) else continue)
  }

  // The search works in floating point, so it only proposes.
  proposed = try search.best
  if feed_fault(feed, proposed) is none { proposed } else { none }
}

// Some of the batches, of which none costs less than `least_cents`.
data Branch { amounts: List<Bounds>, least_cents: F64 }

fn is_cheaper(one: Branch, other: Branch) -> Bool { one.least_cents < other.least_cents }

// This follows a branch to its end, which soon finds a batch, and then takes up the cheapest that's
// waiting. Taking the latest instead could spend the whole budget in one that has no batch.
pub type Search { pub readonly best: Mix?, followed: List<Bounds>?, waiting: Heap<Branch> }

pub fn Search.new(feed: Feed, known: Mix?) -> Search {
  followed = feed.ingredients.map(it => bounds(0, it.max_kg))
  Search { best: known, followed, waiting: Heap<Branch>() }
}

// Returns none once no branch could have a cheaper batch.
pub fn Search.next_branch(edit self, prices: [Price]) -> List<Bounds>? {
  if @followed.take() is some(amounts) { return amounts }
  Branch { amounts, least_cents } = try @waiting.pop(is_cheaper)
  if @best is some(batch) and not saves_a_cent(least_cents, batch, prices) { none } else { amounts }
}

// `blend` is the cheapest that's within `amounts`.
pub fn Search.follow(edit self, feed: Feed, prices: [Price], amounts: [Bounds], blend: [F64]) {
  least_cents = cents_for(blend, prices)
  if @best is some(batch) and not saves_a_cent(least_cents, batch, prices) { return }

  if most_fractional(blend) is some(position) {
    (nearer, further) = split(amounts, position, blend[position])
    @followed = nearer
    @waiting.push(Branch { amounts: further, least_cents }, is_cheaper)
  } else {
    whole = blend.map(kg => Kilograms(kg.round().to_int_clamped(0, batch_kg)))
    if feed_fault(feed, whole) is none { @best = whole }
  }
}

pub fn cents_of(prices: [Price]) -> List<F64> { prices.map(price => F64(price.units)) }

pub fn bounds(low: Int, high: Int) -> Bounds { Bounds { low: F64(low), high: F64(high) } }

pub fn constraints_of(feed: Feed) -> List<Constraint> {
  weight = Constraint { per_kg: feed.ingredients.map(_ => 1.0), bounds: bounds(batch_kg, batch_kg) }
  [weight] + Nutrient.all.map(nutrient => Constraint {
    per_kg: feed.ingredients.map(it => F64(grams_per_kg(it.percent_of(nutrient)))),
    bounds: bounds(feed.limit_on(nutrient).min_grams(), feed.limit_on(nutrient).max_grams()),
  })
}

fn cents_for(blend: [F64], prices: [Price]) -> F64 {
  var cents = 0.0
  for i, kg in blend { cents += kg * F64(prices[i].units) }
  cents
}

// No batch in a branch is cheaper than its blend, and a batch costs whole cents.
fn saves_a_cent(blend_cents: F64, batch: [Kilograms], prices: [Price]) -> Bool {
  blend_cents < F64(cost_of(batch, prices).units) - 0.99
}

// Returns the position of the amount that's furthest from a whole kilogram, unless all are whole.
fn most_fractional(blend: [F64]) -> Int? {
  var furthest: Int? = none, distance = tolerance
  for i, kg in blend {
    if (kg - kg.round()).abs() > distance { (furthest, distance) = (i, (kg - kg.round()).abs()) }
  }

  furthest
}

// Splits a branch into one that rounds an amount down and one that rounds it up, the nearer first.
fn split(amounts: [Bounds], position: Int, kg: F64) -> (List<Bounds>, List<Bounds>) {
  var down: List<Bounds> = amounts, up: List<Bounds> = amounts
  down[position].high = kg.floor()
  up[position].low = kg.ceil()
  if kg.round() > kg { (up, down) } else { (down, up) }
}
