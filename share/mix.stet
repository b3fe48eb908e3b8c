// The sums on a batch, and the check that decides whether it's accepted. The page runs the same
// check as the trainee types. acceptable.stet has the rules that it's proved to follow.
import ./acceptable
import ./feed { batch_kg, grams_per_kg, Feed, Kilograms, Money, Nutrient, Price }

// How much of each ingredient goes into a batch, in the order of the feed's ingredients.
pub type Mix = List<Kilograms>

// Why a mix isn't accepted.
pub type Fault =
  | wrong_ingredients
  | wrong_total(kg: Int)
  | too_much(position: Int)
  | outside_limit(nutrient: Nutrient)
  | too_many_swaps(kg: Int)

pub fn total_kg(mix: [Kilograms]) -> Int { mix.sum(kg => Int(kg)) }

pub fn grams_of(nutrient: Nutrient, feed: Feed, mix: [Kilograms]) -> Int {
  require mix.size == feed.ingredients.size
  claim result == acceptable.grams_in(nutrient, feed, mix)

  var grams = 0
  for i, kg in mix {
    grams += kg * grams_per_kg(feed.ingredients[i].percent_of(nutrient))
  }

  grams
}

pub fn cost_of(mix: [Kilograms], prices: [Price]) -> Money {
  require mix.size == prices.size
  claim result.units == range_list(0, mix.size).sum(i => mix[i] * prices[i].units)

  var cents = 0
  for i, kg in mix { cents += kg * prices[i].units }
  Money.units(cents)
}

// Counts the kilograms that were put in. Between two full batches, as many were taken out.
pub fn swapped_kg(from: [Kilograms], to: [Kilograms]) -> Int {
  require from.size == to.size
  claim result == acceptable.kg_added(from, to)

  var added = 0
  for i, kg in to { added += max(0, kg - from[i]) }
  added
}

// Returns the first thing that keeps a mix from being a batch of this feed.
pub fn feed_fault(feed: Feed, mix: [Kilograms]) -> Fault? {
  claim (result is none) == acceptable.is_batch_of(feed, mix)

  if mix.size != feed.ingredients.size { return :wrong_ingredients }
  if total_kg(mix) != batch_kg { return :wrong_total(total_kg(mix)) }
  for i, kg in mix {
    if kg > feed.ingredients[i].max_kg { return :too_much(i) }
  }

  if not feed.protein.allows(grams_of(:protein, feed, mix)) { return :outside_limit(:protein) }
  if not feed.fiber.allows(grams_of(:fiber, feed, mix)) { return :outside_limit(:fiber) }
  none
}

// Returns why a trainee can't hand in this mix, or none if they can. `last` is the mix that they
// began the round with, and is none for their first.
pub fn fault_in(feed: Feed, mix: [Kilograms], last: Mix?, allowance: Kilograms) -> Fault? {
  claim (result is none) == acceptable.is_acceptable(feed, mix, last, allowance)

  if feed_fault(feed, mix) is some(fault) { return fault }
  from = last else return none
  if from.size != mix.size { return :wrong_ingredients }
  swapped = swapped_kg(from, mix)
  if swapped > allowance { :too_many_swaps(swapped) } else { none }
}
