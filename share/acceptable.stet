// What an acceptable recipe is, in the brief's terms. Nothing here runs, and none of it calls the
// code in mix.stet that it judges.
import ./feed { Feed, Kilograms, Nutrient }

pub spec fn is_acceptable(
  feed: Feed,
  mix: [Kilograms],
  last: List<Kilograms>?,
  allowance: Int,
) -> Bool {
  is_batch_of(feed, mix)
    and if last is some(from) { from.size == mix.size and kg_added(from, mix) <= allowance }
}

// A percentage's `units` are tenths, and each tenth of a percent of 100 kg is 100 grams.
pub spec fn is_batch_of(feed: Feed, mix: [Kilograms]) -> Bool {
  mix.size == feed.ingredients.size
    and mix.sum(kg => Int(kg)) == 100
    and (every i in 0..mix.size { mix[i] <= feed.ingredients[i].max_kg })
    and feed.protein.min.units * 100
      <= grams_in(:protein, feed, mix)
      <= feed.protein.max.units * 100
    and feed.fiber.min.units * 100 <= grams_in(:fiber, feed, mix) <= feed.fiber.max.units * 100
}

pub spec fn grams_in(nutrient: Nutrient, feed: Feed, mix: [Kilograms]) -> Int {
  require mix.size == feed.ingredients.size

  range_list(0, mix.size).sum(i => {
    ingredient = feed.ingredients[i]
    mix[i] * (if nutrient is :protein { ingredient.protein } else { ingredient.fiber }).units
  })
}

pub spec fn kg_added(from: [Kilograms], to: [Kilograms]) -> Int {
  require from.size == to.size

  range_list(0, to.size).sum(i => max(0, to[i] - from[i]))
}

// ## Harm that must never happen

// A trainee is never left with no legal move: the recipe that they have is acceptable again in any
// later round, even one that allows no swaps.
pub proof fn keeping_a_recipe_is_acceptable(
  feed: Feed,
  mix: List<Kilograms>,
  allowance: Kilograms,
) {
  require is_batch_of(feed, mix)
  claim is_acceptable(feed, mix, some(mix), allowance)
}

// Nobody rebuilds a batch by the way that swaps are counted: all but the allowance of the last one
// is still there.
pub proof fn most_of_the_batch_stays(
  feed: Feed,
  mix: List<Kilograms>,
  last: List<Kilograms>,
  allowance: Kilograms,
) {
  require is_acceptable(feed, mix, some(last), allowance)
  claim range_list(0, mix.size).sum(i => min(mix[i], last[i])) >= 100 - allowance
}
