// How figures and faults are put to people, in the page and in the server's refusals alike.
import ./feed { batch_kg, Feed, Kilograms, Money, Nutrient }
import ./mix { grams_of, Fault }

pub fn dollars(amount: Money) -> Text {
  cents = amount.units.abs()
  sign = if amount < 0 { "−" } else { "" }
  "{sign}${(cents / 100).with_commas()}.{(cents % 100).zero_pad(2)}"
}

// A batch's share of a nutrient, with no rounding, so that 15.996% is never shown as meeting 16%.
pub fn percent_of_batch(grams: Int) -> Text {
  (whole, thousandths) = (grams / 1_000, grams % 1_000)
  if thousandths % 100 == 0 { return "{whole}.{thousandths / 100}%" }
  if thousandths % 10 == 0 { return "{whole}.{(thousandths / 10).zero_pad(2)}%" }
  "{whole}.{thousandths.zero_pad(3)}%"
}

// Lists what was taken out of a batch, and then what was put in.
pub fn spell_move(feed: Feed, from: [Kilograms], to: [Kilograms]) -> List<Text> {
  var less = List<Text>(), more = List<Text>()
  for i, ingredient in feed.ingredients {
    if to[i] < from[i] { less.push("{from[i] - to[i]} kg less {ingredient.name}") }
    if to[i] > from[i] { more.push("{to[i] - from[i]} kg more {ingredient.name}") }
  }

  if from == to { ["No change"] } else { less + more }
}

pub fn explain(fault: Fault, feed: Feed, mix: [Kilograms], allowance: Kilograms) -> Text {
  match fault {
    :wrong_ingredients => "That recipe doesn't match this class's ingredients."
    :wrong_total(kg) if kg < batch_kg => "The batch weighs {kg} kg. Add {batch_kg - kg} kg."
    :wrong_total(kg) => "The batch weighs {kg} kg. Take out {kg - batch_kg} kg."
    :too_much(position) => {
      ingredient = feed.ingredients[position]
      "{ingredient.name} is limited to {ingredient.max_kg} kg, and you have {mix[position]} kg."
    }
    :outside_limit(nutrient) => explain_limit(nutrient, feed, grams_of(nutrient, feed, mix))
    :too_many_swaps(kg) => "That swaps {kg} kg, and this round allows {allowance} kg."
  }
}

fn explain_limit(nutrient: Nutrient, feed: Feed, grams: Int) -> Text {
  limit = feed.limit_on(nutrient)
  needed = if grams < limit.min_grams() { "at least {limit.min}%" } else { "at most {limit.max}%" }
  "{nutrient.label} is {percent_of_batch(grams)}, and has to be {needed}."
}
