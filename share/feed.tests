// A feed whose sums are easy to do by hand. 60 kg of corn, 25 of soy and 15 of bran have 18.11%
// protein and 4.2% fiber, and cost $26.00.
pub fn small_feed() -> Feed {
  Feed {
    name: "Grower",
    protein: Limit { min: 16.0, max: 20.0 },
    fiber: Limit { min: 3.0, max: 5.0 },
    ingredients: [
      Ingredient { id: 1, name: "Corn", protein: 8.0, fiber: 2.0, price: 0.20 },
      Ingredient { id: 2, name: "Soy", protein: 44.0, fiber: 6.0, price: 0.50 },
      Ingredient { id: 3, name: "Bran", protein: 15.4, fiber: 10.0, price: 0.10, max_kg: 25 },
    ],
  }
}

test "an ingredient is repeated even if its name is in other capitals" {
  var repeating = small_feed()
  expect repeating.repeated_ingredient() is none
  repeating.ingredients[2].name = "CORN"
  expect repeating.repeated_ingredient() == 2
}

test "both ends of a limit are allowed, and a gram beyond them isn't" {
  limit = small_feed().protein
  expect limit.allows(each(16_000, 20_000))
  expect not limit.allows(each(15_999, 20_001))
}
