// A practice feed: what may go into it, and the limits that a batch of it has to meet. A form shows
// the message that follows each `where`.
import fields
import unicode

pub const batch_kg = 100
pub const max_ingredients = 20

pub type Money = Decimal(2)
pub type Tenths = Decimal(1)

pub type Kilograms = Int where 0 <= it <= batch_kg, "Enter whole kilograms, from 0 to 100."
pub type Percent = Tenths where 0 <= it <= 100, "Enter a percentage from 0 to 100."

// What one kilogram costs.
pub type Price = Money where 0 <= it <= 1_000, "Enter a price from 0 to 1,000."

pub type Name = Text
  where not it.is_blank() and it.char_count() <= 40, "Enter a name of up to 40 characters."

// `price` is the list price, which the form for round 1 starts from.
pub data Ingredient {
  key id: Int,
  name: Name,
  protein: Percent,
  fiber: Percent,
  price: Price,
  max_kg: Kilograms = batch_kg,
}

pub Ingredient is fields.Fields

pub type Ingredients = List<Ingredient>
  where 2 <= it.size <= max_ingredients, "List from 2 to 20 ingredients."

// Both ends are allowed.
pub data Limit { min: Percent, max: Percent }
  where min <= max, "The least can't be more than the most."

pub data Feed { name: Name, protein: Limit, fiber: Limit, ingredients: Ingredients }

pub table Nutrient | label: Str {
  protein          | "Protein"
  fiber            | "Fiber"
}

pub fn Ingredient.percent_of(self, nutrient: Nutrient) -> Percent {
  match nutrient {
    :protein => @protein
    :fiber => @fiber
  }
}

pub fn Feed.limit_on(self, nutrient: Nutrient) -> Limit {
  match nutrient {
    :protein => @protein
    :fiber => @fiber
  }
}

// A tenth of a percent of a kilogram is a gram. So nutrients are counted in whole grams, and
// nothing is rounded before it's compared with a limit.
pub fn grams_per_kg(percent: Percent) -> Int { percent.units }

pub fn Limit.min_grams(self) -> Int { grams_per_kg(@min) * batch_kg }
pub fn Limit.max_grams(self) -> Int { grams_per_kg(@max) * batch_kg }
pub fn Limit.allows(self, grams: Int) -> Bool { @min_grams() <= grams <= @max_grams() }

// Returns the position of the first ingredient whose name or id an earlier one has.
pub fn Feed.repeated_ingredient(self) -> Int? {
  var names = Set<Text>(), ids = Set<Int>()
  for position, ingredient in @ingredients {
    name = unicode.name_key(ingredient.name)
    if names.has(name) or ids.has(ingredient.id) { return position }
    names.add(name)
    ids.add(ingredient.id)
  }

  none
}
