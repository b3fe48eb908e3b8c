// Feeds that a new class can start from. The figures are typical as-fed values, for practice only.
import ../share/feed { Feed, Ingredient, Kilograms, Limit, Name, Percent, Price }

pub type Example = pig_grower | laying_hen | dairy_concentrate

table Stock    | title: Name         | protein: Percent | fiber: Percent | price: Price {
  corn         | "Corn"              | 8.3              | 2.2            | 0.24
  wheat        | "Wheat"             | 12.0             | 2.5            | 0.27
  barley       | "Barley"            | 11.0             | 5.0            | 0.23
  oats         | "Oats"              | 10.5             | 11.0           | 0.22
  soybean_meal | "Soybean meal"      | 46.5             | 3.9            | 0.48
  canola_meal  | "Canola meal"       | 36.0             | 11.5           | 0.36
  sunflower    | "Sunflower meal"    | 32.0             | 21.0           | 0.29
  peas         | "Field peas"        | 22.0             | 5.5            | 0.31
  middlings    | "Wheat middlings"   | 16.0             | 8.0            | 0.19
  distillers   | "Distillers grains" | 27.0             | 7.5            | 0.25
  beet_pulp    | "Beet pulp"         | 8.5              | 17.5           | 0.21
  fish_meal    | "Fish meal"         | 62.0             | 0.0            | 1.45
}

fn Stock.up_to(self, max_kg: Kilograms) -> Ingredient {
  Ingredient {
    id: Int(self),
    name: @title,
    protein: @protein,
    fiber: @fiber,
    price: @price,
    max_kg,
  }
}

pub fn Example.feed(self) -> Feed {
  match self {
    :pig_grower => pig_grower()
    :laying_hen => laying_hen()
    :dairy_concentrate => dairy_concentrate()
  }
}

fn pig_grower() -> Feed {
  Feed {
    name: "Pig grower",
    protein: Limit { min: 17.0, max: 19.0 },
    fiber: Limit { min: 3.0, max: 5.0 },
    ingredients: [
      Stock.corn.up_to(100),
      Stock.wheat.up_to(50),
      Stock.barley.up_to(40),
      Stock.soybean_meal.up_to(100),
      Stock.canola_meal.up_to(15),
      Stock.peas.up_to(25),
      Stock.middlings.up_to(20),
      Stock.distillers.up_to(20),
    ],
  }
}

fn laying_hen() -> Feed {
  Feed {
    name: "Laying hen mash",
    protein: Limit { min: 17.5, max: 19.0 },
    fiber: Limit { min: 2.5, max: 5.0 },
    ingredients: [
      Stock.corn.up_to(100),
      Stock.wheat.up_to(40),
      Stock.soybean_meal.up_to(100),
      Stock.sunflower.up_to(12),
      Stock.peas.up_to(20),
      Stock.middlings.up_to(10),
      Stock.fish_meal.up_to(4),
    ],
  }
}

fn dairy_concentrate() -> Feed {
  Feed {
    name: "Dairy concentrate",
    protein: Limit { min: 20.0, max: 22.0 },
    fiber: Limit { min: 7.0, max: 10.0 },
    ingredients: [
      Stock.corn.up_to(45),
      Stock.barley.up_to(40),
      Stock.oats.up_to(25),
      Stock.soybean_meal.up_to(100),
      Stock.canola_meal.up_to(25),
      Stock.sunflower.up_to(15),
      Stock.middlings.up_to(20),
      Stock.distillers.up_to(20),
      Stock.beet_pulp.up_to(25),
    ],
  }
}
