// Small drawings that several screens use.
import ../../share/feed { batch_kg, Feed, Kilograms, Price }
import ../../share/mix { total_kg }

pub fn name_for(name: Str, is_me: Bool) -> Text {
  if is_me { "{name} (you)" } else { name }
}

// An ingredient has the same color wherever it's drawn. figures.css has ten.
fn shade(position: Int) -> Int { position % 10 }

pub view IngredientName(name: Str, position: Int) {
  <span class="ingredient-name"><span class="swatch shade-{shade(position)}"></span>{name}</span>
}

pub view Legend(feed: Feed) {
  <p class="legend">
    for i, ingredient in feed.ingredients { <IngredientName name={ingredient.name} position={i}/> }
  </p>
}

// A batch as one bar. An unfinished batch leaves a gap, and one that's overweight is squeezed in.
pub view MixBar(feed: Feed, mix: [Kilograms]) {
  live scale = max(batch_kg, total_kg(mix))

  <div class="mix-bar" role="img" aria-label={describe(feed, mix)}>
    for i, kg in mix key i {
      if kg == 0 { continue }
      <span
        class="shade-{shade(i)}"
        style.width="{F64(kg) * 100.0 / F64(@scale)}%"
        data-tip="{feed.ingredients[i].name}, {kg} kg"
      >
        if kg >= 5 { "{kg}" }
      </span>
    }
  </div>
}

pub fn describe(feed: Feed, mix: [Kilograms]) -> Text {
  var parts = List<Text>()
  for i, kg in mix {
    if kg > 0 { parts.push("{feed.ingredients[i].name} {kg} kg") }
  }

  if parts.is_empty() { "An empty batch" } else { parts.join(", ") }
}

pub view PriceChange(from: Price, to: Price) {
  if to > from {
    <span class="dearer">"▲ {change_text(from, to)}"</span>
  } else if to < from {
    <span class="cheaper">"▼ {change_text(from, to)}"</span>
  } else {
    <span class="muted">"–"</span>
  }
}

fn change_text(from: Price, to: Price) -> Text {
  if from == 0 { return "was free" }
  percent = F64((to.units - from.units).abs()) * 100.0 / F64(from.units)
  if percent < 1.0 { "<1%" } else { "{percent.round().to_fixed(0)}%" }
}
