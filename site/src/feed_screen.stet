// A class's ingredients and limits, and how their prices have gone.
import fields
import extra/data_table
import ../../share/feed { batch_kg, Feed, Ingredient, Nutrient }
import ../../share/wording { dollars }
import ../../src/classes
import ../../src/rounds { ShownRound }
import ./class_header { ClassHeader }
import ./feed_editor { FeedEditor }
import ./figures { IngredientName }
import ./layout { Shell }

view FeedScreen(id: Text) at "/classes/{id}/feed" in Shell {
  live overview = await Server.classes.overview(id)
  live all_rounds = await Server.rounds.list(id)

  <ClassHeader overview={@overview} section={:feed}/>
  if @overview.runs_class and @overview.stage is :setting_up {
    <FeedEditor class_id={id} saved={@overview.feed}/>
  } else {
    <Limits feed={@overview.feed}/>
    <IngredientTable feed={@overview.feed} rounds={@all_rounds}/>
  }
}

view Limits(feed: Feed) {
  <div class="card stack">
    <h2>"Limits"</h2>
    <dl class="stats">
      <div><dt>"Batch"</dt><dd>"{batch_kg} kg"</dd></div>
      for nutrient in Nutrient.all {
        limit = feed.limit_on(nutrient)
        <div><dt>{nutrient.label}</dt><dd>"{limit.min}–{limit.max}%"</dd></div>
      }
    </dl>
  </div>
}

data IngredientRow { position: Int, ingredient: Ingredient }
IngredientRow is fields.Fields

view IngredientTable(feed: Feed, rounds: List<ShownRound>) {
  live rows = List.filled_by(feed.ingredients.size, i => IngredientRow {
    position: i,
    ingredient: feed.ingredients[i],
  })

  live columns = [
    data_table.column("ingredient.name", "Ingredient"),
    data_table.column("ingredient.protein", "Protein %"),
    data_table.column("ingredient.fiber", "Fiber %"),
    data_table.column("ingredient.max_kg", "Most kg"),
    data_table.column("ingredient.price", "List price", hidden: not rounds.is_empty()),
  ]

  // A round's column has its number as its field.
  live round_columns = rounds.map(
    it => data_table.column("{it.number}", "Round {it.number}", numeric: true, has_data: false)
  )
  live table = data_table.table(@rows, row => "{row.position}", @columns + @round_columns)

  <div class="card stack">
    <h2>"Ingredients, and their prices per kilogram"</h2>
    <data_table.Table table={@table} label="Ingredients" cards={false} class="pin-first">
      view cell(row, field) {
        if field.to_int() is some(number) and rounds.get(number - 1) is some(round) {
          "{dollars(round.plan.terms.prices[row.position])}"
        } else if field == "ingredient.name" {
          <IngredientName name={row.ingredient.name} position={row.position}/>
        } else if field == "ingredient.price" {
          "{dollars(row.ingredient.price)}"
        } else {
          "{@table.cell_text(row, field)}"
        }
      }
    </data_table.Table>
  </div>
}
