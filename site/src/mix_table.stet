// The workbench's table, with a row for each ingredient and a field for its kilograms.
import editing { Draft }
import fields
import icons { Icon }
import extra/data_table
import ../../share/feed { batch_kg, Feed, Ingredient, Kilograms, Price }
import ../../share/mix { Mix }
import ../../share/wording { dollars }
import ../../src/recipes { Recipe }
import ./figures { IngredientName, PriceChange }

data MixRow { position: Int, ingredient: Ingredient, price: Price }
MixRow is fields.Fields

pub view MixTable(
  feed: Feed,
  prices: List<Price>,
  before: List<Price>,
  last: Mix?,
  edit recipe: Draft<Recipe>,
) {
  live rows = List.filled_by(prices.size, i => MixRow {
    position: i,
    ingredient: feed.ingredients[i],
    price: prices[i],
  })

  live columns = [
    data_table.column("ingredient.name", "Ingredient"),
    data_table.column("ingredient.protein", "Protein %"),
    data_table.column("ingredient.fiber", "Fiber %"),
    data_table.column("ingredient.max_kg", "Most kg"),
    data_table.column("price", "Price, $/kg"),
    data_table.column("amount", "Kilograms", numeric: true, has_data: false),
  ]
  live table = data_table.table(@rows, row => "{row.position}", @columns)

  <data_table.Table table={@table} label="Your batch" cards={false} class="snug mix-table">
    view cell(row, field) {
      match field {
        "ingredient.name" => <IngredientCell row={row}/>
        "price" => {
          <span class="price">{dollars(row.price)}</span>
          if before != prices {
            <span class="movement"><PriceChange from={before[row.position]} to={row.price}/></span>
          }
        }
        // allow(old-index): The ingredients never move once a round has opened.
        "amount" => <Stepper
          ingredient={row.ingredient}
          last_kg={last.map(mix => mix[row.position])}
          amount={edit @recipe.mix[row.position]}
        />
        else => "{@table.cell_text(row, field)}"
      }
    }
  </data_table.Table>
}

view IngredientCell(row: MixRow) {
  live ingredient = row.ingredient

  <IngredientName name={@ingredient.name} position={row.position}/>
  <small class="under muted particulars">
    "Protein {@ingredient.protein}%, fiber {@ingredient.fiber}%"
    if @ingredient.max_kg < batch_kg { ", up to {@ingredient.max_kg} kg" }
  </small>
}

view Stepper(ingredient: Ingredient, last_kg: Kilograms?, edit amount: Draft<Kilograms>) {
  live kg = @amount.value() else 0

  fn step(by: Int) {
    if Kilograms.of(@kg + by) is some(next) { @amount.set(next) }
  }

  <div class="stepper">
    if last_kg is some(was) and was != @kg {
      <span class="badge moved">
        if @kg > was { "+{@kg - was}" } else { "−{was - @kg}" }
      </span>
    }
    <button
      type="button"
      class="icon small"
      tabindex="-1"
      aria-label="Less {ingredient.name}"
      disabled={@kg == 0}
      on.click={step(-1)}
    >
      <Icon name={icons.minus}/>
    </button>
    <input
      class="amount"
      class.over={@kg > ingredient.max_kg}
      type="number"
      min="0"
      required
      aria-label="Kilograms of {ingredient.name}"
      value={edit @amount}
    />
    <button
      type="button"
      class="icon small"
      tabindex="-1"
      aria-label="More {ingredient.name}"
      disabled={@kg >= ingredient.max_kg}
      on.click={step(1)}
    >
      <Icon name={icons.plus}/>
    </button>
  </div>
}
