// The fields in which a senior sets a round's prices, allowance, news and deadline.
import calls
import editing { Draft }
import fields
import icons { Icon }
import extra/data_table
import ../../share/feed { Feed, Money, Price }
import ../../share/mix { cost_of }
import ../../share/wording { dollars }
import ../../src/rounds { Plan }
import ./figures { describe, IngredientName, MixBar, PriceChange }
import ./forecast_panel { ForecastPanel }
import ./layout { Field }

data PriceRow { position: Int, name: Text, before: Price }
PriceRow is fields.Fields

// `before` has the last round's prices, or the list prices for round 1.
pub view PlanFields(
  class_id: Text,
  feed: Feed,
  number: Int,
  before: List<Price>,
  edit plan: Draft<Plan>,
) {
  live rows = List.filled_by(before.size, i => PriceRow {
    position: i,
    name: feed.ingredients[i].name,
    before: before[i],
  })

  live columns = [
    data_table.column("name", "Ingredient", sortable: false),
    data_table.column(
      "before",
      if number == 1 { "List price" } else { "Last round" },
      sortable: false,
    ),
    data_table.column("price", "$/kg", numeric: true, has_data: false),
    data_table.column("change", "Change", numeric: true, has_data: false),
  ]
  live table = data_table.table(@rows, row => "{row.position}", @columns)

  <data_table.Table table={@table} label="Prices" cards={false} class="snug">
    view cell(row, field) {
      match field {
        "name" => <IngredientName name={row.name} position={row.position}/>
        "before" => "{dollars(row.before)}"
        "price" => <input
          class="amount"
          aria-label="Price of {row.name}"
          inputmode="decimal"
          required
          value={edit @plan.terms.prices[row.position]}
        />
        else => if @plan.terms.prices[row.position].value() is some(price) {
          <PriceChange from={row.before} to={price}/>
        }
      }
    }
  </data_table.Table>
  <div>
    <button type="button" on.click={@plan.terms.prices.set(before.map(price => shaken(price)))}>
      <Icon name={icons.dices}/>
      "Move the market at random"
    </button>
  </div>
  if @plan.terms.prices.value() is some(prices) and prices.size == feed.ingredients.size {
    <Preview class_id={class_id} feed={feed} prices={prices}/>
  }
  <label>
    "Market news, if any"
    <textarea
      placeholder="A drought in Brazil has pushed up soy."
      value={edit @plan.terms.news}
    ></textarea>
  </label>
  <div class="columns" style.--column-width="12rem">
    if number > 1 {
      <Field
        label="Swap allowance, kg"
        inputmode="numeric"
        required
        value={edit @plan.terms.allowance}
      />
    }
    <Field label="Deadline, if any" type="datetime-local" value={edit @plan.deadline}/>
  </div>
  <ForecastPanel
    class_id={class_id}
    prices={@plan.terms.prices.value()}
    allowance={@plan.terms.allowance.value()}
  />
}

// Moves a price by up to a fifth, either way.
fn shaken(price: Price) -> Price {
  cents = (price.units * (80 + Random.below(41)) + 50) / 100
  Price.of(Money.units(cents)) else price
}

view Preview(class_id: Text, feed: Feed, prices: List<Price>) {
  live answer = Server.rounds.preview(class_id, prices)
  live shown = calls.keep_previous(@answer)

  if @shown.value is some(found) {
    if found is some(batch) and batch.size == prices.size {
      <div class="stack preview" aria-busy={@shown.is_stale}>
        <p>
          "At these prices, the benchmark batch costs "
          <strong>{dollars(cost_of(batch, prices))}</strong>"."
        </p>
        <details>
          <summary>"Show its recipe"</summary>
          <MixBar feed={feed} mix={batch}/>
          <small class="muted" aria-hidden="true">{describe(feed, batch)}</small>
        </details>
      </div>
    } else {
      <p class="alert warning">"No 100 kg batch could be found that meets the feed's limits."</p>
    }
  }
}
