// A round's prices, how they've moved, and the benchmark batch.
import fields
import extra/data_table
import ../../share/feed { Feed, Price }
import ../../share/mix { cost_of }
import ../../share/wording { dollars }
import ../../src/rounds { ShownRound }
import ./figures { IngredientName, MixBar, PriceChange }

// The prices that a round's are compared with, which for round 1 are the list prices.
pub fn prices_before(number: Int, feed: Feed, rounds: [ShownRound]) -> List<Price> {
  rounds.get(number - 2)?.plan.terms.prices else feed.ingredients.map(it => it.price)
}

data MarketRow { position: Int, name: Text, price: Price, benchmark_kg: Int? }
MarketRow is fields.Fields

pub view MarketTable(feed: Feed, round: ShownRound, before: List<Price>) {
  // A senior's screen is often on the classroom's wall, so the answer starts out hidden.
  var is_peeking = false
  live benchmark = if round.is_closed or @is_peeking { round.benchmark } else { none }
  live prices = round.plan.terms.prices
  live rows = List.filled_by(@prices.size, i => MarketRow {
    position: i,
    name: feed.ingredients[i].name,
    price: @prices[i],
    benchmark_kg: @benchmark.map(batch => Int(batch[i])),
  })

  live columns = [
    data_table.column("name", "Ingredient"),
    data_table.column("price", "$/kg"),
    data_table.column(
      "change",
      "Change",
      hidden: round.number == 1,
      numeric: true,
      has_data: false,
    ),
    data_table.column("benchmark_kg", "Benchmark", hidden: @benchmark is none),
  ]
  live table = data_table.table(@rows, row => "{row.position}", @columns)

  <div class="card stack market">
    <div class="row">
      <h2>"Prices"</h2>
      if not round.is_closed {
        <label class="end">
          <input type="checkbox" role="switch" checked={edit @is_peeking}/>"Show the benchmark"
        </label>
      }
    </div>
    if @benchmark is some(batch) {
      <p class="muted">
        "The benchmark is the cheapest batch that the app found, with no limit on swaps. It costs "
        <strong>{dollars(cost_of(batch, @prices))}</strong>
        "."
      </p>
      <MixBar feed={feed} mix={batch}/>
    }
    <data_table.Table table={@table} label="Prices" cards={false} class="snug">
      view cell(row, field) {
        match field {
          "name" => <IngredientName name={row.name} position={row.position}/>
          "price" => "{dollars(row.price)}"
          "change" => <PriceChange from={before[row.position]} to={row.price}/>
          else => if row.benchmark_kg is some(kg) and kg > 0 { "{kg} kg" } else { "–" }
        }
      }
    </data_table.Table>
  </div>
}
