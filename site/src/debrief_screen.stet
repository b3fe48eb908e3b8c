// A round that has closed, with everyone's recipe on show.
import fields
import extra/data_table
import ../../share/feed { Feed, Money }
import ../../share/mix { grams_of }
import ../../share/wording { dollars, percent_of_batch }
import ../../src/classes
import ../../src/results { Batch }
import ../../src/rounds { ShownRound }
import ./best_moves { BestMoves }
import ./class_header { ClassHeader }
import ./figures { describe, name_for, Legend, MixBar }
import ./layout { Shell }
import ./market { prices_before, MarketTable }

view DebriefScreen(id: Text, number: Int) at "/classes/{id}/rounds/{number}" in Shell {
  live overview = await Server.classes.overview(id)
  live all_rounds = await Server.rounds.list(id)
  live batches = await Server.results.debrief(id, number)

  <ClassHeader overview={@overview} section={:debriefs}/>
  <nav class="row rounds" aria-label="Past rounds">
    for past in @all_rounds if past.is_closed {
      <a
        class="button small"
        class.primary={past.number == number}
        href="/classes/{id}/rounds/{past.number}"
        aria-current={if past.number == number { "page" }}
      >
        "Round {past.number}"
      </a>
    }
  </nav>
  if @all_rounds.get(number - 1) is some(round) {
    <div class="card stack batches">
      <Heading round={round}/>
      <Legend feed={@overview.feed}/>
      <BatchTable feed={@overview.feed} batches={@batches}/>
    </div>
    <BestMoves feed={@overview.feed} number={number} batches={@batches}/>
    <MarketTable
      feed={@overview.feed}
      round={round}
      before={prices_before(number, @overview.feed, @all_rounds)}
    />
  }
}

view Heading(round: ShownRound) {
  live terms = round.plan.terms

  <hgroup>
    <h2>"Recipes in round {round.number}"</h2>
    <p>
      if not @terms.news.is_blank() { <em>"{@terms.news} "</em> }
      if round.number > 1 { "Up to {@terms.allowance} kg could be swapped." }
    </p>
  </hgroup>
}

data BatchRow { position: Int, name: Text, protein_grams: Int?, fiber_grams: Int?, cost: Money }
BatchRow is fields.Fields

view BatchTable(feed: Feed, batches: List<Batch>) {
  live rows = List.filled_by(batches.size, i => BatchRow {
    position: i,
    name: name_for(batches[i].name, batches[i].is_me),
    protein_grams: batches[i].mix.map(mix => grams_of(:protein, feed, mix)),
    fiber_grams: batches[i].mix.map(mix => grams_of(:fiber, feed, mix)),
    cost: batches[i].cost,
  })

  live columns = [
    data_table.column("name", "Trainee"),
    data_table.column("recipe", "Recipe", cell_class: "wrap recipe", has_data: false),
    data_table.column("protein_grams", "Protein"),
    data_table.column("fiber_grams", "Fiber"),
    data_table.column("cost", "Cost"),
  ]
  live table = data_table.table(@rows, row => "{row.position}", @columns)

  <data_table.Table table={@table} label="Recipes" empty="Nobody is in this class.">
    view cell(row, field) {
      batch = batches.get(row.position) else return
      match field {
        "name" => {
          <span class.is-me={batch.is_me}>{row.name}</span>
          <small class="muted move">{move_text(batch)}</small>
        }
        "recipe" => <RecipeCell feed={feed} batch={batch}/>
        "protein_grams" => "{row.protein_grams.map(percent_of_batch) else "–"}"
        "fiber_grams" => "{row.fiber_grams.map(percent_of_batch) else "–"}"
        else => <strong>{dollars(row.cost)}</strong>
      }
    }
  </data_table.Table>
  if @table.page_count > 1 { <data_table.Footer table={@table}/> }
}

fn move_text(batch: Batch) -> Text {
  match batch.move {
    :no_recipe => "No recipe yet"
    :given => "Given the starting recipe"
    :first_recipe => "First recipe"
    :kept => "Handed in nothing"
    :swapped(0) => "Chose to hold"
    :swapped(kg) => "Swapped {kg} kg"
  }
}

view RecipeCell(feed: Feed, batch: Batch) {
  <div class="recipe-cell">
    if batch.mix is some(mix) {
      <MixBar feed={feed} mix={mix}/>
      <small class="muted amounts" aria-hidden="true">{describe(feed, mix)}</small>
    } else {
      <span class="muted">"Charged as the benchmark batch."</span>
    }
    if not batch.note.is_blank() { <q>{batch.note}</q> }
  </div>
}
