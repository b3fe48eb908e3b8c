// The class's running costs, as a chart and a table.
import fields
import extra/data_table
import widgets/tabs
import ../../share/feed { Money }
import ../../share/wording { dollars }
import ../../src/classes
import ../../src/results { Standing, Standings }
import ./class_header { ClassHeader }
import ./cost_chart { CostChart, Series }
import ./figures { name_for }
import ./layout { Shell }

// Running costs climb almost together, so it's the gap above the benchmark that tells them apart.
table Measure | label: Str           | explanation: Str {
  gap         | "Over the benchmark" | "What each trainee has paid beyond the cheapest batches found. Lower is better."
  total       | "Total"              | "What one batch in every round has cost so far. Lower is better."
}

view StandingsScreen(id: Text, edit measure: Measure = :gap) at "/classes/{id}/standings" in Shell {
  live overview = await Server.classes.overview(id)
  live standings = await Server.results.standings(id)

  <ClassHeader overview={@overview} section={:standings}/>
  if @standings.benchmark.is_empty() {
    <p class="empty">"The standings appear when round 1 closes."</p>
  } else {
    <div class="card stack">
      <div class="row">
        <h2>"Running cost after round {@standings.benchmark.size}"</h2>
        <tabs.Tabs
          id="measure"
          class="end"
          aria-label="Measure"
          items={Measure.all}
          selected={@measure}
          on.select={@measure = value}
        >
          view label(choice) { {choice.label} }
        </tabs.Tabs>
      </div>
      <tabs.Panel id="measure" class="stack">
        <p class="muted">{@measure.explanation}</p>
        <CostChart
          label="Running costs by round. The table below has the latest."
          series={series_for(@standings, @measure)}
          round_count={@standings.benchmark.size}
        />
      </tabs.Panel>
    </div>
    <StandingsTable standings={@standings}/>
  }
}

fn series_for(standings: Standings, measure: Measure) -> List<Series> {
  // The order of the ids gives each trainee a color that doesn't change with their rank.
  var series = List<Series>()
  for hue, trainee in standings.trainees.sorted_by(it => it.id[..]) {
    series.push(Series {
      id: trainee.id,
      name: name_for(trainee.name, trainee.is_me),
      tone: if trainee.is_me { :mine } else { :classmate(hue) },
      values: measured(trainee.scores.map(it => it.running_cost), standings.benchmark, measure),
    })
  }

  values = measured(standings.benchmark, standings.benchmark, measure)
  series + [Series { id: "benchmark", name: "Benchmark", tone: :benchmark, values }]
}

fn measured(running_costs: [Money], benchmark: [Money], measure: Measure) -> List<Money> {
  match measure {
    :total => running_costs
    :gap => List.filled_by(running_costs.size, i => running_costs[i] - benchmark[i])
  }
}

data StandingRow {
  id: Text,
  name: Text,
  is_me: Bool,
  rank: Int,
  places_gained: Int,
  cost: Money,
  running_cost: Money,
  gap: Money,
}

StandingRow is fields.Fields

fn row_for(trainee: Standing, benchmark: [Money]) -> StandingRow {
  last = benchmark.size - 1
  score = trainee.scores[last]
  StandingRow {
    id: trainee.id,
    name: name_for(trainee.name, trainee.is_me),
    is_me: trainee.is_me,
    rank: score.rank,
    places_gained: trainee.scores[max(0, last - 1)].rank - score.rank,
    cost: score.cost,
    running_cost: score.running_cost,
    gap: score.running_cost - benchmark[last],
  }
}

view StandingsTable(standings: Standings) {
  live rows = standings.trainees.map(trainee => row_for(trainee, standings.benchmark))
  live columns = [
    data_table.column("rank", "Rank", width: 64),
    data_table.column("name", "Trainee", cell_class: "wrap"),
    data_table.column("cost", "Round {standings.benchmark.size}"),
    data_table.column("running_cost", "Running cost"),
    data_table.column("gap", "Over benchmark"),
  ]
  live table = data_table.table(@rows, row => row.id, @columns)

  <data_table.Table
    table={@table}
    label="Standings"
    empty="Nobody is in this class."
    cards={false}
    class="snug standings"
  >
    view cell(row, field) {
      match field {
        "rank" => "{row.rank}"
        "name" => <TraineeCell row={row}/>
        "cost" => "{dollars(row.cost)}"
        "running_cost" => <strong>{dollars(row.running_cost)}</strong>
        else => "{dollars(row.gap)}"
      }
    }
  </data_table.Table>
  if @table.page_count > 1 { <data_table.Footer table={@table}/> }
}

view TraineeCell(row: StandingRow) {
  <span class.is-me={row.is_me}>"{row.name} "</span>
  if row.places_gained > 0 {
    <small class="movement success">"up {row.places_gained}"</small>
  }
  if row.places_gained < 0 {
    <small class="movement muted">"down {-row.places_gained}"</small>
  }
}
