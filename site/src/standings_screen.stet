// The class's running costs, as a chart and a table.
import browser
import fields
import icons { Icon }
import extra/data_table
import ../../share/feed { Money }
import ../../share/wording { dollars }
import ../../src/class_record
import ../../src/classes
import ../../src/results { Standing, Standings }
import ./best_moves { Definitions }
import ./class_header { ClassHeader }
import ./figures { name_for }
import ./layout { Shell }
import ./running_costs { RunningCosts }
import ./shortfalls { mark_for, totals_of, Caveats }

view StandingsScreen(id: Text) at "/classes/{id}/standings" in Shell {
  live overview = await Server.classes.overview(id)
  live standings = await Server.results.standings(id)

  <ClassHeader overview={@overview} section={:standings}/>
  <div class="row">
    <button class="end" on.click={await download(id, @overview.title)}>
      <Icon name={icons.download}/>
      "Download CSV"
    </button>
  </div>
  if @standings.benchmark.is_empty() {
    <p class="empty">"The standings appear when round 1 closes."</p>
  } else {
    <RunningCosts standings={@standings}/>
    <StandingsTable standings={@standings}/>
    <p class="muted caveats"><Definitions/>" "<Caveats standings={@standings}/></p>
  }
}

// Excel shows accents wrongly in a file that doesn't begin with a byte-order mark.
fn download(id: Text, title: Text) {
  sheet = await Server.class_record.download(id)
  Files.download(File(["\u{feff}", sheet], "{title}.csv", type: "text/csv"))
}

data StandingRow {
  id: Text,
  name: Text,
  is_me: Bool,
  rank: Int,
  places_gained: Int,
  cost: Money,
  running_cost: Money,
  gap: Money,
  missed: Money?,
  out_of_reach: Money?,
  mark: Text,
}

StandingRow is fields.Fields

fn row_for(trainee: Standing, benchmark: [Money]) -> StandingRow {
  last = benchmark.size - 1
  score = trainee.scores[last]
  totals = totals_of(trainee)
  StandingRow {
    id: trainee.id,
    name: name_for(trainee.name, trainee.is_me),
    is_me: trainee.is_me,
    rank: score.rank,
    places_gained: trainee.scores[max(0, last - 1)].rank - score.rank,
    cost: score.cost,
    running_cost: score.running_cost,
    gap: score.running_cost - benchmark[last],
    missed: totals?.missed,
    out_of_reach: totals?.out_of_reach,
    mark: mark_for(trainee),
  }
}

view StandingsTable(standings: Standings) {
  live rows = standings.trainees.map(trainee => row_for(trainee, standings.benchmark))
  live columns = [
    data_table.column("rank", "Rank", width: 48),
    data_table.column("name", "Trainee", cell_class: "wrap"),
    data_table.column("cost", "Round {standings.benchmark.size}"),
    data_table.column("running_cost", "Running cost"),
    data_table.column("gap", "Over benchmark"),
    data_table.column("missed", "Missed"),
    data_table.column("out_of_reach", "Out of reach"),
  ]
  live table = data_table.table(@rows, row => row.id, @columns)

  <data_table.Table
    table={@table}
    label="Standings"
    empty="Nobody is in this class."
    cards={false}
    class="snug standings"
  >
    view cell(row, field) {
      match field {
        "rank" => "{row.rank}"
        "name" => <TraineeCell row={row}/>
        "cost" => "{dollars(row.cost)}"
        "running_cost" => <strong>{dollars(row.running_cost)}</strong>
        "gap" => "{dollars(row.gap)}"
        "missed" => "{row.missed.map(dollars) else "–"}{row.mark}"
        else => "{row.out_of_reach.map(dollars) else "–"}{row.mark}"
      }
    }
  </data_table.Table>
  if @table.page_count > 1 { <data_table.Footer table={@table}/> }
}

view TraineeCell(row: StandingRow) {
  <span class.is-me={row.is_me}>"{row.name} "</span>
  if row.places_gained > 0 {
    <small class="movement success">"up {row.places_gained}"</small>
  }
  if row.places_gained < 0 {
    <small class="movement muted">"down {-row.places_gained}"</small>
  }
}
