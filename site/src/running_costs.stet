// The chart of a class's running costs, by any of three measures.
import widgets/tabs
import ../../share/feed { Money }
import ../../src/results { Standing, Standings }
import ./cost_chart { CostChart, Series }
import ./figures { name_for }
import ./shortfalls { mark_for, running_missed, Caveats }

// Running costs climb almost together, so it's the gap above the benchmark that tells them apart.
table Measure | label: Str           | explanation: Str {
  gap         | "Over the benchmark" | "What each trainee has paid beyond the cheapest batches found. Lower is better."
  total       | "Total"              | "What one batch in every round has cost so far. Lower is better."
  missed      | "Missed"             | "What each trainee has paid beyond their own best moves so far."
}

// At least one round has to have closed.
pub view RunningCosts(standings: Standings) {
  var measure = Measure.gap

  <div class="card stack">
    <div class="row">
      <h2>"Running cost after round {standings.benchmark.size}"</h2>
      <tabs.Tabs
        id="measure"
        class="end"
        aria-label="Measure"
        items={Measure.all}
        selected={@measure}
        on.select={@measure = value}
      >
        view label(choice) { {choice.label} }
      </tabs.Tabs>
    </div>
    <tabs.Panel id="measure" class="stack">
      <p class="muted">
        {@measure.explanation}
        if @measure is :missed { " "<Caveats standings={standings}/> }
      </p>
      <CostChart
        label="Running costs by round. The standings table has the latest."
        series={series_for(standings, @measure)}
        round_count={standings.benchmark.size}
      />
    </tabs.Panel>
  </div>
}

fn series_for(standings: Standings, measure: Measure) -> List<Series> {
  // The order of the ids gives each trainee a color that doesn't change with their rank.
  var series = List<Series>()
  for hue, trainee in standings.trainees.sorted_by(it => it.id[..]) {
    series.push(Series {
      id: trainee.id,
      name: name_for(trainee.name, trainee.is_me),
      mark: if measure is :missed { mark_for(trainee) } else { "" },
      tone: if trainee.is_me { :mine } else { :classmate(hue) },
      values: measured(trainee, standings.benchmark, measure),
    })
  }

  values = match measure {
    :total => copy standings.benchmark
    :gap => standings.benchmark.map(_ => Money.units(0))
    :missed => return series
  }

  series + [Series { id: "benchmark", name: "Benchmark", tone: :benchmark, values }]
}

fn measured(trainee: Standing, benchmark: [Money], measure: Measure) -> List<Money> {
  match measure {
    :total => trainee.scores.map(it => it.running_cost)
    :gap => List.filled_by(benchmark.size, i => trainee.scores[i].running_cost - benchmark[i])
    :missed => running_missed(trainee)
  }
}
