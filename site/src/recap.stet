// How the last round went, for while no round is open.
import icons { Icon }
import locale
import ../../share/wording { dollars }
import ../../src/classes { Overview }
import ../../src/results { Standing }
import ./running_costs { RunningCosts }

pub view Recap(overview: Overview) {
  live loaded = Server.results.standings(overview.id)
  live trainees = @loaded?.trainees else []
  live is_finished = overview.stage is :finished

  <div class="card stack recap">
    <hgroup>
      <h2>
        if @is_finished {
          <Icon name={icons.trophy}/>
          " This class has finished"
        } else {
          "Round {overview.closed_rounds} has closed"
        }
      </h2>
      <p>
        {leaders_text(@trainees, @is_finished)}
        if not @is_finished and not overview.runs_class { " The next round will appear here." }
      </p>
    </hgroup>
    if @trainees.first_where(it => it.is_me)?.scores.last() is some(score) {
      <dl class="stats">
        <div><dt>"Your rank"</dt><dd>"{score.rank} of {@trainees.size}"</dd></div>
        <div>
          <dt>"Your cost in round {overview.closed_rounds}"</dt><dd>{dollars(score.cost)}</dd>
        </div>
        <div><dt>"Your running cost"</dt><dd>{dollars(score.running_cost)}</dd></div>
      </dl>
    }
    <div class="row">
      <a class="button" href="/classes/{overview.id}/rounds/{overview.closed_rounds}">
        "See the recipes"
      </a>
      <a class="button" href="/classes/{overview.id}/standings">"See the standings"</a>
    </div>
  </div>

  // A senior who has another round to set up needs the room for that.
  if @loaded is some(standings)
      and not standings.benchmark.is_empty()
      and (@is_finished or not overview.runs_class) {
    <RunningCosts standings={standings}/>
  }
}

fn leaders_text(trainees: [Standing], is_finished: Bool) -> Text {
  leaders = trainees.filter(it => it.scores.last()?.rank == 1)
  best = leaders.first()?.scores.last() else return ""
  verb = if is_finished { "won" } else if leaders.size == 1 { "leads" } else { "lead" }
  "{locale.list(leaders.map(it => it.name))} {verb}, with a running cost of {dollars(best.running_cost)}."
}
