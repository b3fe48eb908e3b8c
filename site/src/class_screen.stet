// A class's first screen, which has whatever there is to do now.
import ../../src/classes
import ../../src/recipes
import ../../src/results
import ../../src/rounds
import ./best_moves { OwnBestMove }
import ./class_header { ClassHeader }
import ./desk { Desk }
import ./layout { Shell }
import ./market { prices_before }
import ./recap { Recap }
import ./round_banner { RoundBanner }
import ./workbench { Workbench }

view ClassScreen(id: Text) at "/classes/{id}" in Shell {
  live overview = await Server.classes.overview(id)
  live all_rounds = await Server.rounds.list(id)
  live open_bench = await Server.recipes.bench(id)
  live last_best = await Server.results.last_best_move(id)

  <ClassHeader overview={@overview} section={:round}/>
  if @open_bench is none and @last_best is some(last) {
    <OwnBestMove feed={@overview.feed} last={last}/>
  }
  if @overview.stage is :between_rounds | :finished { <Recap overview={@overview}/> }
  if @overview.runs_class {
    <Desk overview={@overview} rounds={@all_rounds}/>
  } else if @open_bench is some(bench) and @all_rounds.get(bench.number - 1) is some(round) {
    <RoundBanner round={round} is_free={bench.last is none}/>
    <Workbench
      key={bench.number}
      class_id={id}
      feed={@overview.feed}
      terms={round.plan.terms}
      is_repriced={round.is_repriced}
      before={prices_before(bench.number, @overview.feed, @all_rounds)}
      bench={bench}
    />

    // Above the bench, this would leave a phone no room for an ingredient.
    if @last_best is some(last) { <OwnBestMove feed={@overview.feed} last={last}/> }
  } else if @overview.stage is :setting_up {
    <p class="empty">"You're in. Round 1 will appear here when {@overview.senior} opens it."</p>
  }
}
