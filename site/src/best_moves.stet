// The best moves that trainees had in a closed round, beside the moves that they made.
import fields
import extra/data_table
import ../../share/feed { Feed, Money }
import ../../share/wording { dollars, spell_move }
import ../../src/best_move { BestMove }
import ../../src/results { Batch, NumberedMove }
import ./figures { describe, name_for }

data MoveRow { position: Int, name: Text, cost: Money, missed: Money, out_of_reach: Money }
MoveRow is fields.Fields

pub view BestMoves(feed: Feed, number: Int, batches: List<Batch>) {
  <div class="card stack best-moves">
    <hgroup>
      <h2>"Best moves in round {number}"</h2>
      <p><Definitions/></p>
    </hgroup>
    if batches.any(batch => batch.best is none) {
      <p class="empty">"This round closed before the app worked out best moves."</p>
    } else {
      <MoveTable feed={feed} batches={batches}/>
    }
  </div>
}

// A trainee's own, for the class's first screen.
pub view OwnBestMove(feed: Feed, last: NumberedMove) {
  live best = last.best

  <div class="card stack own-best">
    <h2>"Your best move in round {last.number}"</h2>
    <dl>
      <div class="words"><dt>"Your move"</dt><dd><MadeText feed={feed} best={@best}/></dd></div>
      <div class="words"><dt>"Best move"</dt><dd><BestText feed={feed} best={@best}/></dd></div>
      <div><dt>"Its cost"</dt><dd>{dollars(@best.cost)}</dd></div>
      <div><dt>"Missed"</dt><dd><strong>{dollars(@best.shortfall.missed)}</strong></dd></div>
      <div><dt>"Out of reach"</dt><dd>{dollars(@best.shortfall.out_of_reach)}</dd></div>
    </dl>
    <small class="muted"><Definitions/></small>
  </div>
}

pub view Definitions() {
  "A best move is the cheapest batch that the round would have accepted from a trainee. Missed is "
  "what they paid beyond it, and out of reach is what it costs beyond the benchmark."
}

view MoveTable(feed: Feed, batches: List<Batch>) {
  live moves = batches.filter_map(batch => batch.best)
  live rows = List.filled_by(@moves.size, i => MoveRow {
    position: i,
    name: name_for(batches[i].name, batches[i].is_me),
    cost: @moves[i].cost,
    missed: @moves[i].shortfall.missed,
    out_of_reach: @moves[i].shortfall.out_of_reach,
  })

  live columns = [
    data_table.column("name", "Trainee", cell_class: "wrap"),
    data_table.column("made", "Move made", cell_class: "wrap", has_data: false),
    data_table.column("best", "Best move", cell_class: "wrap", has_data: false),
    data_table.column("cost", "Its cost"),
    data_table.column("missed", "Missed"),
    data_table.column("out_of_reach", "Out of reach"),
  ]
  live table = data_table.table(@rows, row => "{row.position}", @columns)

  <data_table.Table table={@table} label="Best moves" empty="Nobody is in this class.">
    view cell(row, field) {
      best = @moves.get(row.position) else return
      match field {
        "name" => <span class.is-me={batches[row.position].is_me}>{row.name}</span>
        "made" => <MadeText feed={feed} best={best}/>
        "best" => <BestText feed={feed} best={best}/>
        "cost" => "{dollars(row.cost)}"
        "missed" => <strong>{dollars(row.missed)}</strong>
        else => "{dollars(row.out_of_reach)}"
      }
    }
  </data_table.Table>
  if @table.page_count > 1 { <data_table.Footer table={@table}/> }
}

view MadeText(feed: Feed, best: BestMove) {
  <div class="spelled">
    match (best.from, best.made) {
      (_, none) => "No recipe"
      (none, some(made)) => "First batch: {describe(feed, made)}"
      (some(from), some(made)) => <Changes changes={spell_move(feed, from, made)}/>
    }
  </div>
}

// A long move only wraps between its changes.
view Changes(changes: List<Text>) {
  <span>
    for i, change in changes key i {
      <span class="change">
        {change} if i + 1 < changes.size { "," }
      </span>
      " "
    }
  </span>
}

view BestText(feed: Feed, best: BestMove) {
  <div class="spelled">
    if best.made == best.mix {
      <span class="success">
        if best.shortfall.is_cheapest { "Found the best move" } else { "No better move was found" }
      </span>
    } else if best.from is some(from) {
      <Changes changes={spell_move(feed, from, best.mix)}/>
    } else {
      <span>"The benchmark batch"</span>
    }
    <small class="muted">{describe(feed, best.mix)}</small>
    if not best.shortfall.is_cheapest {
      <small class="warning">"Cheapest found. There may be a cheaper one."</small>
    }
  </div>
}
