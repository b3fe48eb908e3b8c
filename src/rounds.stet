// Opening, correcting and closing a class's rounds.
import calls { Edit, Seen }
import server/backend { Staff, Tx, User }
import server/jobs
import ../share/feed { Feed, Kilograms, Price }
import ../share/mix { Mix }
import ./access
import ./forecast { Forecast }
import ./least_cost { cheapest_batch }
import ./reaches
import ./starting_recipe
import ./state { database, Round, State }

pub type Terms = state.Terms

// What a senior decides about a round.
pub data Plan { terms: Terms, deadline: Moment? }

// `benchmark` is none for a trainee until the round has closed. `is_repriced` says that its prices
// have been corrected.
pub data ShownRound {
  key number: Int,
  plan: Plan,
  is_closed: Bool,
  is_repriced: Bool,
  benchmark: Mix?,
}

fn plan_of(round: Round) -> Plan { Plan { terms: round.terms, deadline: round.deadline } }

export query list(user: User, db: State, id: Text) -> List<ShownRound> {
  viewer = access.viewer(db, user, id)
  List.filled_by(db.round_count(id), i => i + 1).map(number => {
    round = db.rounds.get((id, number)) else panic("a class's rounds have no gaps")
    benchmark = viewer.benchmark_of(round)
    ShownRound {
      number,
      plan: plan_of(round),
      is_closed: round.is_closed,
      is_repriced: round.is_repriced,
      benchmark,
    }
  })
}

// Shows a senior the cheapest batch at prices that they're thinking of, or none if none was found.
export query preview(user: User, db: State, id: Text, prices: List<Price>) -> Mix? {
  viewer = access.viewer(db, user, id)
  viewer.check_runs_class()
  find_benchmark(db, id, viewer.class.feed, prices)
}

// Is about the round that's open, or else the next. Returns none if no current trainee begins that
// with a recipe.
export query forecast(
  user: User,
  db: State,
  id: Text,
  prices: List<Price>,
  allowance: Kilograms,
) -> Forecast? {
  viewer = access.viewer(db, user, id)
  viewer.check_runs_class()
  starts = reaches.starts_of(db, viewer, db.closed_count(id) + 1, db.current_ids(id))
  recipes = starts.filter_map(start => start)
  if recipes.is_empty() { return none }
  feed = viewer.class.feed
  Forecast(recipes, feed, prices, allowance, benchmark_for(db, id, feed, prices))
}

// `number` and `feed` are what the senior saw, so a screen that's out of date can't open a second
// round, or put prices on the wrong ingredients.
export mutation open(
  _: Staff,
  edit db: State,
  edit tx: Tx,
  id: Text,
  number: Int,
  feed: Seen<Feed>,
  plan: Plan,
) {
  class = access.class_to_run(db, tx, id)
  if class.is_finished { fail calls.invalid("This class has finished.") }
  if db.rounds.has((id, number)) {
    fail calls.invalid("Round {number} has already been opened.")
  }

  if not db.is_ready_for(id, number) {
    fail calls.invalid("Close the round before this one first.")
  }

  feed.check_unchanged(class.feed, message: "The feed has changed. Check the prices again.")
  check_deadline(plan.deadline, tx.now)
  benchmark = benchmark_for(db, id, class.feed, plan.terms.prices)
  starting_recipe.record(edit db, id, number)
  db.rounds.insert((id, number), Round { terms: plan.terms, deadline: plan.deadline, benchmark })
}

// Whether a recipe is acceptable doesn't depend on the prices, so those that are in stay in.
export mutation correct(
  _: Staff,
  edit db: State,
  edit tx: Tx,
  id: Text,
  number: Int,
  change: Edit<Plan>,
) -> Plan {
  class = access.class_to_run(db, tx, id)
  var round = open_round(db, id, number, tx.now)
  plan = change.over(plan_of(round))
  check_deadline(plan.deadline, tx.now)
  if plan.terms.allowance != round.terms.allowance and db.has_recipes_for(id, number) {
    fail calls.invalid("A recipe has been handed in, so the allowance can't change now.")
  }

  if plan.terms.prices != round.terms.prices {
    round.benchmark = benchmark_for(db, id, class.feed, plan.terms.prices)
    round.is_repriced = true
  }

  round.terms = plan.terms
  round.deadline = plan.deadline
  db.rounds.put((id, number), round)
  plan
}

// Closing a round that has just closed does no harm.
export mutation close(_: Staff, edit db: State, edit tx: Tx, id: Text, number: Int) {
  _ = access.class_to_run(db, tx, id)
  round = db.rounds.get((id, number)) else fail calls.not_found("There's no such round.")
  if not round.is_closed { close_round(edit db, id, number, round) }
}

// Runs until the server stops.
pub fn close_at_deadlines() {
  jobs.when_due(database, db => db.rounds.times(it => it.deadline), close_if_due)
}

pub fn close_if_due(edit db: State, edit tx: Tx, key: (Text, Int)) {
  round = db.rounds.get(key) else return
  if not round.is_closed and round.is_overdue(tx.now) { close_round(edit db, key.0, key.1, round) }
}

fn close_round(edit db: State, id: Str, number: Int, round: Round) {
  reaches.record(edit db, id, number, round)
  db.rounds.put((id, number), Round { ..round, is_closed: true, removed_ids: db.removed_ids(id) })
}

// The job that closes a round may be late, so this looks at the deadline too.
pub fn open_round(db: State, id: Str, number: Int, now: Moment) -> Round {
  round = db.rounds.get((id, number)) else fail calls.not_found("There's no such round.")
  if round.is_closed or round.is_overdue(now) {
    fail calls.invalid("Round {number} has closed, so that wasn't saved.")
  }

  round
}

fn check_deadline(deadline: Moment?, now: Moment) {
  if deadline is some(time) and time <= now {
    fail calls.invalid("That time has already passed.", field: "deadline")
  }
}

fn benchmark_for(db: State, id: Str, feed: Feed, prices: [Price]) -> Mix {
  find_benchmark(db, id, feed, prices) else fail calls.invalid(
    "No 100 kg batch could be found that meets the feed's limits. Loosen them first."
  )
}

// Starting from the latest benchmark means that once round 1 has opened, there's always an answer.
fn find_benchmark(db: State, id: Str, feed: Feed, prices: [Price]) -> Mix? {
  if prices.size != feed.ingredients.size { fail calls.invalid("Give each ingredient one price.") }
  cheapest_batch(feed, prices, known: db.rounds.get((id, db.round_count(id)))?.benchmark)
}
