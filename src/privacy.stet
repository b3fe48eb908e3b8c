// Proves that no reply depends on a secret that its caller may not know, by changing the secret and
// asking again. Nothing calls this code.
import calls { CallError }
import error
import server/backend { User }
import server/members { Members }
import ../share/feed { Kilograms, Price }
import ../share/mix { Mix }
import ./access { Viewer }
import ./class_record
import ./classes
import ./forecast { Forecast }
import ./history { History }
import ./on_record
import ./reaches
import ./recipes
import ./results
import ./roster
import ./rounds
import ./starting_proof
import ./starting_recipe
import ./state { Round, State }

// Every query about classes, with its arguments. Add a case for each new one.
pub type Query =
  | mine
  | overview(id: Text)
  | bench(id: Text)
  | standings(id: Text)
  | debrief(id: Text, number: Int)
  | last_best_move(id: Text)
  | roster(id: Text, accounts: Frozen<Members>)
  | download(id: Text, accounts: Frozen<Members>)
  | rounds(id: Text)
  | preview(id: Text, prices: List<Price>)
  | forecast(id: Text, prices: List<Price>, allowance: Kilograms)

pub type Reply =
  | mine(List<classes.Overview>)
  | overview(classes.Overview)
  | bench(recipes.Bench?)
  | standings(results.Standings)
  | debrief(List<results.Batch>)
  | last_best_move(results.NumberedMove?)
  | roster(roster.Roster)
  | download(Text)
  | rounds(List<rounds.ShownRound>)
  | preview(Mix?)
  | forecast(Forecast?)
  | refused(CallError)
  | failed(error.Error)

fn reply_to(user: User, db: State, query: Query) -> Reply {
  answer(user, db, query) catch failure {
    match failure {
      CallError(refusal) => :refused(refusal)
      error.Error(fault) => :failed(fault)
    }
  }
}

fn answer(user: User, db: State, query: Query) -> Reply {
  match query {
    :mine => :mine(classes.mine(user, db))
    :overview(id) => :overview(classes.overview(user, db, id))
    :bench(id) => :bench(recipes.bench(user, db, id))
    :standings(id) => :standings(results.standings(user, db, id))
    :debrief(id, number) => :debrief(results.debrief(user, db, id, number))
    :last_best_move(id) => :last_best_move(results.last_best_move(user, db, id))
    :roster(id, accounts) => :roster(roster.roster_for(user, db, accounts, id))
    :download(id, accounts) => :download(class_record.file_for(user, db, accounts, id))
    :rounds(id) => :rounds(rounds.list(user, db, id))
    :preview(id, prices) => :preview(rounds.preview(user, db, id, prices))
    :forecast(id, prices, kg) => :forecast(rounds.forecast(user, db, id, prices, kg))
  }
}

// ## The secrets

// Each holds its row's key.
pub type Secret = recipe((Text, Int, Text)) | benchmark((Text, Int))

// While a round is open, a recipe is only for its author, and the benchmark for whoever runs the
// class.
pub spec fn Secret.is_kept_from(self, db: State, user_id: Str, rank: Int) -> Bool {
  match self {
    :recipe((class_id, number, author_id)) => is_open(db, class_id, number) and user_id != author_id
    :benchmark((class_id, number)) =>
      is_open(db, class_id, number) and not on_record.runs_class(db, class_id, user_id, rank)
  }
}

pub spec fn Secret.is_in_open_round(self, db: State) -> Bool {
  match self {
    :recipe((class_id, number, _)) | :benchmark((class_id, number)) => is_open(db, class_id, number)
  }
}

pub spec fn Secret.is_all_that_differs(self, a: State, b: State) -> Bool {
  match self {
    :recipe(key) => differ_in_recipe(a, b, key)
    :benchmark(key) => differ_in_benchmark(a, b, key)
  }
}

// Whether two states are the same, but for what's in one trainee's recipe.
spec fn differ_in_recipe(a: State, b: State, key: (Text, Int, Text)) -> Bool {
  have_same_other_tables(a, b)
    and identical(a.rounds, b.rounds)
    and b.recipes.differs_only_at(a.recipes, key)
    and a.recipes.row(key)?.owner == key.2
    and b.recipes.row(key)?.owner == key.2
}

// Whether two states are the same, but for one round's benchmark.
spec fn differ_in_benchmark(a: State, b: State, key: (Text, Int)) -> Bool {
  have_same_other_tables(a, b)
    and identical(a.recipes, b.recipes)
    and b.rounds.differs_only_at(a.rounds, key)
    and a.rounds.row(key) is some(one)
    and b.rounds.row(key) is some(other)
    and identical(other, Round { ..one, benchmark: other.benchmark })
}

spec fn have_same_other_tables(a: State, b: State) -> Bool {
  identical(a.names, b.names)
    and identical(a.classes, b.classes)
    and identical(a.enrollments, b.enrollments)
    and identical(a.openings, b.openings)
    and identical(a.reaches, b.reaches)
}

spec fn is_open(db: State, class_id: Str, number: Int) -> Bool {
  db.rounds.row((class_id, number))?.is_closed == false
}

spec fn reply_alike(a: State, b: State, user: User, query: Query) -> Bool {
  if reply_to(user, a, query) returns one {
    if reply_to(user, b, query) returns other { identical(one, other) }
  }
}

// ## What's proved of queries

// The user gets the same reply or refusal whatever the secret is.
pub proof fn no_query_tells(secret: Secret, a: State, b: State, user: User, query: Query) {
  require secret.is_all_that_differs(a, b) and secret.is_kept_from(a, user.id, user.role)
  claim reply_alike(a, b, user, query)

  match query {
    :mine => prove reply_alike(a, b, user, :mine)
    :overview(id) => prove reply_alike(a, b, user, :overview(id))
    :bench(id) => prove reply_alike(a, b, user, :bench(id)) by {
      if secret is :recipe(key) { same_last_round(a, b, key, id, a.round_count(id), user.id) }
    }
    :standings(id) => prove reply_alike(a, b, user, :standings(id)) by {
      same_history(secret, a, b, user, id)
    }
    :debrief(id, number) => prove reply_alike(a, b, user, :debrief(id, number)) by {
      same_history(secret, a, b, user, id)
      if access.viewer(a, user, id) returns viewer {
        if History(a, viewer) returns history {
          same_recipes(secret, a, b, viewer, number, history.trainee_ids)
        }
      }
    }
    :last_best_move(id) => prove reply_alike(a, b, user, :last_best_move(id)) by {
      same_closed_count(secret, a, b, id)
      if a.closed_count(id) returns last {
        same_batches(secret, a, b, id, last)
        same_batches(secret, a, b, id, last - 1)
      }
    }
    :roster(id, accounts) => prove reply_alike(a, b, user, :roster(id, accounts))
    :download(id, accounts) => prove reply_alike(a, b, user, :download(id, accounts)) by {
      same_history(secret, a, b, user, id)
    }
    :rounds(id) => prove reply_alike(a, b, user, :rounds(id))
    :preview(id, prices) => prove reply_alike(a, b, user, :preview(id, prices))
    :forecast(id, prices, kg) => prove reply_alike(a, b, user, :forecast(id, prices, kg)) by {
      same_closed_count(secret, a, b, id)
      if access.viewer(a, user, id) returns viewer {
        if a.closed_count(id) returns last {
          if a.current_ids(id) returns ids { same_starts(secret, a, b, viewer, last + 1, ids) }
        }
      }
    }
  }
}

// The exports that read the store themselves claim this of whatever they send.
pub spec fn is_reply_to(user: User, db: State, query: Query, sent: Reply) -> Bool {
  if reply_to(user, db, query) returns reply { identical(reply, sent) }
}

// The roster and the download are the only replies about a class that are made from the accounts,
// which have the addresses.
pub proof fn no_trainee_gets_the_roster(
  db: State,
  user: User,
  accounts: Frozen<Members>,
  id: Text,
) {
  require db.enrollments.row((id, user.id)) is not none
  claim if reply_to(user, db, :roster(id, accounts)) returns reply { reply is :refused(_) }
}

// Whoever has joined a class gets the same file whatever is in the other accounts.
pub proof fn no_trainee_downloads_an_address(
  db: State,
  user: User,
  a: Frozen<Members>,
  b: Frozen<Members>,
  id: Text,
) {
  require db.enrollments.row((id, user.id)) is not none
  require a.get(user.id)?.name == b.get(user.id)?.name
  claim if reply_to(user, db, :download(id, a)) returns one {
    is_reply_to(user, db, :download(id, b), one)
  }
}

// Whoever has joined a class is refused its forecast, whatever their role.
pub proof fn no_trainee_gets_a_forecast(
  db: State,
  user: User,
  id: Text,
  prices: List<Price>,
  allowance: Kilograms,
) {
  require db.enrollments.row((id, user.id)) is not none
  claim if reply_to(user, db, :forecast(id, prices, allowance)) returns reply {
    reply is :refused(_)
  }
}

// ## Lemmas

spec fn have_same_history(a: State, b: State, viewer: Viewer) -> Bool {
  if History(a, viewer) returns one {
    if History(b, viewer) returns other { identical(one, other) }
  }
}

proof fn same_history(secret: Secret, a: State, b: State, user: User, class_id: Text) {
  require secret.is_all_that_differs(a, b) and secret.is_kept_from(a, user.id, user.role)
  claim if access.viewer(a, user, class_id) returns viewer { have_same_history(a, b, viewer) }

  prove every n: Int {
    a.rounds.row((class_id, n))?.is_closed == b.rounds.row((class_id, n))?.is_closed
  }

  if access.viewer(a, user, class_id) returns viewer {
    if History(a, viewer) returns one {
      if History(b, viewer) returns other {
        prove a.rounds.row((class_id, one.closed.size + 1))?.is_closed != true
        prove b.rounds.row((class_id, other.closed.size + 1))?.is_closed != true
        prove one.closed.size == other.closed.size
        prove starting_proof.agree_up_to(a, b, class_id, one.closed.size)
        prove every i in 0..one.closed.size {
          on_record.starting_mix(a, class_id, i + 1) == on_record.starting_mix(b, class_id, i + 1)
        } by {
          starting_proof.same_starting_mix(a, b, class_id, i + 1)
        }

        prove one.trainee_ids == other.trainee_ids
        prove every i, round in one.closed { round.handed_in == other.closed[i].handed_in }
        prove every i, round in one.closed { identical(round, other.closed[i]) }
      }
    }
  }
}

proof fn same_recipes(
  secret: Secret,
  a: State,
  b: State,
  viewer: Viewer,
  number: Int,
  ids: List<Text>,
) {
  require secret.is_all_that_differs(a, b) and secret.is_in_open_round(a)
  claim if a.rounds.row((viewer.class_id, number))?.is_closed == true {
    if results.recipes_of(a, viewer, number, ids) returns one {
      if results.recipes_of(b, viewer, number, ids) returns other { identical(one, other) }
    }
  }
}

// A secret is in an open round, so it has no bearing on anyone's batch in the rounds before that.
proof fn same_batches(secret: Secret, a: State, b: State, class_id: Text, last: Int) {
  require secret.is_all_that_differs(a, b) and secret.is_in_open_round(a)
  require every n in 1..last + 1 { a.rounds.row((class_id, n))?.is_closed == true }
  claim every id: Text {
    on_record.held_mix(a, class_id, last, id) == on_record.held_mix(b, class_id, last, id)
  }

  starting_proof.same_own_mixes(a, b, class_id, last)
  starting_proof.same_starting_mix(a, b, class_id, last)
}

proof fn same_closed_count(secret: Secret, a: State, b: State, class_id: Text) {
  require secret.is_all_that_differs(a, b)
  claim if a.closed_count(class_id) returns one {
    if b.closed_count(class_id) returns other { one == other }
  }

  prove every n: Int {
    a.rounds.row((class_id, n))?.is_closed == b.rounds.row((class_id, n))?.is_closed
  }
}

proof fn same_starts(
  secret: Secret,
  a: State,
  b: State,
  viewer: Viewer,
  number: Int,
  ids: List<Text>,
) {
  require secret.is_all_that_differs(a, b) and secret.is_in_open_round(a)
  claim if reaches.starts_of(a, viewer, number, ids) returns one {
    if reaches.starts_of(b, viewer, number, ids) returns other { identical(one, other) }
  }

  if reaches.starts_of(a, viewer, number, ids) returns one {
    prove one.size == ids.size and number >= 1
    same_batches(secret, a, b, viewer.class_id, number - 1)
  }
}

pub proof fn same_reaches(
  secret: Secret,
  a: State,
  b: State,
  viewer: Viewer,
  number: Int,
  round: Round,
) {
  require secret.is_all_that_differs(a, b) and secret.is_in_open_round(a)
  claim if reaches.find(a, viewer, number, round) returns one {
    if reaches.find(b, viewer, number, round) returns other { identical(one, other) }
  }

  same_starting_recipe(secret, a, b, viewer, number)
  if a.joined_ids(viewer.class_id) returns ids { same_starts(secret, a, b, viewer, number, ids) }
}

pub spec fn have_same_starting_recipe(a: State, b: State, viewer: Viewer, next: Int) -> Bool {
  if starting_recipe.find(a, viewer, next) returns one {
    if starting_recipe.find(b, viewer, next) returns other { identical(one, other) }
  }
}

// A secret is in an open round, and the starting recipe comes from those that have closed.
pub proof fn same_starting_recipe(secret: Secret, a: State, b: State, viewer: Viewer, next: Int) {
  spec class_id = viewer.class_id

  require secret.is_all_that_differs(a, b) and secret.is_in_open_round(a)

  claim have_same_starting_recipe(a, b, viewer, next)

  prove every n: Int {
    a.rounds.row((class_id, n))?.is_closed == b.rounds.row((class_id, n))?.is_closed
  }

  if starting_recipe.find(a, viewer, next) returns one {
    if starting_recipe.find(b, viewer, next) returns other {
      if one is some(found) {
        starting_proof.same_starting_mix(a, b, class_id, found.number)
      }

      if other is some(found) {
        starting_proof.same_starting_mix(a, b, class_id, found.number)
      }
    }
  }
}

pub proof fn same_last_round(
  a: State,
  b: State,
  key: (Text, Int, Text),
  class_id: Text,
  number: Int,
  user_id: Text,
) {
  require differ_in_recipe(a, b, key) and user_id != key.2
  claim a.last_handed_in(class_id, number, user_id) == b.last_handed_in(class_id, number, user_id)

  prove every n: Int {
    a.recipes.has((class_id, n, user_id)) == b.recipes.has((class_id, n, user_id))
  }

  if a.last_handed_in(class_id, number, user_id) is some(found) {
    prove b.recipes.has((class_id, found, user_id))
  }

  if b.last_handed_in(class_id, number, user_id) is some(found) {
    prove a.recipes.has((class_id, found, user_id))
  }
}
