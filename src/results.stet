// What the class sees of the rounds that have closed. It's worked out afresh from the recipes and
// the prices, so there are no saved totals to go wrong.
import calls
import server/backend { User }
import ../share/feed { Money }
import ../share/mix { cost_of, swapped_kg, Mix }
import ./access { Viewer }
import ./account
import ./best_move { is_best_move, is_shortfall, BestMove, Shortfall }
import ./history { History }
import ./ledger { rank_among, settle_all, Account, ClosedRound }
import ./ledger_proof { are_on_record, are_ranked, ranks_agree, settles_up_to }
import ./on_record
import ./starting_recipe
import ./state { Recipe, State }

// How a trainee did in one round, and where that left them. `shortfall` is none if the round closed
// before there were best moves.
pub data Score { cost: Money, running_cost: Money, rank: Int, shortfall: Shortfall? }

// `scores` has one for each closed round.
pub data Standing { key id: Text, name: Text, is_me: Bool, scores: List<Score> }

// `benchmark` has the running cost of making each closed round's benchmark batch.
pub data Standings { trainees: List<Standing>, benchmark: List<Money> }

export query standings(user: User, db: State, id: Text) -> Standings {
  claim if succeeds { result.are_right(db, id) }

  standings_for(db, access.viewer(db, user, id))
}

// Everyone who is in the class is listed once, with the right figures, and the best is first. This
// doesn't ask `Standing.rank`, so that a slip in that is noticed.
spec fn Standings.are_right(self, db: State, class_id: Str) -> Bool {
  is_permutation(@trainees.map(it => it.id), on_record.current(db, class_id))
    and (every it in @trainees { are_scores_of(db, class_id, it.id, it.scores) })
    and every i in 1..@trainees.size {
      (above, below) = (@trainees[i - 1].scores.last(), @trainees[i].scores.last())
      (above?.rank else 0) <= (below?.rank else 0)
    }
}

fn standings_for(db: State, viewer: Viewer) -> Standings {
  spec id = viewer.class_id

  claim result.are_right(db, id)

  history = History(db, viewer)
  books = Books(history)
  prove every i in 0..books.rounds.size { are_on_record(db, id, i + 1, books.rounds[i]) } by {
    settles_up_to(db, id, history.closed, books.rounds, i)
  }

  prove every i, accounts in books.rounds { are_ranked(db, id, i + 1, accounts) } by {
    ranks_agree(db, id, i + 1, accounts)
  }

  trainees = List.filled_by(books.trainee_ids.size, position => {
    trainee_id = books.trainee_ids[position]
    scores = List.filled_by(books.rounds.size, i => books.score(i + 1, position))
    prove every i, score in scores { is_score_of(db, id, i + 1, trainee_id, score) }
    Standing {
      id: trainee_id,
      name: account.name_of(db, trainee_id),
      is_me: trainee_id == viewer.user_id,
      scores,
    }
  })

  prove every it in trainees { are_scores_of(db, id, it.id, it.scores) }
  prove trainees.map(it => it.id) == books.trainee_ids
  spec unranked = trainees
  ranked = trainees.sorted_by(it => (it.rank(), it.name[..]))
  proof permutation_map(ranked, unranked, it => it.id)
  Standings { trainees: ranked, benchmark: books.benchmark }
}

fn Standing.rank(self) -> Int { @scores.last()?.rank else 0 }

spec fn are_scores_of(db: State, class_id: Str, trainee_id: Str, scores: [Score]) -> Bool {
  scores.size == db.closed_count(class_id)
    and every i, score in scores { is_score_of(db, class_id, i + 1, trainee_id, score) }
}

pub spec fn is_score_of(
  db: State,
  class_id: Str,
  number: Int,
  trainee_id: Str,
  score: Score,
) -> Bool {
  score.cost.units == on_record.cost(db, class_id, number, trainee_id)
    and score.running_cost.units == on_record.running_cost(db, class_id, number, trainee_id)
    and score.rank == on_record.rank(db, class_id, number, trainee_id)
    and is_shortfall(db, class_id, number, trainee_id, score.shortfall)
}

// What a trainee did in a round. `given` is for the round in which they got the starting recipe.
pub type Move = no_recipe | given | first_recipe | kept | swapped(kg: Int)

// `best` is none if the round closed before there were best moves.
pub data Batch {
  name: Text,
  is_me: Bool,
  move: Move,
  mix: Mix?,
  note: Text,
  cost: Money,
  best: BestMove?,
}

// Everyone's batch in a closed round, with the cheapest first.
export query debrief(user: User, db: State, id: Text, number: Int) -> List<Batch> {
  claim if succeeds {
    every batch in result {
      any trainee_id in on_record.current(db, id) {
        batch.name == account.name_of(db, trainee_id)
          and is_best_move(db, id, number, trainee_id, batch.best)
      }
    }
  }

  viewer = access.viewer(db, user, id)
  round = db.rounds.get((id, number)) else fail calls.not_found("There's no such round.")
  if not round.is_closed {
    fail calls.forbidden("Round {number}'s recipes are private until it closes.")
  }

  history = History(db, viewer)
  books = Books(history)
  prove every i in 0..books.rounds.size { are_on_record(db, id, i + 1, books.rounds[i]) } by {
    settles_up_to(db, id, history.closed, books.rounds, i)
  }

  names = books.trainee_ids.map(trainee_id => account.name_of(db, trainee_id))
  batches = books.batches(number, user.id, names, recipes_of(db, viewer, number, books.trainee_ids))
  prove every i, batch in batches {
    batch.name == account.name_of(db, books.trainee_ids[i])
      and is_best_move(db, id, number, books.trainee_ids[i], batch.best)
  }

  batches.sorted_by(batch => (batch.cost, batch.mix is none, batch.name[..]))
}

pub fn recipes_of(db: State, viewer: Viewer, number: Int, trainee_ids: [Text]) -> List<Recipe?> {
  trainee_ids.map(trainee_id => access.recipe(db, viewer, number, trainee_id))
}

// `names` and `handed_in` have an item for each trainee.
fn Books.batches(
  self,
  number: Int,
  user_id: Str,
  names: [Text],
  handed_in: [Recipe?],
) -> List<Batch> {
  List.filled_by(@trainee_ids.size, position => {
    (settled, recipe) = (@rounds[number - 1][position], handed_in[position])
    Batch {
      name: names[position],
      is_me: @trainee_ids[position] == user_id,
      move: move_between(@began_with(number, position), recipe?.mix, settled.mix),
      mix: settled.mix,
      note: recipe?.note else "",
      cost: settled.cost,
      best: @best_move(number, position),
    }
  })
}

pub data NumberedMove { number: Int, best: BestMove }

// Returns the user's own best move in the last round to close. Every trainee's first screen follows
// this, so it doesn't settle the whole class.
export query last_best_move(user: User, db: State, id: Text) -> NumberedMove? {
  claim if succeeds and result is some(last) {
    last.number == db.closed_count(id) and is_best_move(db, id, last.number, user.id, last.best)
  }

  viewer = access.viewer(db, user, id)
  number = db.closed_count(id)
  if viewer.runs_class or number == 0 { return none }
  (round, found) = (try db.rounds.get((id, number)), try db.reaches.get((id, number)))
  prices = round.terms.prices
  (from, made) = (began_with(db, viewer, number), began_with(db, viewer, number + 1))
  NumberedMove {
    number,
    best: BestMove(found, prices, cost_of(round.benchmark, prices), from, made),
  }
}

fn began_with(db: State, viewer: Viewer, number: Int) -> Mix? {
  claim if number >= 1 {
    result == on_record.held_mix(db, viewer.class_id, number - 1, viewer.user_id)
  }

  access.last_mix(db, viewer, number, viewer.user_id)
    else starting_recipe.find(db, viewer, number)?.mix
}

fn move_between(last: Mix?, handed_in: Mix?, held: Mix?) -> Move {
  match (last, handed_in) {
    (none, none) => if held is none { :no_recipe } else { :given }
    (none, some(_)) => :first_recipe
    (some(_), none) => :kept
    (some(from), some(to)) => :swapped(swapped_kg(from, to))
  }
}

// Every closed round of a class, settled.
pub data Books {
  trainee_ids: List<Text>,
  closed: List<ClosedRound>,
  rounds: List<List<Account>>,
  benchmark: List<Money>,
}

pub fn Books.new(history: History) -> Books {
  var benchmark = List<Money>()
  for round in history.closed {
    benchmark.push((benchmark.last() else 0) + round.benchmark_cost)
  }

  Books {
    trainee_ids: history.trainee_ids,
    closed: history.closed,
    rounds: settle_all(history.closed, history.trainee_ids.size),
    benchmark,
  }
}

fn Books.began_with(self, number: Int, position: Int) -> Mix? {
  if number > 1 { @rounds[number - 2][position].mix } else { none }
}

fn Books.best_move(self, number: Int, position: Int) -> BestMove? {
  round = @closed[number - 1]
  found = try round.reaches
  (from, made) = (@began_with(number, position), @rounds[number - 1][position].mix)
  BestMove(found, round.prices, round.benchmark_cost, from, made)
}

pub fn Books.score(self, number: Int, position: Int) -> Score {
  score_in(@rounds[number - 1], position, @best_move(number, position)?.shortfall)
}

fn score_in(accounts: [Account], position: Int, shortfall: Shortfall?) -> Score {
  claim result.cost == accounts[position].cost
    and result.running_cost == accounts[position].running_cost
  claim result.rank == 1 + accounts.count(other => other.running_cost < result.running_cost)

  Account { cost, running_cost, .. } = accounts[position]
  rank = rank_among(accounts.map(other => other.running_cost), running_cost)
  Score { cost, running_cost, rank, shortfall }
}
