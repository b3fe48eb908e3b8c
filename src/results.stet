// What the class sees of the rounds that have closed. It's worked out afresh from the recipes and
// the prices, so there are no saved totals to go wrong.
import calls
import server/backend { User }
import server/store
import ../share/feed { Money }
import ../share/mix { cost_of, swapped_kg, Mix }
import ./access { Viewer }
import ./account
import ./ledger { rank_among, settle_all, Account, ClosedRound }
import ./ledger_proof { are_on_record, are_ranked, is_on_record, ranks_agree, settles_up_to }
import ./on_record
import ./state { Enrollment, State }

// How a trainee did in one round, and where that left them.
pub data Score { cost: Money, running_cost: Money, rank: Int }

// `scores` has one for each closed round.
pub data Standing { key id: Text, name: Text, is_me: Bool, scores: List<Score> }

// `benchmark` has the running cost of making each closed round's benchmark batch.
pub data Standings { trainees: List<Standing>, benchmark: List<Money> }

export query standings(user: User, db: State, id: Text) -> Standings {
  // Everyone who is in the class is listed once, with the right figures, and the best is first.
  claim if succeeds {
    is_permutation(result.trainees.map(it => it.id), on_record.current(db, id))
  }

  claim if succeeds {
    every it in result.trainees { are_scores_of(db, id, it.id, it.scores) }
  }

  claim if succeeds {
    every i in 1..result.trainees.size {
      result.trainees[i - 1].rank() <= result.trainees[i].rank()
    }
  }

  books = Books(db, access.viewer(db, user, id))
  prove every i, accounts in books.rounds {
    are_ranked(db, id, i + 1, accounts, books.current)
  } by {
    ranks_agree(db, id, i + 1, accounts, books.current)
  }

  trainees = books.current.map(position => {
    trainee_id = books.trainee_ids[position]
    Standing {
      id: trainee_id,
      name: account.name_of(db, trainee_id),
      is_me: trainee_id == user.id,
      scores: books.rounds.map(accounts => books.score_in(accounts, position)),
    }
  })

  prove every it in trainees { are_scores_of(db, id, it.id, it.scores) }
  prove trainees.map(it => it.id) == books.current.map(position => books.trainee_ids[position])
  spec unranked = trainees
  ranked = trainees.sorted_by(it => (it.rank(), it.name[..]))
  proof permutation_map(ranked, unranked, it => it.id)
  Standings { trainees: ranked, benchmark: books.benchmark }
}

fn Standing.rank(self) -> Int { @scores.last()?.rank else 0 }

spec fn are_scores_of(db: State, class_id: Str, trainee_id: Str, scores: [Score]) -> Bool {
  scores.size == db.closed_count(class_id) and every i, score in scores {
    score.cost.units == on_record.cost(db, class_id, i + 1, trainee_id)
      and score.running_cost.units == on_record.running_cost(db, class_id, i + 1, trainee_id)
      and score.rank == on_record.rank(db, class_id, i + 1, trainee_id)
  }
}

// What a trainee did in a round.
pub type Move = no_recipe | first_recipe | kept | swapped(kg: Int)

pub data Batch { name: Text, is_me: Bool, move: Move, mix: Mix?, note: Text, cost: Money }

// Everyone's batch in a closed round, with the cheapest first.
export query debrief(user: User, db: State, id: Text, number: Int) -> List<Batch> {
  viewer = access.viewer(db, user, id)
  round = db.rounds.get((id, number)) else fail calls.not_found("There's no such round.")
  if not round.is_closed {
    fail calls.forbidden("Round {number}'s recipes are private until it closes.")
  }

  books = Books(db, viewer)
  batches = books.current.map(position => {
    (trainee_id, settled) = (books.trainee_ids[position], books.rounds[number - 1][position])
    handed_in = access.recipe(db, viewer, number, trainee_id)
    last = if number > 1 { books.rounds[number - 2][position].mix } else { none }
    Batch {
      name: account.name_of(db, trainee_id),
      is_me: trainee_id == user.id,
      move: move_between(last, handed_in?.mix),
      mix: settled.mix,
      note: handed_in?.note else "",
      cost: settled.cost,
    }
  })

  batches.sorted_by(batch => (batch.cost, batch.mix is none, batch.name[..]))
}

fn move_between(last: Mix?, handed_in: Mix?) -> Move {
  match (last, handed_in) {
    (none, none) => :no_recipe
    (none, some(_)) => :first_recipe
    (some(_), none) => :kept
    (some(from), some(to)) => :swapped(swapped_kg(from, to))
  }
}

// Every closed round of a class, settled. Trainees who have been removed are settled with the rest,
// so that removing one changes nobody's costs, and `current` has the positions of the others.
data Books {
  trainee_ids: List<Text>,
  current: List<Int>,
  rounds: List<List<Account>>,
  benchmark: List<Money>,
}

fn Books.new(db: State, viewer: Viewer) -> Books {
  spec class_id = viewer.class_id
  claim result.trainee_ids == on_record.joined(db, class_id)
  claim every position in result.current { 0 <= position < result.trainee_ids.size }
  claim result.current.map(position => result.trainee_ids[position])
    == on_record.current(db, class_id)
  claim result.rounds.size == db.closed_count(class_id)
  claim every i, accounts in result.rounds { are_on_record(db, class_id, i + 1, accounts) }

  trainee_ids = db.enrollments.keys_in(:under(viewer.class_id)).map(key => key.1)
  numbers = List.filled_by(db.closed_count(viewer.class_id), i => i + 1)
  closed = numbers.map(number => closed_round(db, viewer, number, trainee_ids))
  rounds = settle_all(closed, trainee_ids.size)
  prove every i, round in closed { is_on_record(db, class_id, i + 1, round) }
  prove every i in 0..rounds.size { are_on_record(db, class_id, i + 1, rounds[i]) } by {
    settles_up_to(db, class_id, closed, rounds, i)
  }

  Books {
    trainee_ids,
    current: current_positions(db.enrollments, viewer.class_id, trainee_ids),
    rounds,
    benchmark: running_benchmark(closed),
  }
}

fn current_positions(
  enrollments: store.Table<(Text, Text), Enrollment>,
  class_id: Str,
  trainee_ids: [Text],
) -> List<Int> {
  claim every position in result { 0 <= position < trainee_ids.size }
  claim result.map(position => trainee_ids[position])
    == trainee_ids.filter(id => enrollments.row((class_id, id))?.is_removed == false)

  var positions = List<Int>()
  for position, id in trainee_ids {
    if enrollments.get((class_id, id))?.is_removed == false { positions.push(position) }
  }

  positions
}

fn closed_round(db: State, viewer: Viewer, number: Int, trainee_ids: [Text]) -> ClosedRound {
  round = db.rounds.get((viewer.class_id, number)) else panic("it was counted as closed")
  ClosedRound {
    prices: round.terms.prices,
    handed_in: trainee_ids.map(trainee_id => access.recipe(db, viewer, number, trainee_id)?.mix),
    benchmark_cost: cost_of(round.benchmark, round.terms.prices),
  }
}

fn running_benchmark(rounds: [ClosedRound]) -> List<Money> {
  var running = List<Money>()
  for round in rounds { running.push((running.last() else 0) + round.benchmark_cost) }
  running
}

fn Books.score_in(self, accounts: [Account], position: Int) -> Score {
  claim result.cost == accounts[position].cost
    and result.running_cost == accounts[position].running_cost
  claim result.rank
    == 1 + @current.count(other => accounts[other].running_cost < result.running_cost)

  Account { cost, running_cost, .. } = accounts[position]
  rank = rank_among(@current.map(other => accounts[other].running_cost), running_cost)
  Score { cost, running_cost, rank }
}
