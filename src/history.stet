// Reads from the saved rows all that a class's costs are worked out from.
import ../share/mix { cost_of, Mix }
import ./access { Viewer }
import ./ledger { ClosedRound }
import ./ledger_proof { is_on_record }
import ./on_record
import ./starting_recipe
import ./state { State }

// `trainee_ids` leaves out those who are removed.
pub data History { trainee_ids: List<Text>, closed: List<ClosedRound> }

pub fn History.new(db: State, viewer: Viewer) -> History {
  claim result.is_of(db, viewer.class_id)
  claim every i in 0..result.closed.size {
    db.rounds.row((viewer.class_id, i + 1))?.is_closed == true
  }

  claim db.rounds.row((viewer.class_id, result.closed.size + 1))?.is_closed != true

  trainee_ids = db.current_ids(viewer.class_id)
  numbers = List.filled_by(db.closed_count(viewer.class_id), i => i + 1)
  starting = starting_recipe.find(db, viewer, numbers.size + 1)
  History {
    trainee_ids,
    closed: numbers.map(number => {
      starting_mix = if starting is some(it) and it.number <= number { some(it.mix) } else { none }
      closed_round(db, viewer, number, trainee_ids, starting_mix)
    }),
  }
}

pub spec fn History.is_of(self, db: State, class_id: Str) -> Bool {
  @trainee_ids == on_record.current(db, class_id)
    and @closed.size == db.closed_count(class_id)
    and every i, round in @closed { is_on_record(db, class_id, i + 1, round) }
}

fn closed_round(
  db: State,
  viewer: Viewer,
  number: Int,
  trainee_ids: [Text],
  starting_mix: Mix?,
) -> ClosedRound {
  proved require trainee_ids == on_record.current(db, viewer.class_id)
  proved require db.rounds.row((viewer.class_id, number))?.is_closed == true
  proved require on_record.starting_mix(db, viewer.class_id, number) == starting_mix
  claim is_on_record(db, viewer.class_id, number, result)

  round = db.rounds.get((viewer.class_id, number)) else panic("it was counted as closed")
  ClosedRound {
    prices: round.terms.prices,
    handed_in: trainee_ids.map(trainee_id => access.recipe(db, viewer, number, trainee_id)?.mix),
    starting_mix,
    benchmark_cost: cost_of(round.benchmark, round.terms.prices),
    reaches: db.reaches.get((viewer.class_id, number)),
  }
}
