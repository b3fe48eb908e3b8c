// Reads from the saved rows all that a class's costs are worked out from.
import ../share/mix { cost_of }
import ./access { Viewer }
import ./ledger { ClosedRound }
import ./ledger_proof { is_on_record }
import ./on_record
import ./starting_recipe
import ./starting_recipe { StartingRecipe }
import ./state { State }

// `trainee_ids` leaves out those who are removed.
pub data History { trainee_ids: List<Text>, closed: List<ClosedRound> }

pub fn History.new(db: State, viewer: Viewer) -> History {
  joined = db.enrollments.keys_in(:under(viewer.class_id)).map(key => key.1)
  trainee_ids = joined.filter(id => db.is_trainee(viewer.class_id, id))
  numbers = List.filled_by(db.closed_count(viewer.class_id), i => i + 1)
  starting = starting_recipe.find(db, viewer)
  History {
    trainee_ids,
    closed: numbers.map(number => closed_round(db, viewer, number, trainee_ids, starting)),
  }
}

pub spec fn History.is_of(self, db: State, class_id: Str) -> Bool {
  @trainee_ids == on_record.current(db, class_id)
    and @closed.size == db.closed_count(class_id)
    and every i, round in @closed { is_on_record(db, class_id, i + 1, round) }
}

fn closed_round(
  db: State,
  viewer: Viewer,
  number: Int,
  trainee_ids: [Text],
  starting: StartingRecipe?,
) -> ClosedRound {
  round = db.rounds.get((viewer.class_id, number)) else panic("it was counted as closed")
  ClosedRound {
    prices: round.terms.prices,
    handed_in: trainee_ids.map(trainee_id => access.recipe(db, viewer, number, trainee_id)?.mix),
    starting_mix: if starting is some(it) and it.number <= number { it.mix } else { none },
    benchmark_cost: cost_of(round.benchmark, round.terms.prices),
  }
}
