// Reads from the saved rows all that a class's costs are worked out from.
import server/store
import ../share/mix { cost_of }
import ./access { Viewer }
import ./ledger { ClosedRound }
import ./ledger_proof { is_on_record }
import ./on_record
import ./starting_recipe
import ./starting_recipe { StartingRecipe }
import ./state { Enrollment, State }

// Trainees who have been removed are settled with the rest, so that removing one changes nobody's
// costs. `current` has the positions of the others.
pub data History { trainee_ids: List<Text>, current: List<Int>, closed: List<ClosedRound> }

pub fn History.new(db: State, viewer: Viewer) -> History {
  trainee_ids = db.enrollments.keys_in(:under(viewer.class_id)).map(key => key.1)
  numbers = List.filled_by(db.closed_count(viewer.class_id), i => i + 1)
  starting = starting_recipe.find(db, viewer)
  History {
    trainee_ids,
    current: current_positions(db.enrollments, viewer.class_id, trainee_ids),
    closed: numbers.map(number => closed_round(db, viewer, number, trainee_ids, starting)),
  }
}

pub spec fn History.is_of(self, db: State, class_id: Str) -> Bool {
  @trainee_ids == on_record.joined(db, class_id)
    and (every position in @current { 0 <= position < @trainee_ids.size })
    and @current.map(position => @trainee_ids[position]) == on_record.current(db, class_id)
    and @closed.size == db.closed_count(class_id)
    and every i, round in @closed { is_on_record(db, class_id, i + 1, round) }
}

fn current_positions(
  enrollments: store.Table<(Text, Text), Enrollment>,
  class_id: Str,
  trainee_ids: [Text],
) -> List<Int> {
  claim every position in result { 0 <= position < trainee_ids.size }
  claim result.map(position => trainee_ids[position])
    == trainee_ids.filter(id => enrollments.row((class_id, id))?.is_removed == false)

  var positions = List<Int>()
  for position, id in trainee_ids {
    if enrollments.get((class_id, id))?.is_removed == false { positions.push(position) }
  }

  positions
}

fn closed_round(
  db: State,
  viewer: Viewer,
  number: Int,
  trainee_ids: [Text],
  starting: StartingRecipe?,
) -> ClosedRound {
  round = db.rounds.get((viewer.class_id, number)) else panic("it was counted as closed")
  ClosedRound {
    prices: round.terms.prices,
    handed_in: trainee_ids.map(trainee_id => access.recipe(db, viewer, number, trainee_id)?.mix),
    starting_mix: if starting is some(it) and it.number <= number { it.mix } else { none },
    benchmark_cost: cost_of(round.benchmark, round.terms.prices),
  }
}
