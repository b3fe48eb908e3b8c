// What every change has to do to be fair, in terms of the batches and costs that on_record.stet
// defines. `State.rules` proves these of each mutation and job. Nothing here runs.
import ../share/acceptable { is_acceptable, kg_added }
import ../share/mix { Mix }
import ./on_record {
  best_mix, cents_for, cost, has_right_openings, held_mix, reach_for, recipe, starting_mix,
}
import ./starting_proof
import ./state { State }

// ## The past never changes

pub spec fn keeps_closed_rounds(before: State, after: State) -> Bool {
  every class_id: Text {
    every number: Int {
      if before.rounds.row((class_id, number))?.is_closed == true {
        after.rounds.row((class_id, number)) == before.rounds.row((class_id, number))
          and after.reaches.row((class_id, number)) == before.reaches.row((class_id, number))
          and every id: Text {
            recipe(after, class_id, number, id) == recipe(before, class_id, number, id)
          }
      }
    }
  }
}

// This holds whatever happens to the enrollments, so whoever joins, is removed or is restored.
pub proof fn the_past_never_changes(
  before: State,
  after: State,
  class_id: Text,
  number: Int,
  trainee_id: Text,
) {
  require on_record.is_sound(before) and keeps_closed_rounds(before, after)
  require before.rounds.row((class_id, number))?.is_closed == true
  claim held_mix(after, class_id, number, trainee_id)
    == held_mix(before, class_id, number, trainee_id)
  claim cost(after, class_id, number, trainee_id) == cost(before, class_id, number, trainee_id)
  claim reach_for(after, class_id, number, trainee_id)
    == reach_for(before, class_id, number, trainee_id)
  claim best_mix(after, class_id, number, trainee_id)
    == best_mix(before, class_id, number, trainee_id)

  starting_proof.earlier_rounds_are_closed(before, class_id, number)
  prove starting_proof.agree_up_to(before, after, class_id, number)
  starting_proof.same_own_mixes(before, after, class_id, number)
  starting_proof.same_starting_mix(before, after, class_id, number)
  starting_proof.same_own_mixes(before, after, class_id, number - 1)
  starting_proof.same_starting_mix(before, after, class_id, number - 1)
}

// ## A round gives out the right starting recipe

// Each new round saves one, and it never changes.
pub spec fn saves_openings(before: State, after: State) -> Bool {
  every class_id: Text {
    every number: Int {
      key = (class_id, number)
      (before.rounds.row(key) is none or after.rounds.row(key) is not none)
        and if before.openings.row(key) is none and after.openings.row(key) is some(opening) {
          number >= 1
            and after.rounds.row(key) is not none
            and opening.starting_mix == starting_mix(before, class_id, number - 1)
            and (number == 1
              or before.rounds.row((class_id, number - 1))?.is_closed == true
              or before.rounds.row(key) is not none)
        } else {
          after.openings.row(key) == before.openings.row(key)
            and (before.rounds.row(key) is not none or after.rounds.row(key) is none)
        }
    }
  }
}

pub proof fn openings_stay_right(before: State, after: State) {
  require on_record.is_sound(before) and has_right_openings(before)
  require keeps_closed_rounds(before, after) and saves_openings(before, after)
  claim has_right_openings(after)

  prove every class_id: Text {
    every number: Int {
      if number >= 1 and after.openings.row((class_id, number)) is not none {
        starting_mix(after, class_id, number - 1) == starting_mix(before, class_id, number - 1)
      }
    }
  } by {
    if number > 1 {
      starting_proof.earlier_rounds_are_closed(before, class_id, number - 1)
      starting_proof.same_starting_mix(before, after, class_id, number - 1)
    }
  }
}

// ## No batch moves by more than the allowance

// Once there's a starting recipe, everyone has a batch, and it stays as it is unless they hand in.
pub proof fn an_absentee_keeps_a_batch(
  db: State,
  class_id: Text,
  since: Int,
  number: Int,
  trainee_id: Text,
) {
  require starting_mix(db, class_id, since) is not none and since < number
  claim held_mix(db, class_id, number - 1, trainee_id) is not none
  claim if recipe(db, class_id, number, trainee_id) is none {
    held_mix(db, class_id, number, trainee_id) == held_mix(db, class_id, number - 1, trainee_id)
  }

  starting_proof.stays_chosen(db, class_id, since, number - 1)
}

// What they do hand in is within the allowance of that batch, whether it's their own or was given.
pub spec fn keeps_to_allowances(before: State, after: State) -> Bool {
  every class_id: Text {
    every number in 2..=Int.max_value() {
      every id: Text {
        if recipe(after, class_id, number, id) is some(new)
            and recipe(before, class_id, number, id) != new
            and held_mix(before, class_id, number - 1, id) is some(from) {
          after.rounds.row((class_id, number)) is some(round)
            and from.size == new.mix.size
            and kg_added(from, new.mix) <= round.terms.allowance
        }
      }
    }
  }
}

// ## A best move is one that the trainee could have made

// As a round closes, it's searched for everyone who has joined, and for anyone who joins later.
pub spec fn finds_best_moves(before: State, after: State) -> Bool {
  every class_id: Text {
    every number in 1..=Int.max_value() {
      if before.rounds.row((class_id, number))?.is_closed != true
          and after.rounds.row((class_id, number))?.is_closed == true {
        after.reaches.row((class_id, number)) is some(found)
          and on_record.covers_everyone(before, class_id, number, found)
      }
    }
  }
}

// It's the recipe that was accepted from them, or one that would have been.
pub proof fn a_best_move_was_possible(
  db: State,
  class_id: Text,
  number: Int,
  trainee_id: Text,
  best: Mix,
) {
  require on_record.is_sound(db) and on_record.has_sound_reaches(db)
  require number >= 1 and best_mix(db, class_id, number, trainee_id) == best
  claim db.classes.row(class_id) is some(class)
    and db.rounds.row((class_id, number)) is some(round)
    and round.is_closed
    and (recipe(db, class_id, number, trainee_id)?.mix == best
      or is_acceptable(
        class.feed,
        best,
        held_mix(db, class_id, number - 1, trainee_id),
        round.terms.allowance,
      ))
    and cents_for(best, round.terms.prices) <= cost(db, class_id, number, trainee_id)
    and if held_mix(db, class_id, number - 1, trainee_id) is some(kept) {
      cents_for(best, round.terms.prices) <= cents_for(kept, round.terms.prices)
    }

  starting_proof.held_mixes_fit(db, class_id, number - 1)
  starting_proof.held_mixes_fit(db, class_id, number)
}
