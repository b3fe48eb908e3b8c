// What every change has to do to be fair, in terms of the batches and costs that on_record.stet
// defines. `State.rules` proves these of each mutation and job. Nothing here runs.
import ../share/acceptable { kg_added }
import ./on_record { cost, held_mix, recipe, starting_mix }
import ./starting_proof
import ./state { State }

// ## The past never changes

pub spec fn keeps_closed_rounds(before: State, after: State) -> Bool {
  every class_id: Text {
    every number: Int {
      if before.rounds.row((class_id, number))?.is_closed == true {
        after.rounds.row((class_id, number)) == before.rounds.row((class_id, number))
          and every id: Text {
            recipe(after, class_id, number, id) == recipe(before, class_id, number, id)
          }
      }
    }
  }
}

// This holds whatever happens to the enrollments, so whoever joins, is removed or is restored.
pub proof fn the_past_never_changes(
  before: State,
  after: State,
  class_id: Text,
  number: Int,
  trainee_id: Text,
) {
  require on_record.is_sound(before) and keeps_closed_rounds(before, after)
  require before.rounds.row((class_id, number))?.is_closed == true
  claim held_mix(after, class_id, number, trainee_id)
    == held_mix(before, class_id, number, trainee_id)
  claim cost(after, class_id, number, trainee_id) == cost(before, class_id, number, trainee_id)

  starting_proof.earlier_rounds_are_closed(before, class_id, number)
  prove starting_proof.agree_up_to(before, after, class_id, number)
  starting_proof.same_own_mixes(before, after, class_id, number)
  starting_proof.same_starting_mix(before, after, class_id, number)
}

// ## No batch moves by more than the allowance

// Once there's a starting recipe, everyone has a batch, and it stays as it is unless they hand in.
pub proof fn an_absentee_keeps_a_batch(
  db: State,
  class_id: Text,
  since: Int,
  number: Int,
  trainee_id: Text,
) {
  require starting_mix(db, class_id, since) is not none and since < number
  claim held_mix(db, class_id, number - 1, trainee_id) is not none
  claim if recipe(db, class_id, number, trainee_id) is none {
    held_mix(db, class_id, number, trainee_id) == held_mix(db, class_id, number - 1, trainee_id)
  }

  starting_proof.stays_chosen(db, class_id, since, number - 1)
}

// What they do hand in is within the allowance of that batch, whether it's their own or was given.
pub spec fn keeps_to_allowances(before: State, after: State) -> Bool {
  every class_id: Text {
    every number in 2..=Int.max_value() {
      every id: Text {
        if recipe(after, class_id, number, id) is some(new)
            and recipe(before, class_id, number, id) != new
            and held_mix(before, class_id, number - 1, id) is some(from) {
          after.rounds.row((class_id, number)) is some(round)
            and from.size == new.mix.size
            and kg_added(from, new.mix) <= round.terms.allowance
        }
      }
    }
  }
}
