// The rules that every change to the saved data has to follow. Mutations check first and explain
// their refusals, so these only stop a change if a mutation has a bug.
import server/private_rows
import server/saved_state { Tx }
import ../share/mix { fault_in, Mix }
import ./roles { Role }
import ./state { Round, State }

pub fn about_people(before: State, after: State, edit tx: Tx) {
  only_own_name = after.names.all_changes(before.names, (user_id, _, _) => user_id == tx.user_id)
  tx.guard_rule(
    "only a senior can set someone else's name",
    only_own_name or tx.role >= Role.senior.rank(),
  )

  by_its_senior = after.classes.all_changes(before.classes, (_, was, now) => {
    (was else now else return true).is_run_by(tx.user_id, tx.role)
  })

  tx.guard_rule("only whoever runs a class can start or change it", by_its_senior)

  only_joining = after.enrollments.all_changes(
    before.enrollments,
    ((class_id, trainee_id), was, _) => {
      (was is none and trainee_id == tx.user_id) or before.lets_run(class_id, tx)
    },
  )
  tx.guard_rule("trainees only join, and whoever runs the class does the rest", only_joining)
}

pub fn about_rounds(before: State, after: State, edit tx: Tx) {
  by_its_senior = after.rounds.all_changes(before.rounds, ((class_id, _), was, now) => {
    before.lets_run(class_id, tx)
      or (was is some(round)
        and round.is_overdue(tx.now)
        and now == Round { ..round, is_closed: true })
  })

  tx.guard_rule(
    "only whoever runs a class changes a round, unless it's closing on time",
    by_its_senior,
  )

  in_order = after.rounds.all_changes(before.rounds, ((class_id, number), was, now) => {
    now is not none and (was is not none or before.is_ready_for(class_id, number))
  })

  tx.guard_rule("a round opens after the one before has closed, and is never removed", in_order)

  only_open = after.rounds.all_old_rows(before.rounds, round => not round.is_closed)
  tx.guard_rule("a closed round never changes", only_open)

  same_terms = after.rounds.all_changes(before.rounds, ((class_id, number), was, now) => {
    was is none or now?.terms == was?.terms or not before.has_recipes_for(class_id, number)
  })

  tx.guard_rule("a round's terms don't change once a recipe is in", same_terms)

  same_feed = after.classes.all_changes(before.classes, (class_id, was, now) => {
    was is none or not after.has_begun(class_id) or now?.feed == was?.feed
  })

  tx.guard_rule("a feed doesn't change once round 1 has opened", same_feed)
}

pub fn about_recipes(before: State, after: State, edit tx: Tx) {
  by_its_author = after.recipes.all_changes(before.recipes, ((class_id, _, trainee_id), _, now) => {
    trainee_id == tx.user_id
      and now?.owner == tx.user_id
      and before.is_trainee(class_id, trainee_id)
  })

  tx.guard_rule(
    "a trainee of the class hands in their own recipe, and none is removed",
    by_its_author,
  )

  in_time = after.recipes.all_changes(before.recipes, ((class_id, number, _), _, _) => {
    before.rounds.get((class_id, number)) is some(round)
      and not round.is_closed
      and not round.is_overdue(tx.now)
  })

  tx.guard_rule("a recipe only changes while its round is open", in_time)

  acceptable = after.recipes.all_changes(before.recipes, ((class_id, number, trainee_id), _, _) => {
    class = after.classes.get(class_id) else return false
    round = after.rounds.get((class_id, number)) else return false
    mix = mix_in(after, class_id, number, trainee_id) else return false
    last = before.last_handed_in(class_id, number, trainee_id)
    last_mix = if last is some(earlier) {
      mix_in(before, class_id, earlier, trainee_id)
    } else {
      none
    }

    fault_in(class.feed, mix, last_mix, round.terms.allowance) is none
  })

  tx.guard_rule("a recipe weighs 100 kg, meets every limit and is within the allowance", acceptable)
}

fn mix_in(db: State, class_id: Str, number: Int, trainee_id: Str) -> Mix? {
  stored = try db.recipes.get((class_id, number, trainee_id))
  stored.read(private_rows.read_as(stored.owner))?.mix
}
