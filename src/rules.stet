// The rules that every change to the saved data has to follow. Mutations check first and explain
// their refusals, so these only stop a change if a mutation has a bug.
import server/saved_state { Tx }
import ./roles { Role }
import ./state { Round, State }

pub fn about_people(before: State, after: State, edit tx: Tx) {
  only_own_name = after.names.all_changes(before.names, (user_id, _, _) => user_id == tx.user_id)
  tx.guard_rule(
    "only a senior can set someone else's name",
    only_own_name or tx.role >= Role.senior.rank(),
  )

  by_its_senior = after.classes.all_changes(before.classes, (_, was, now) => {
    (was else now else return true).is_run_by(tx.user_id, tx.role)
  })

  tx.guard_rule("only whoever runs a class can start or change it", by_its_senior)

  only_joining = after.enrollments.all_changes(
    before.enrollments,
    ((class_id, trainee_id), was, _) => {
      (was is none and trainee_id == tx.user_id) or before.lets_run(class_id, tx)
    },
  )
  tx.guard_rule("trainees only join, and whoever runs the class does the rest", only_joining)
}

pub fn about_rounds(before: State, after: State, edit tx: Tx) {
  by_its_senior = after.rounds.all_changes(before.rounds, ((class_id, _), was, now) => {
    before.lets_run(class_id, tx)
      or (was is some(round)
        and round.is_overdue(tx.now)
        and now == Round { ..round, is_closed: true })
  })

  tx.guard_rule(
    "only whoever runs a class changes a round, unless it's closing on time",
    by_its_senior,
  )

  in_order = after.rounds.all_changes(before.rounds, ((class_id, number), was, now) => {
    now is not none and (was is not none or before.is_ready_for(class_id, number))
  })

  tx.guard_rule("a round opens after the one before has closed, and is never removed", in_order)

  only_open = after.rounds.all_old_rows(before.rounds, round => not round.is_closed)
  tx.guard_rule("a closed round never changes", only_open)

  same_feed = after.classes.all_changes(before.classes, (class_id, was, now) => {
    was is none or not after.has_begun(class_id) or now?.feed == was?.feed
  })

  tx.guard_rule("a feed doesn't change once round 1 has opened", same_feed)
}
