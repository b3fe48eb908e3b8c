// What each of the rules in `State.rules` tests. They're given the saved data as it was before a
// change and after it. In a closure, `was` and `now` are a row that changed, and are none before
// it's added and after it's removed.
import server/private_rows
import server/saved_state { Tx }
import ../share/feed { Feed }
import ../share/mix { cost_of, fault_in, feed_fault, Mix }
import ./access
import ./on_record
import ./roles { Role }
import ./starting_recipe
import ./state { Reach, Round, State }

// ## People

pub fn names_are_own(before: State, after: State, tx: Tx) -> Bool {
  tx.role >= Role.senior.rank()
    or after.names.all_changes(before.names, (user_id, _, _) => user_id == tx.user_id)
}

pub fn seniors_change_classes(before: State, after: State, tx: Tx) -> Bool {
  after.classes.all_changes(before.classes, (class_id, was, now) => {
    if was is none {
      (now else return true).may_be_run_by(tx.user_id, tx.role)
    } else {
      before.lets_run(class_id, tx)
    }
  })
}

pub fn trainees_only_join(before: State, after: State, tx: Tx) -> Bool {
  after.enrollments.all_changes(before.enrollments, ((class_id, trainee_id), was, _) => {
    runs_class = before.lets_run(class_id, tx)
    if was is none { trainee_id == tx.user_id and not runs_class } else { runs_class }
  })
}

// It's their row that keeps a trainee from running the class, so it only goes when the class does.
pub fn enrollments_stay(before: State, after: State) -> Bool {
  after.enrollments.all_changes(before.enrollments, ((class_id, _), _, now) => {
    now is not none or not after.classes.has(class_id)
  })
}

// ## Rounds

// The job that closes a round at its deadline acts for nobody.
pub fn seniors_change_rounds(before: State, after: State, tx: Tx) -> Bool {
  after.rounds.all_changes(before.rounds, ((class_id, _), was, now) => {
    is_closing_on_time = was is some(round) and round.is_overdue(tx.now) and only_closes(round, now)
    is_closing_on_time or before.lets_run(class_id, tx)
  })
}

pub fn rounds_are_in_order(before: State, after: State) -> Bool {
  after.rounds.all_changes(before.rounds, ((class_id, number), was, now) => {
    now is not none and (was is not none or before.is_ready_for(class_id, number))
  })
}

pub fn closed_rounds_stay(before: State, after: State) -> Bool {
  after.rounds.all_old_rows(before.rounds, round => not round.is_closed)
}

// This doesn't ask `is_overdue`, so that a slip in that is noticed.
pub fn overdue_rounds_only_close(before: State, after: State, tx: Tx) -> Bool {
  after.rounds.all_changes(before.rounds, (_, was, now) => {
    round = was else return true
    deadline = round.deadline else return true
    tx.now.ms() < deadline.ms() or only_closes(round, now)
  })
}

fn only_closes(was: Round, now: Round?) -> Bool {
  now is some(round) and round == Round { ..was, is_closed: true, removed_ids: round.removed_ids }
}

pub fn openings_are_right(before: State, after: State) -> Bool {
  after.openings.all_changes(before.openings, ((class_id, number), was, now) => {
    was is none
      and after.rounds.get((class_id, number))?.is_closed == false
      and now?.starting_mix
        == starting_recipe.find(before, access.onlooker(before, class_id), number)?.mix
  })
}

// The job may close a round late, so nobody is removed or restored between its deadline and then.
pub fn closing_records_removals(before: State, after: State, tx: Tx) -> Bool {
  are_recorded = after.rounds.all_changes(before.rounds, ((class_id, _), _, now) => {
    round = now else return true
    not round.is_closed or round.removed_ids == before.removed_ids(class_id)
  })

  are_recorded and after.enrollments.all_changes(before.enrollments, ((class_id, _), was, now) => {
    if was is none or now is none { return true }
    latest = after.rounds.get((class_id, before.round_count(class_id))) else return true
    latest.is_closed or not latest.is_overdue(tx.now)
  })
}

pub fn finished_classes_stay(before: State, after: State) -> Bool {
  has_no_new_rounds = after.rounds.all_changes(before.rounds, ((class_id, _), was, _) => {
    was is not none or is_unfinished(before, class_id)
  })

  has_no_new_rounds
    and after.enrollments.all_changes(before.enrollments, ((class_id, _), was, _) => {
      was is not none or is_unfinished(before, class_id)
    })
}

fn is_unfinished(db: State, class_id: Str) -> Bool {
  db.classes.get(class_id)?.is_finished == false
}

pub fn allowances_stay(before: State, after: State) -> Bool {
  after.rounds.all_changes(before.rounds, ((class_id, number), was, now) => {
    was is none
      or now?.terms.allowance == was?.terms.allowance
      or not before.has_recipes_for(class_id, number)
  })
}

pub fn repricings_are_marked(before: State, after: State) -> Bool {
  after.rounds.all_changes(before.rounds, (_, was, now) => {
    round = now else return true
    earlier = was else return not round.is_repriced
    round.is_repriced == (earlier.is_repriced or round.terms.prices != earlier.terms.prices)
  })
}

pub fn feeds_stay(before: State, after: State) -> Bool {
  after.classes.all_changes(before.classes, (class_id, was, now) => {
    was is none or not after.has_begun(class_id) or now?.feed == was?.feed
  })
}

// These two skip a round whose figures stay as they were, since its feed can't change either.
pub fn rounds_price_the_feed(before: State, after: State) -> Bool {
  after.rounds.all_changes(before.rounds, ((class_id, _), was, now) => {
    prices = now?.terms.prices else return true
    was?.terms.prices == prices or after.classes.get(class_id)?.feed.ingredients.size == prices.size
  })
}

pub fn benchmarks_are_batches(before: State, after: State) -> Bool {
  after.rounds.all_changes(before.rounds, ((class_id, _), was, now) => {
    benchmark = now?.benchmark else return true
    was?.benchmark == benchmark
      or (after.classes.get(class_id) is some(class) and feed_fault(class.feed, benchmark) is none)
  })
}

// The last line is for a start, at which `before` is empty and every round counts as new.
pub fn rounds_have_no_gaps(before: State, after: State) -> Bool {
  after.rounds.all_changes(before.rounds, ((class_id, number), was, _) => {
    was is not none
      or before.is_ready_for(class_id, number)
      or (after.has_begun(class_id) and after.is_ready_for(class_id, number))
  })
}

// ## Recipes

// These two spell out what the mutation asks its helpers, so that a slip in one of those is
// noticed.
pub fn recipes_are_own(before: State, after: State, tx: Tx) -> Bool {
  after.recipes.all_changes(before.recipes, ((class_id, _, trainee_id), _, now) => {
    trainee_id == tx.user_id
      and now?.owner == tx.user_id
      and before.enrollments.get((class_id, trainee_id))?.is_removed == false
  })
}

pub fn recipes_are_in_time(before: State, after: State, tx: Tx) -> Bool {
  after.recipes.all_changes(before.recipes, ((class_id, number, _), _, _) => {
    round = before.rounds.get((class_id, number)) else return false
    not round.is_closed and round.deadline.map(deadline => tx.now.ms() < deadline.ms()) != false
  })
}

pub fn recipes_are_acceptable(before: State, after: State) -> Bool {
  after.recipes.all_changes(before.recipes, ((class_id, number, trainee_id), _, _) => {
    class = after.classes.get(class_id) else return false
    round = after.rounds.get((class_id, number)) else return false
    mix = mix_in(after, class_id, number, trainee_id) else return false
    last = match before.last_handed_in(class_id, number, trainee_id) {
      some(earlier) => mix_in(before, class_id, earlier, trainee_id)
      none => (before.openings.get((class_id, number)) else return false).starting_mix
    }

    fault_in(class.feed, mix, last, round.terms.allowance) is none
  })
}

pub fn recipes_are_batches(before: State, after: State) -> Bool {
  after.recipes.all_changes(before.recipes, ((class_id, number, trainee_id), _, now) => {
    stored = now else return true
    class = after.classes.get(class_id) else return false
    recipe = stored.read(private_rows.read_as(trainee_id)) else return false
    after.rounds.has((class_id, number)) and feed_fault(class.feed, recipe.mix) is none
  })
}

fn mix_in(db: State, class_id: Str, number: Int, trainee_id: Str) -> Mix? {
  stored = try db.recipes.get((class_id, number, trainee_id))
  stored.read(private_rows.read_as(stored.owner))?.mix
}

// ## Best moves

pub fn reaches_come_at_closing(before: State, after: State) -> Bool {
  after.reaches.all_changes(before.reaches, (key, was, _) => {
    was is none
      and before.rounds.get(key)?.is_closed == false
      and after.rounds.get(key)?.is_closed == true
  })
}

pub fn reaches_are_acceptable(before: State, after: State) -> Bool {
  after.reaches.all_changes(before.reaches, ((class_id, number), _, now) => {
    reaches = now else return true
    class = after.classes.get(class_id) else return false
    round = after.rounds.get((class_id, number)) else return false
    are_within_reach(class.feed, round, reaches)
  })
}

fn are_within_reach(feed: Feed, round: Round, reaches: [Reach]) -> Bool {
  claim result == on_record.are_within_reach(feed, round, reaches)

  (prices, allowance) = (round.terms.prices, round.terms.allowance)
  reaches.all(reach => {
    from = reach.from else return reach.to == round.benchmark
    reach.to == from
      or (fault_in(feed, reach.to, from, allowance) is none
        and cost_of(reach.to, prices) <= cost_of(from, prices))
  })
}
