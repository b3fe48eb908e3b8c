// Proves that no mutation tells its caller a secret, or copies it to where a query could show it.
// Nothing calls this code. privacy.stet says what the secrets are.
import calls { Edit, Seen }
import server/backend { Staff, Tx }
import ../share/feed { Feed }
import ./access
import ./classes
import ./examples { Example }
import ./on_record
import ./privacy { same_last_round, same_reaches, same_starting_recipe, Secret }
import ./reaches
import ./recipes { Recipe }
import ./roster
import ./rounds { Plan }
import ./starting_recipe
import ./state { State, Terms, Title }

// Two states that differ in a secret, and a caller who may not know it.
pub type Worlds { secret: Secret, a: State, b: State, tx: Tx }
  claim @secret.is_all_that_differs(@a, @b) and @secret.is_kept_from(@a, @tx.user_id, @tx.role)

// Whether a change gets the same reply or refusal in both, and leaves them no further apart.
inline fn Worlds.agree_on<T, E>(
  self,
  change: fn(edit State, edit Tx) -> T fails E,
) -> ProofOnly<Bool> {
  var a = copy @a, b = copy @b

  // allow(lost-edit): these are dry runs
  (one, other) = (outcome(edit a, copy @tx, change), outcome(edit b, copy @tx, change))
  proof_only(identical(one, other) and @secret.is_all_that_differs(a, b))
}

type Outcome<T, E> = replied(T) | refused(E)

inline fn outcome<T, E>(
  edit db: State,
  take tx: Tx,
  change: fn(edit State, edit Tx) -> T fails E,
) -> Outcome<T, E> {
  // allow(lost-edit): it's a dry run
  :replied(change(edit db, edit tx) catch failure { return :refused(failure) })
}

proof fn opens_alike(worlds: Worlds, id: Text, number: Int) {
  claim if access.onlooker(worlds.a, id) returns viewer {
    if starting_recipe.opening_for(worlds.a, viewer, number) returns one {
      if starting_recipe.opening_for(worlds.b, viewer, number) returns other {
        identical(one, other)
      }
    }
  }

  if access.onlooker(worlds.a, id) returns viewer {
    same_starting_recipe(worlds.secret, worlds.a, worlds.b, viewer, number)
  }
}

// Closing a round finds the same best moves in both.
proof fn closes_alike(worlds: Worlds, id: Text, number: Int) {
  claim if access.onlooker(worlds.a, id) returns viewer {
    if worlds.a.rounds.row((id, number)) is some(round) {
      if reaches.find(worlds.a, viewer, number, round) returns one {
        if reaches.find(worlds.b, viewer, number, round) returns other { identical(one, other) }
      }
    }
  }

  if access.onlooker(worlds.a, id) returns viewer {
    if worlds.a.rounds.row((id, number)) is some(round) {
      same_reaches(worlds.secret, worlds.a, worlds.b, viewer, number, round)
    }
  }
}

// ## Every mutation about classes
// Add a function for each new one.

pub fn start(worlds: Worlds, staff: Staff, title: Title, example: Example) -> ProofOnly<Bool>
    fails nothing {
  claim result

  worlds.agree_on((db, tx) => classes.start(staff, edit db, edit tx, title, example))
}

pub fn set_feed(worlds: Worlds, staff: Staff, id: Text, change: Edit<Feed>) -> ProofOnly<Bool>
    fails nothing {
  claim result

  worlds.agree_on((db, tx) => classes.set_feed(staff, edit db, edit tx, id, change))
}

pub fn rename(worlds: Worlds, staff: Staff, id: Text, change: Edit<Title>) -> ProofOnly<Bool>
    fails nothing {
  claim result

  worlds.agree_on((db, tx) => classes.rename(staff, edit db, edit tx, id, change))
}

pub fn set_finished(worlds: Worlds, staff: Staff, id: Text, is_finished: Bool) -> ProofOnly<Bool>
    fails nothing {
  claim result

  worlds.agree_on((db, tx) => classes.set_finished(staff, edit db, edit tx, id, is_finished))
}

pub fn delete(worlds: Worlds, staff: Staff, id: Text, title: Seen<Title>) -> ProofOnly<Bool>
    fails nothing {
  claim result

  worlds.agree_on((db, tx) => classes.delete(staff, edit db, edit tx, id, title))
}

pub fn join(worlds: Worlds, code: Text) -> ProofOnly<Bool> fails nothing {
  claim result

  worlds.agree_on((db, tx) => roster.join(edit db, edit tx, code))
}

pub fn replace_code(worlds: Worlds, staff: Staff, id: Text, code: Seen<Text>) -> ProofOnly<Bool>
    fails nothing {
  claim result

  worlds.agree_on((db, tx) => roster.replace_code(staff, edit db, edit tx, id, code))
}

pub fn set_removed(
  worlds: Worlds,
  staff: Staff,
  id: Text,
  trainee_id: Text,
  is_removed: Bool,
) -> ProofOnly<Bool> fails nothing {
  claim result

  prove worlds.a.rounds.count_in(:under(id)) == worlds.b.rounds.count_in(:under(id)) by {
    cases worlds.secret
  }

  prove if on_record.runs_class(worlds.a, id, worlds.tx.user_id, worlds.tx.role) {
    every n: Int {
      identical(worlds.a.rounds.row((id, n)), worlds.b.rounds.row((id, n)))
    }
  }

  proof {
    if worlds.a.round_count(id) returns latest { closes_alike(worlds, id, latest) }
  }

  worlds.agree_on(
    (db, tx) => roster.set_removed(staff, edit db, edit tx, id, trainee_id, is_removed)
  )
}

pub fn open(
  worlds: Worlds,
  staff: Staff,
  id: Text,
  number: Int,
  feed: Seen<Feed>,
  plan: Plan,
) -> ProofOnly<Bool> fails nothing {
  claim result

  prove worlds.a.rounds.count_in(:under(id)) == worlds.b.rounds.count_in(:under(id)) by {
    cases worlds.secret
  }

  prove if on_record.runs_class(worlds.a, id, worlds.tx.user_id, worlds.tx.role) {
    every n: Int {
      identical(worlds.a.rounds.row((id, n)), worlds.b.rounds.row((id, n)))
    }
  }

  proof opens_alike(worlds, id, number)

  worlds.agree_on((db, tx) => rounds.open(staff, edit db, edit tx, id, number, feed, plan))
}

pub fn correct(
  worlds: Worlds,
  staff: Staff,
  id: Text,
  number: Int,
  change: Edit<Plan>,
) -> ProofOnly<Bool> fails nothing {
  claim result

  worlds.agree_on((db, tx) => rounds.correct(staff, edit db, edit tx, id, number, change))
}

pub fn close(worlds: Worlds, staff: Staff, id: Text, number: Int) -> ProofOnly<Bool> fails nothing {
  claim result

  proof closes_alike(worlds, id, number)
  worlds.agree_on((db, tx) => rounds.close(staff, edit db, edit tx, id, number))
}

pub fn hand_in(
  worlds: Worlds,
  id: Text,
  number: Int,
  terms: Seen<Terms>,
  change: Edit<Recipe>,
) -> ProofOnly<Bool> fails nothing {
  claim result

  proof {
    if worlds.secret is :recipe(key) {
      same_last_round(worlds.a, worlds.b, key, id, number, worlds.tx.user_id)
    }
  }

  worlds.agree_on((db, tx) => recipes.hand_in(edit db, edit tx, id, number, terms, change))
}
