// Who is in a class.
import calls { Seen }
import error
import server/backend { Staff, Tx, User }
import server/members { Members }
import server/saved_state
import ./access
import ./account
import ./class_code
import ./privacy
import ./rounds
import ./state { database, Class, State }

// `has_handed_in` is about the latest round.
pub data Trainee { key id: Text, name: Text, email: Text, is_removed: Bool, has_handed_in: Bool }
pub data Roster { code: Text, trainees: List<Trainee> }

// The addresses are kept with the accounts, which a query that takes `db` can't read. They're
// read after the state, so that nobody who has just joined is missing from them.
export query get(user: User, id: Text) -> Roster {
  // No proof can call a function that reads the store itself. So these say that the reply or the
  // refusal is just what privacy.stet proves things about, for this user and the state that's read.
  claim if succeeds {
    any saved_state.Database<State>.state() returned db {
      any saved_state.Database<State>.members() returned accounts {
        privacy.is_reply_to(user, db, :roster(id, accounts), :roster(result))
      }
    }
  }

  claim if fails failure {
    any saved_state.Database<State>.state() returned db {
      any saved_state.Database<State>.members() returned accounts {
        privacy.is_reply_to(user, db, :roster(id, accounts), match failure {
          calls.CallError(refusal) => :refused(refusal)
          error.Error(fault) => :failed(fault)
        })
      }
    }
  }

  roster_for(user, database.state(), database.members(), id)
}

pub fn roster_for(user: User, db: State, accounts: Members, id: Str) -> Roster {
  viewer = access.viewer(db, user, id)
  viewer.check_runs_class()
  latest = db.round_count(id)
  trainees = db.enrollments.all()
    .under(id)
    .to_list()
    .map((((_, trainee_id), enrollment)) => Trainee {
      id: trainee_id,
      name: account.name_of(db, trainee_id),
      email: accounts.get(trainee_id)?.name else panic("every trainee has an account"),
      is_removed: enrollment.is_removed,
      has_handed_in: db.recipes.has((id, latest, trainee_id)),
    })

  Roster { code: viewer.class.code, trainees }
}

// Returns the class's id. Joining twice does no harm.
export mutation join(edit db: State, edit tx: Tx, code: Text) -> Text {
  // `enroll` takes any code that its caller has, so this says that it was the one that was sent.
  claim if succeeds {
    db.classes.row(result) is some(class)
      and class_code.plain(class.code) == class_code.plain(code)
      and db.enrollments.differs_only_at(old db.enrollments, (result, tx.user_id))
  }

  id = access.class_to_join(db, tx, code)
  db.enroll(id, tx.user_id, code)
  id
}

// `code` is the one that the caller saw, so a screen that's out of date can't take back a new code
// that's already been given out.
export mutation replace_code(_: Staff, edit db: State, edit tx: Tx, id: Text, code: Seen<Text>) {
  claim identical(db.enrollments, old db.enrollments)

  class = access.class_to_run(db, tx, id)
  code.check_unchanged(class.code, message: "The code has already been replaced.")
  db.classes.put(id, Class { ..class, code: class_code.from_seed(tx.new_id()) })
}

// A removed trainee's recipes stay, so coming back gives them no fresh start.
export mutation set_removed(
  _: Staff,
  edit db: State,
  edit tx: Tx,
  id: Text,
  trainee_id: Text,
  is_removed: Bool,
) {
  _ = access.class_to_run(db, tx, id)
  if not db.enrollments.has((id, trainee_id)) { fail calls.not_found("They aren't in this class.") }

  // The job may be late, and this mustn't count in a round whose deadline has already passed.
  rounds.close_if_due(edit db, edit tx, (id, db.round_count(id)))
  db.set_removed(id, trainee_id, is_removed)
}
