// Who may see and do what. Queries and mutations get their rows from these functions, and don't
// test the user themselves.
import calls
import server/backend { Tx, User }
import server/members { Members }
import server/private_rows
import ../share/mix { Mix }
import ./class_code
import ./on_record
import ./roles { Role }
import ./starting_proof
import ./state { Class, Recipe, Round, State }

// A stranger gets the same answer whether or not the class exists.
const no_such_class = "There's no such class, or you aren't in it."

// Someone who runs a class or is a trainee in it. Only this module can make one, so a query can't
// skip the check.
pub check Viewer {
  pub readonly user_id: Text,
  pub readonly class_id: Text,
  pub readonly class: Class,
  pub readonly runs_class: Bool,
}

pub fn viewer(db: State, user: User, class_id: Str) -> Viewer {
  find_viewer(db, user.id, user.role, class_id) else fail calls.not_found(no_such_class)
}

// The classes that the user may open, with the newest first.
pub fn classes_of(db: State, user: User) -> List<Viewer> {
  db.classes.all().reversed().keys().filter_map(id => find_viewer(db, user.id, user.role, id))
}

fn find_viewer(db: State, user_id: Str, rank: Int, class_id: Str) -> Viewer? {
  claim if result is some(found) {
    found.user_id == user_id
      and found.class_id == class_id
      and (db.enrollments.row((class_id, user_id))?.is_removed == false
        or db.classes.row(class_id)?.senior_id == user_id
        or rank >= Role.admin.rank())
  }

  claim if result is some(found) {
    found.runs_class == on_record.runs_class(db, class_id, user_id, rank)
      and db.classes.row(class_id) == found.class
  }

  // Whoever has joined never runs the class, and is shut out if they're removed.
  claim if db.enrollments.row((class_id, user_id)) is some(enrollment) {
    result?.runs_class != true and (result is none or not enrollment.is_removed)
  }

  claim (result is not none)
    == (db.classes.has(class_id)
      and (on_record.runs_class(db, class_id, user_id, rank)
        or db.enrollments.row((class_id, user_id))?.is_removed == false))

  class = try db.classes.get(class_id)
  runs_class = db.is_run_by(class_id, user_id, rank)
  if not runs_class and not db.is_trainee(class_id, user_id) { return none }
  Viewer { user_id, class_id, class, runs_class }
}

// For the server's own work on a class, such as closing a round at its deadline. It sees no open
// round's recipes, and main.stet lists who may ask for one.
pub fn onlooker(db: State, class_id: Str) -> Viewer {
  class = db.classes.get(class_id) else panic("a class with rounds is never deleted")
  Viewer { user_id: "", class_id, class, runs_class: false }
}

pub fn Viewer.check_runs_class(self) {
  if not @runs_class {
    fail calls.forbidden("Only the senior who runs this class can do that.")
  }
}

// An open round's benchmark would give the trainees the answer.
pub fn Viewer.benchmark_of(self, round: Round) -> Mix? {
  if @runs_class or round.is_closed { round.benchmark } else { none }
}

// Trainees aren't shown one another's addresses.
pub fn Viewer.email_of(self, accounts: Members, trainee_id: Str) -> Text? {
  if not @runs_class and trainee_id != @user_id { return none }
  member = accounts.get(trainee_id) else panic("every trainee has an account")
  member.name
}

// Returns a class that's about to be changed, if the caller runs it.
pub fn class_to_run(db: State, tx: Tx, class_id: Str) -> Class {
  caller = find_viewer(db, tx.user_id, tx.role, class_id) else fail calls.not_found(no_such_class)
  caller.check_runs_class()
  caller.class
}

// Returns the caller, if they may hand in recipes in this class.
pub fn trainee(db: State, tx: Tx, class_id: Str) -> Viewer {
  caller = find_viewer(db, tx.user_id, tx.role, class_id) else fail calls.not_found(no_such_class)
  if caller.runs_class {
    fail calls.forbidden("Only this class's trainees hand in recipes.")
  }

  caller
}

// Returns the id of the class that has this code, if the caller may join it.
pub fn class_to_join(db: State, tx: Tx, code: Str) -> Text {
  (id, class) = db.classes.find(it => it.code, class_code.plain(code))
    else fail calls.invalid("No class has that code. Check it with your senior.", field: "code")

  if db.lets_run(id, tx) {
    fail calls.invalid("You run this class, so you can't be a trainee in it.", field: "code")
  }

  if class.is_finished {
    fail calls.invalid("That class has finished.", field: "code")
  }

  if db.enrollments.get((id, tx.user_id))?.is_removed == true {
    fail calls.forbidden("You were removed from this class. Ask its senior to let you back in.")
  }

  id
}

// Returns what a trainee handed in for a round, if the viewer may see it. Every recipe that leaves
// the server is read here.
pub fn recipe(db: State, viewer: Viewer, number: Int, trainee_id: Str) -> Recipe? {
  claim if result is not none {
    db.recipes.row((viewer.class_id, number, trainee_id))?.owner == viewer.user_id
      or db.rounds.row((viewer.class_id, number))?.is_closed == true
  }

  claim if db.rounds.row((viewer.class_id, number))?.is_closed == true {
    (result is none) == (db.recipes.row((viewer.class_id, number, trainee_id)) is none)
  }

  stored = try db.recipes.get((viewer.class_id, number, trainee_id))
  is_revealed = db.rounds.get((viewer.class_id, number))?.is_closed == true
  stored.read(private_rows.read_as(if is_revealed { stored.owner } else { viewer.user_id }))
}

// The last mix that a trainee handed in before a round, if they did.
pub fn last_mix(db: State, viewer: Viewer, number: Int, trainee_id: Str) -> Mix? {
  claim if number >= 1 {
    result == on_record.own_mix(db, viewer.class_id, number - 1, trainee_id)
  }

  proof {
    if number >= 1 {
      starting_proof.own_mix_is_last(db, viewer.class_id, number - 1, trainee_id)
    }
  }

  earlier = try db.last_handed_in(viewer.class_id, number, trainee_id)
  last = recipe(db, viewer, earlier, trainee_id) else panic("an earlier round has closed")
  last.mix
}
