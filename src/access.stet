// Who may see and do what. Queries and mutations get their rows from these functions, and don't
// test the user themselves.
import calls
import server/backend { Tx, User }
import ./state { Class, State }

const no_such_class = "There's no such class, or you aren't in it."

// Someone who may see a class. Only this module can make one, so a query can't skip the check.
pub check Viewer {
  pub readonly user_id: Text,
  pub readonly class_id: Text,
  pub readonly class: Class,
}

pub fn viewer(db: State, user: User, class_id: Str) -> Viewer {
  class = db.classes.get(class_id) else fail calls.not_found(no_such_class)
  if not class.is_run_by(user.id, user.role) { fail calls.not_found(no_such_class) }
  Viewer { user_id: user.id, class_id, class }
}

// The classes that the user may open, with the newest first.
pub fn classes_of(db: State, user: User) -> List<Viewer> {
  db.classes.all().reversed().keys().filter_map(id => some(viewer(db, user, id)) catch _ { none })
}

// Returns a class that's about to be changed, if the caller runs it.
pub fn class_to_run(db: State, tx: Tx, class_id: Str) -> Class {
  class = db.classes.get(class_id) else fail calls.not_found(no_such_class)
  if not class.is_run_by(tx.user_id, tx.role) { fail calls.not_found(no_such_class) }
  class
}
