// Who may see and do what. Queries and mutations get their rows from these functions, and don't
// test the user themselves.
import server/backend { User }
import ./state { Class, State }

// The classes that the user may open, by id, with the newest first.
pub fn classes_of(db: State, user: User) -> List<(Text, Class)> {
  db.classes.all().reversed().to_list().filter(((_, class)) => class.is_run_by(user.id, user.role))
}
