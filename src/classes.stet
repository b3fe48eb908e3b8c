// Starting classes, and listing them.
import server/backend { Staff, Tx, User }
import ./access
import ./account
import ./state { Class, State }

pub type Title = state.Title

pub data ListedClass { key id: Text, title: Text, senior: Text }

export query mine(user: User, db: State) -> List<ListedClass> {
  access.classes_of(db, user).map(((id, class)) => ListedClass {
    id,
    title: class.title,
    senior: account.name_of(db, class.senior_id),
  })
}

// Returns the new class's id.
export mutation start(_: Staff, edit db: State, edit tx: Tx, title: Title) -> Text {
  id = tx.new_id()
  db.classes.insert(id, Class { title, senior_id: tx.user_id })
  id
}
