// Starting classes, listing them, and setting their feed.
import calls { Edit }
import server/backend { Staff, Tx, User }
import ../share/feed { Feed }
import ./access { Viewer }
import ./account
import ./class_code
import ./examples { Example }
import ./state { Class, State }

pub type Title = state.Title

// What a class's card shows, and the top of each of its screens.
pub data Overview {
  key id: Text,
  title: Text,
  senior: Text,
  feed: Feed,
  runs_class: Bool,
  has_begun: Bool,
  closed_rounds: Int,
}

fn overview_for(db: State, viewer: Viewer) -> Overview {
  Overview {
    id: viewer.class_id,
    title: viewer.class.title,
    senior: account.name_of(db, viewer.class.senior_id),
    feed: viewer.class.feed,
    runs_class: viewer.runs_class,
    has_begun: db.has_begun(viewer.class_id),
    closed_rounds: db.round_count(viewer.class_id)
      - (if db.has_open_round(viewer.class_id) { 1 } else { 0 }),
  }
}

export query mine(user: User, db: State) -> List<Overview> {
  access.classes_of(db, user).map(viewer => overview_for(db, viewer))
}

export query overview(user: User, db: State, id: Text) -> Overview {
  overview_for(db, access.viewer(db, user, id))
}

// Returns the new class's id.
export mutation start(
  _: Staff,
  edit db: State,
  edit tx: Tx,
  title: Title,
  example: Example,
) -> Text {
  id = tx.new_id()
  code = class_code.from_seed(tx.new_id())
  db.classes.insert(id, Class { title, senior_id: tx.user_id, code, feed: example.feed() })
  id
}

export mutation set_feed(
  _: Staff,
  edit db: State,
  edit tx: Tx,
  id: Text,
  change: Edit<Feed>,
) -> Feed {
  var class = access.class_to_run(db, tx, id)
  if db.has_begun(id) {
    fail calls.invalid("The feed can't change now that round 1 has opened.")
  }

  class.feed = change.over(class.feed)
  if class.feed.repeated_ingredient() is some(position) {
    fail calls.invalid("That ingredient is already listed.", field: "ingredients[{position}].name")
  }

  db.classes.put(id, class)
  class.feed
}
