// A class as a whole, from starting it and setting its feed to finishing it.
import calls { Edit, Seen }
import server/backend { Staff, Tx, User }
import ../share/feed { Feed }
import ./access { Viewer }
import ./account
import ./class_code
import ./examples { Example }
import ./state { Class, State }

pub type Title = state.Title

pub type Stage = setting_up | round_open | between_rounds | finished

// What a class's card shows, and the top of each of its screens. `has_handed_in` is about the user
// and the latest round.
pub data Overview {
  key id: Text,
  title: Title,
  senior: Text,
  feed: Feed,
  stage: Stage,
  closed_rounds: Int,
  runs_class: Bool,
  has_handed_in: Bool,
}

fn overview_for(db: State, viewer: Viewer) -> Overview {
  (id, class) = (viewer.class_id, viewer.class)
  (stage, latest) = (stage_of(db, id, class), db.round_count(id))
  Overview {
    id,
    title: class.title,
    senior: account.name_of(db, class.senior_id),
    feed: class.feed,
    stage,
    closed_rounds: if stage is :round_open { latest - 1 } else { latest },
    runs_class: viewer.runs_class,
    has_handed_in: db.recipes.has((id, latest, viewer.user_id)),
  }
}

fn stage_of(db: State, id: Str, class: Class) -> Stage {
  latest = db.rounds.get((id, db.round_count(id))) else return :setting_up
  if not latest.is_closed {
    :round_open
  } else if class.is_finished {
    :finished
  } else {
    :between_rounds
  }
}

export query mine(user: User, db: State) -> List<Overview> {
  access.classes_of(db, user).map(viewer => overview_for(db, viewer))
}

export query overview(user: User, db: State, id: Text) -> Overview {
  overview_for(db, access.viewer(db, user, id))
}

// Returns the new class's id.
export mutation start(
  _: Staff,
  edit db: State,
  edit tx: Tx,
  title: Title,
  example: Example,
) -> Text {
  id = tx.new_id()
  code = class_code.from_seed(tx.new_id())
  db.classes.insert(id, Class { title, senior_id: tx.user_id, code, feed: example.feed() })
  id
}

export mutation set_feed(
  _: Staff,
  edit db: State,
  edit tx: Tx,
  id: Text,
  change: Edit<Feed>,
) -> Feed {
  var class = access.class_to_run(db, tx, id)
  if db.has_begun(id) {
    fail calls.invalid("The feed can't change now that round 1 has opened.")
  }

  class.feed = change.over(class.feed)
  if class.feed.repeated_ingredient() is some(position) {
    fail calls.invalid("That ingredient is already listed.", field: "ingredients[{position}].name")
  }

  db.classes.put(id, class)
  class.feed
}

export mutation rename(
  _: Staff,
  edit db: State,
  edit tx: Tx,
  id: Text,
  change: Edit<Title>,
) -> Title {
  var class = access.class_to_run(db, tx, id)
  class.title = change.over(class.title)
  db.classes.put(id, class)
  class.title
}

export mutation set_finished(_: Staff, edit db: State, edit tx: Tx, id: Text, is_finished: Bool) {
  class = access.class_to_run(db, tx, id)
  if is_finished and stage_of(db, id, class) is :setting_up | :round_open {
    fail calls.invalid("A class can only finish between rounds.")
  }

  db.classes.put(id, Class { ..class, is_finished })
}

export mutation delete(_: Staff, edit db: State, edit tx: Tx, id: Text, title: Seen<Title>) {
  class = access.class_to_run(db, tx, id)
  if db.has_begun(id) {
    fail calls.invalid("A class can't be deleted once round 1 has opened.")
  }

  title.check_unchanged(class.title)
  db.remove_class(id)
}
