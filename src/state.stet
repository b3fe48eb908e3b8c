// What the server saves, and the rules that it follows. Rows are held in memory, and each change is
// synced to a log on disk before the reply is sent.
import server/members
import server/saved_state
import server/store
import ../share/feed { Feed }
import ./class_code
import ./roles { Role }

// A form shows the message that follows each `where`.
pub type UserName = Text
  where not it.is_blank() and it.char_count() <= 100, "Enter a name of up to 100 characters."

pub type Title = Text
  where not it.is_blank() and it.char_count() <= 80, "Enter a name of up to 80 characters."

// One group of trainees, who all work on the same feed.
pub data Class { title: Title, senior_id: Text, code: Text, feed: Feed }

pub data ClassIndexes { code: store.Index<Text> }

pub ClassIndexes is store.Indexes<Text, Class> {
  fn add_keys(edit self, _id: Text, class: Class) { @code.add_unique(class_code.plain(class.code)) }
}

pub data Enrollment { is_removed: Bool = false }

pub type State {
  // By user id. Show these to others, and not email addresses.
  pub names: store.Table<Text, UserName> = store.Table(),
  pub classes: store.Table<Text, Class, store.InMemory, ClassIndexes> = store.Table(),  // by id
  pub enrollments: store.Table<(Text, Text), Enrollment> = store.Table(),  // by class and trainee
}

pub State is store.Tables

pub const database = saved_state.Database<State>.new()

// Users sign in with an email address that they've shown is theirs. Their session is in a cookie.
pub const store_options: saved_state.Options = saved_state.Options {
  members: members.Options {
    token_transport: :cookie,
    names: :confirmed_emails,
    // So that an admin who leaves can be removed by another. Any admin can then demote or disable
    // the rest, so say that in your README.
    top_role: Role.admin.rank(),
  },
}

pub State is saved_state.Stored {
  keeps_members = true
  keeps_jobs = true
  staff_role = Role.senior.rank()  // The lowest rank for an export that takes `Staff`.

  // This runs after every change, whichever mutation, job or sign-up made it. If a rule is broken,
  // nothing is saved.
  fn rules(before: State, after: State, edit tx: saved_state.Tx) {
    State { names, classes, enrollments } = after

    only_own_name = names.all_changes(before.names, (member_id, _, _) => member_id == tx.user_id)
    tx.guard_rule(
      "only a senior can set someone else's name",
      only_own_name or tx.role >= Role.senior.rank(),
    )

    by_its_senior = classes.all_changes(before.classes, (_, old_class, new_class) => {
      (old_class else new_class else return true).is_run_by(tx.user_id, tx.role)
    })

    tx.guard_rule("only whoever runs a class can start or change it", by_its_senior)

    only_joining = enrollments.all_changes(before.enrollments, ((class_id, trainee_id), was, _) => {
      (was is none and trainee_id == tx.user_id) or before.lets_run(class_id, tx)
    })

    tx.guard_rule("trainees only join, and whoever runs the class does the rest", only_joining)
  }
}

// Admins run every class, so that one isn't stranded when its senior leaves.
pub fn Class.is_run_by(self, user_id: Str, rank: Int) -> Bool {
  claim if result { rank >= Role.senior.rank() }
  claim if result and rank < Role.admin.rank() { user_id == @senior_id }

  rank >= Role.admin.rank() or (rank >= Role.senior.rank() and user_id == @senior_id)
}

fn State.lets_run(self, class_id: Str, tx: saved_state.Tx) -> Bool {
  @classes.get(class_id) is some(class) and class.is_run_by(tx.user_id, tx.role)
}

pub fn State.is_trainee(self, class_id: Str, user_id: Str) -> Bool {
  @enrollments.get((class_id, user_id)) is some(enrollment) and not enrollment.is_removed
}
