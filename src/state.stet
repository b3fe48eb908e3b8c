// What the server saves, and the rules that it follows. Rows are held in memory, and each change is
// synced to a log on disk before the reply is sent.
import server/members
import server/saved_state
import server/store
import ../share/feed { Feed }
import ./roles { Role }

// A form shows the message that follows each `where`.
pub type UserName = Text
  where not it.is_blank() and it.char_count() <= 100, "Enter a name of up to 100 characters."

pub type Title = Text
  where not it.is_blank() and it.char_count() <= 80, "Enter a name of up to 80 characters."

// One group of trainees, who all work on the same feed.
pub data Class { title: Title, senior_id: Text, feed: Feed }

pub type State {
  // By user id. Show these to others, and not email addresses.
  pub names: store.Table<Text, UserName> = store.Table(),
  pub classes: store.Table<Text, Class> = store.Table(),  // by id
}

pub State is store.Tables

pub const database = saved_state.Database<State>.new()

// Users sign in with an email address that they've shown is theirs. Their session is in a cookie.
pub const store_options: saved_state.Options = saved_state.Options {
  members: members.Options {
    token_transport: :cookie,
    names: :confirmed_emails,
    // So that an admin who leaves can be removed by another. Any admin can then demote or disable
    // the rest, so say that in your README.
    top_role: Role.admin.rank(),
  },
}

pub State is saved_state.Stored {
  keeps_members = true
  keeps_jobs = true
  staff_role = Role.senior.rank()  // The lowest rank for an export that takes `Staff`.

  // This runs after every change, whichever mutation, job or sign-up made it. If a rule is broken,
  // nothing is saved.
  fn rules(before: State, after: State, edit tx: saved_state.Tx) {
    State { names, classes } = after

    only_own_name = names.all_changes(before.names, (member_id, _, _) => member_id == tx.user_id)
    tx.guard_rule(
      "only a senior can set someone else's name",
      only_own_name or tx.role >= Role.senior.rank(),
    )

    by_its_senior = classes.all_changes(before.classes, (_, old_class, new_class) => {
      (old_class else new_class else return true).is_run_by(tx.user_id, tx.role)
    })

    tx.guard_rule("only whoever runs a class can start or change it", by_its_senior)
  }
}

// Admins run every class, so that one isn't stranded when its senior leaves.
pub fn Class.is_run_by(self, user_id: Str, rank: Int) -> Bool {
  claim if result { rank >= Role.senior.rank() }
  claim if result and rank < Role.admin.rank() { user_id == @senior_id }

  rank >= Role.admin.rank() or (rank >= Role.senior.rank() and user_id == @senior_id)
}
