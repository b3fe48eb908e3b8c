// The senior's list of a class's trainees, with the code that more can join by.
import avatar { Avatar }
import calls
import icons { Icon }
import locale
import widgets/dialog
import widgets/toasts
import ../../src/roster { Roster, Trainee }

pub view RosterPanel(class_id: Text, roster: Roster, is_round_open: Bool) {
  live trainees = by_name(roster.trainees)
  live active = roster.trainees.filter(trainee => not trainee.is_removed)
  live decision = calls.deciding_on(roster.code)

  <aside class="card stack">
    <div class="row">
      <h2>"Trainees"</h2>
      if is_round_open and not @active.is_empty() {
        <span class="badge end">
          "{@active.count(it => it.has_handed_in)} of {@active.size} handed in"
        </span>
      }
    </div>
    <div class="invitation">
      <div>
        <small class="muted">"They join with this code"</small>
        <strong class="code">{roster.code}</strong>
      </div>
      <button
        class="ghost icon"
        aria-label="Copy the code"
        on.click={if await Clipboard.write(roster.code) { toasts.show("The code is copied.") }}
      >
        <Icon name={icons.clipboard_copy}/>
      </button>
    </div>
    <button
      class="ghost small"
      on.click={
        if await dialog.confirm(
          "Replace the code {roster.code}?",
          detail: "Nobody can join with it after that. Those who have joined stay in the class.",
          accept: "Replace",
          is_destructive: true,
        ) {
          await Server.roster.replace_code(class_id, @decision.seen)
        }
      }
    >
      <Icon name={icons.refresh_cw}/>
      "Replace the code"
    </button>
    if @trainees.is_empty() { <p class="muted">"Nobody has joined yet."</p> }
    <ul class="list">
      for trainee in @trainees {
        <TraineeRow class_id={class_id} trainee={trainee} is_round_open={is_round_open}/>
      }
    </ul>
  </aside>
}

fn by_name(trainees: List<Trainee>) -> List<Trainee> {
  var sorted = trainees
  locale.sort_by(edit sorted, trainee => trainee.name)
  sorted.sorted_by(trainee => trainee.is_removed)
}

view TraineeRow(class_id: Text, trainee: Trainee, is_round_open: Bool) {
  live verb = if trainee.is_removed { "Restore" } else { "Remove" }

  // Two trainees may have the same name.
  live who = "{trainee.name} ({trainee.email})"

  <li>
    <Avatar name={trainee.name}/>
    <div class="trainee">
      {trainee.name}
      <small class="email">{trainee.email}</small>
      if trainee.is_removed {
        <small>"Removed"</small>
      } else if is_round_open {
        <small>
          <span class="status" class.success={trainee.has_handed_in}>
            if trainee.has_handed_in { "Handed in" } else { "Not handed in" }
          </span>
        </small>
      }
    </div>
    <button
      class="ghost small"
      aria-label="{@verb} {@who}"
      on.click={
        if trainee.is_removed {
          await Server.roster.set_removed(class_id, trainee.id, false)
        } else if await dialog.confirm("Remove {@who}?", accept: "Remove", is_destructive: true) {
          await Server.roster.set_removed(class_id, trainee.id, true)
        }
      }
    >
      {@verb}
    </button>
  </li>
}
