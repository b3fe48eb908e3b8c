// What a senior can do to a class as a whole.
import calls
import editing { Draft }
import icons { Icon }
import router
import widgets/dialog
import ../../src/classes { Overview, Title }
import ./layout { Field }

pub view ClassActions(overview: Overview) {
  var is_renaming = false
  live decision = calls.deciding_on(overview.title)

  <div class="row">
    <button class="ghost" on.click={@is_renaming = true}>
      <Icon name={icons.pencil}/>"Rename"
    </button>
    match overview.stage {
      :setting_up => {
        <button
          class="ghost"
          on.click={
            if await dialog.confirm(
              "Delete {overview.title}?",
              accept: "Delete",
              is_destructive: true,
            ) {
              await Server.classes.delete(overview.id, @decision.seen)
              router.replace("/")
            }
          }
        >
          <Icon name={icons.trash_2}/>
          "Delete class"
        </button>
      }
      :between_rounds => {
        <button class="ghost" on.click={await Server.classes.set_finished(overview.id, true)}>
          <Icon name={icons.flag}/>
          "Finish class"
        </button>
      }
      :finished => {
        <button on.click={await Server.classes.set_finished(overview.id, false)}>
          "Resume class"
        </button>
      }
      :round_open => {}
    }
  </div>
  if @is_renaming {
    <RenameDialog class_id={overview.id} title={overview.title} on.close={@is_renaming = false}/>
  }
}

view RenameDialog(class_id: Text, title: Title, on.close) {
  var draft = Draft.of(title)

  <dialog.Dialog aria-label="Rename the class" on.close={on.close()}>
    <form
      edits={edit @draft}
      key={class_id}
      on.submit={
        await Server.classes.rename(class_id, form)
        on.close()
      }
    >
      <Field label="Name of the class" value={edit @draft} required autofocus/>
      <footer>
        <button type="button" on.click={on.close()}>"Cancel"</button>
        <button class="primary">"Save name"</button>
      </footer>
    </form>
  </dialog.Dialog>
}
