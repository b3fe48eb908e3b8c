// The first screen, which lists someone's classes.
import icons { Icon }
import router
import widgets/dialog
import ../../src/account
import ../../src/classes { Overview }
import ../../src/roster
import ./layout { Field, Shell }

view HomeScreen() at "/" in Shell {
  live my_classes = await Server.classes.mine()
  live is_senior = await Server.account.is_senior()
  var is_starting = false

  <title>"Your classes"</title>
  <header>
    <h1>"Your classes"</h1>
    if @is_senior {
      <button class="primary" on.click={@is_starting = true}>
        <Icon name={icons.plus}/>
        "New class"
      </button>
    }
  </header>
  if @my_classes.is_empty() {
    <p class="empty">
      if @is_senior {
        "Start a class, and then give its code to your trainees."
      } else {
        "You aren't in a class yet. Ask your senior for its code."
      }
    </p>
  }
  <div class="class-cards">
    for overview in @my_classes { <ClassCard overview={overview}/> }
    <JoinForm/>
  </div>
  if @is_starting { <NewClassDialog on.close={@is_starting = false}/> }
}

view ClassCard(overview: Overview) {
  <article class="card stack class-card">
    <hgroup>
      <h2><a href="/classes/{overview.id}">{overview.title}</a></h2>
      <p>"{overview.feed.name} · led by {overview.senior}"</p>
    </hgroup>
    <div class="row"><StageBadges overview={overview}/></div>
  </article>
}

view StageBadges(overview: Overview) {
  match overview.stage {
    :setting_up => <span class="badge">"Not begun"</span>
    :between_rounds => <span class="badge">"Round {overview.closed_rounds} has closed"</span>
    :finished => <span class="badge">"Finished"</span>
    :round_open => {
      <span class="badge primary">"Round {overview.closed_rounds + 1} is open"</span>
      if overview.runs_class { return }
      if overview.has_handed_in {
        <span class="badge success">"Handed in"</span>
      } else {
        <span class="badge warning">"Not handed in"</span>
      }
    }
  }
}

view JoinForm() {
  <div class="card stack join-card">
    <h2>"Join a class"</h2>
    <form
      class="row"
      on.submit={
        id = await Server.roster.join(form)
        router.push("/classes/{id}")
      }
    >
      <div class="code-field">
        <input
          name="code"
          aria-label="Class code"
          placeholder="Class code"
          required
          autocomplete="off"
        />
      </div>
      <button>"Join class"</button>
    </form>
  </div>
}

view NewClassDialog(on.close) {
  <dialog.Dialog aria-label="Start a class" on.close={on.close()}>
    <form
      on.submit={
        id = await Server.classes.start(form)
        router.push("/classes/{id}/feed")
      }
    >
      <h2>"Start a class"</h2>
      <Field label="Name of the class" name="title" placeholder="Spring intake" required autofocus/>
      <label>
        "Feed to start from"
        <select name="example">
          <option value="pig_grower">"Pig grower"</option>
          <option value="laying_hen">"Laying hen mash"</option>
          <option value="dairy_concentrate">"Dairy concentrate"</option>
        </select>
      </label>
      <p class="muted">"You can change every ingredient and limit next."</p>
      <footer>
        <button type="button" on.click={on.close()}>"Cancel"</button>
        <button class="primary">"Create class"</button>
      </footer>
    </form>
  </dialog.Dialog>
}
