// The first screen, which lists someone's classes.
import icons { Icon }
import widgets/dialog
import ../../src/account
import ../../src/classes { ListedClass }
import ./layout { Field, Shell }

view HomeScreen() at "/" in Shell {
  live my_classes = await Server.classes.mine()
  live is_senior = await Server.account.is_senior()
  var is_starting = false

  <title>"Your classes"</title>
  <header>
    <h1>"Your classes"</h1>
    if @is_senior {
      <button class="primary" on.click={@is_starting = true}>
        <Icon name={icons.plus}/>
        "New class"
      </button>
    }
  </header>
  if @my_classes.is_empty() {
    <p class="empty">"You have no classes yet."</p>
  }
  <div class="class-cards">
    for listed in @my_classes { <ClassCard listed={listed}/> }
  </div>
  if @is_starting { <NewClassDialog on.close={@is_starting = false}/> }
}

view ClassCard(listed: ListedClass) {
  <article class="card stack class-card">
    <h2>{listed.title}</h2>
    <p class="muted">"Led by {listed.senior}"</p>
  </article>
}

view NewClassDialog(on.close) {
  <dialog.Dialog aria-label="Start a class" on.close={on.close()}>
    <form
      on.submit={
        _ = await Server.classes.start(form)
        on.close()
      }
    >
      <h2>"Start a class"</h2>
      <Field label="Name of the class" name="title" placeholder="Spring intake" required autofocus/>
      <footer>
        <button type="button" on.click={on.close()}>"Cancel"</button>
        <button class="primary">"Create class"</button>
      </footer>
    </form>
  </dialog.Dialog>
}
