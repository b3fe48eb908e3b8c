// What a visitor sees: how the exercise goes, and the sign-in form.
import icons { Icon }
import ./sign_in { SignInForm }

pub view Welcome() {
  <main class="welcome">
    <div class="stack">
      <Icon name={icons.wheat} class="emblem"/>
      <h1>"Rework the Ration"</h1>
      <p class="lead">"Keep one feed recipe going while the market moves under it."</p>
      <ol>
        <li>
          <strong>"Compose"</strong>" a 100 kg batch that meets the protein and fiber limits."
        </li>
        <li><strong>"Rework"</strong>" it as prices change, a few kilograms at a time."</li>
        <li><strong>"Compare"</strong>" your running cost with the class's after each round."</li>
      </ol>
    </div>
    <SignInForm/>
  </main>
}
