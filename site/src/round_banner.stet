// What an open round asks of the class.
import icons { Icon }
import locale
import widgets/relative_time { RelativeTime }
import ../../src/rounds { ShownRound }

// `is_free` is for a first recipe, which has no allowance. `children` are the buttons.
pub view RoundBanner(round: ShownRound, is_free: Bool, children: view()) {
  live terms = round.plan.terms

  <div class="round-banner">
    <div class="stack">
      <h2>"Round {round.number} is open"</h2>
      if not @terms.news.is_blank() { <p class="news">{@terms.news}</p> }
      <p class="facts">
        <span>
          <Icon name={icons.arrow_left_right}/>
          if is_free {
            "A first recipe has no swap limit"
          } else {
            "Swap up to {@terms.allowance} kg"
          }
        </span>
        <span>
          <Icon name={icons.clock}/>
          if round.plan.deadline is some(deadline) {
            <span>"Closes "<RelativeTime at={deadline}/>", on {locale.date_time(deadline)}"</span>
          } else {
            "Open until the senior closes it"
          }
        </span>
      </p>
    </div>
    <div class="row">children()</div>
  </div>
}
