// Where a senior runs a class: the open round or the form for the next, beside the trainees.
import calls
import drafts
import editing { Draft }
import widgets/dialog
import ../../share/feed { Feed, Price }
import ../../src/classes { Overview }
import ../../src/roster
import ../../src/rounds { Plan, ShownRound, Terms }
import ./market { prices_before, MarketTable }
import ./plan_fields { PlanFields }
import ./roster_panel { RosterPanel }
import ./round_banner { RoundBanner }

const usual_allowance = 10

pub view Desk(overview: Overview, rounds: List<ShownRound>) {
  live loaded_roster = Server.roster.get(overview.id)

  <div class="with-aside">
    <div class="stack">
      if rounds.last() is some(round) and not round.is_closed {
        <OpenRound
          key={round.number}
          overview={overview}
          round={round}
          before={prices_before(round.number, overview.feed, rounds)}
        />
      } else if overview.stage is :finished {
        <p class="empty">"Resume the class to set up another round."</p>
      } else {
        <NextRoundForm
          key={next_round_key(overview.feed, rounds)}
          overview={overview}
          rounds={rounds}
        />
      }
    </div>
    if @loaded_roster is some(roster) {
      <RosterPanel
        class_id={overview.id}
        roster={roster}
        is_round_open={rounds.last()?.is_closed == false}
      />
    }
  </div>
}

// Prices go by position, so the form starts over if the ingredients change, as they can before
// round 1. Otherwise a price that was typed for one would pass to another.
fn next_round_key(feed: Feed, rounds: [ShownRound]) -> Text {
  "round {rounds.size + 1} of {feed.ingredients.map(it => it.name).join("\n")}"
}

view NextRoundForm(overview: Overview, rounds: List<ShownRound>) {
  live number = rounds.size + 1
  live before = prices_before(@number, overview.feed, rounds)
  live allowance = rounds.last()?.plan.terms.allowance else usual_allowance
  live suggested = Plan {
    terms: Terms { prices: @before, allowance: @allowance, news: "" },
    deadline: none,
  }

  live decision = calls.deciding_on(overview.feed)

  // Opening round 1 fixes the feed, so it waits for changes that any of this browser's tabs holds.
  live unsaved_feed = drafts.all.first_where(
    it => @number == 1 and it.path.starts_with("/classes/{overview.id}/feed")
  )

  // allow(unchecked-edit): Opening a round adds one, and the server refuses a number that's taken.
  var draft = Draft.of(@suggested)

  <form
    class="card"
    edits={edit @draft}
    key={next_round_key(overview.feed, rounds)}
    on.submit={await Server.rounds.open(overview.id, @number, @decision.seen, form)}
  >
    <hgroup>
      <h2>"Set up round {@number}"</h2>
      <p>
        if @number == 1 {
          "Trainees compose their first batch freely. Opening this round fixes the feed."
        } else {
          "Trainees see nothing of this until you open the round."
        }
      </p>
    </hgroup>
    if @unsaved_feed is some(unsaved) {
      <p class="alert warning" role="status">
        <span>
          "The feed has unsaved changes, so round 1 can't open until you save or discard them. "
          <a href={Href.on_this_site(unsaved.path)}>"Go to the feed"</a>
        </span>
      </p>
    }
    <drafts.Autosave name={next_round_key(overview.feed, rounds)}/>
    <PlanFields
      class_id={overview.id}
      feed={overview.feed}
      number={@number}
      before={@before}
      plan={edit @draft}
    />
    if @unsaved_feed is not none {
      <p class="muted">"Save or discard the feed's changes first."</p>
    }
    <footer>
      <button class="primary" disabled={@unsaved_feed is not none}>"Open round {@number}"</button>
    </footer>
  </form>
}

view OpenRound(overview: Overview, round: ShownRound, before: List<Price>) {
  var is_correcting = false

  <RoundBanner round={round} is_free={round.number == 1}>
    if not @is_correcting {
      <button on.click={@is_correcting = true}>"Edit round"</button>
      <button class="primary" on.click={await close_after_asking(overview.id, round.number)}>
        "Close round {round.number}"
      </button>
    }
  </RoundBanner>
  if @is_correcting {
    <CorrectionForm
      overview={overview}
      round={round}
      before={before}
      on.close={@is_correcting = false}
    />
  } else {
    <MarketTable feed={overview.feed} round={round} before={before}/>
  }
}

fn correction_name(number: Int) -> Text { "correction of round {number}" }

fn close_after_asking(class_id: Text, number: Int) {
  detail = "Every recipe is then shown to the class. Anyone who hasn't handed in keeps their last "
    + "one. Anyone with none is given the costliest."
  warning = if drafts.exists(correction_name(number)) {
    "You have unsaved changes to this round, which can't be saved once it has closed. "
  } else {
    ""
  }

  if await dialog.confirm(
    "Close round {number}?",
    detail: warning + detail,
    accept: "Close and reveal",
  ) {
    await Server.rounds.close(class_id, number)
  }
}

view CorrectionForm(overview: Overview, round: ShownRound, before: List<Price>, on.close) {
  var draft = Draft.of(round.plan)

  <form
    class="card"
    edits={edit @draft}
    key={round.number}
    on.submit={
      await Server.rounds.correct(overview.id, round.number, form)
      on.close()
    }
  >
    <p class="muted">
      "Recipes that are in stay in, at the new prices. The allowance can't change once one is in, "
      "and nothing can once the round closes."
    </p>
    <drafts.Autosave name={correction_name(round.number)}/>
    <PlanFields
      class_id={overview.id}
      feed={overview.feed}
      number={round.number}
      before={before}
      plan={edit @draft}
    />
    <footer>
      <button
        type="button"
        on.click={
          form.reset()
          on.close()
        }
      >
        "Cancel"
      </button>
      <button class="primary">"Save round"</button>
    </footer>
  </form>
}
