// Where a trainee composes or reworks a batch while a round is open.
import calls
import drafts
import editing { Draft }
import icons { Icon }
import ../../share/feed { batch_kg, Feed, Price }
import ../../share/mix { fault_in, Mix }
import ../../share/wording { explain }
import ../../src/recipes { Bench, Recipe }
import ../../src/rounds { Terms }
import ./gauges { Gauges, GaugeSummary }
import ./mix_table { MixTable }

// `before` has the last round's prices.
pub view Workbench(
  class_id: Text,
  feed: Feed,
  terms: Terms,
  is_repriced: Bool,
  before: List<Price>,
  bench: Bench,
) {
  var draft = Draft.of(bench.recipe)
  live decision = calls.deciding_on(terms)

  // The gauges count a field that's blank or half typed as nothing.
  live mix: Mix = @draft.mix.map(amount => amount.value() else 0)
  live first_unreadable = @draft.mix.find_where(amount => amount.value() is none)
  live is_changed = @draft.value() != bench.recipe

  // Why handing in would be refused, if it would.
  live objection: Text? = if @first_unreadable is some(position) {
    "Enter whole kilograms of {feed.ingredients[position].name}, from 0 to {batch_kg}."
  } else if fault_in(feed, @mix, bench.last, terms.allowance) is some(fault) {
    explain(fault, feed, @mix, terms.allowance)
  } else if @draft.note.value() is none {
    "Your reasoning is too long to hand in."
  } else {
    none
  }

  <form
    class="with-aside workbench"
    edits={edit @draft}
    key={bench.number}
    on.submit={await Server.recipes.hand_in(class_id, bench.number, @decision.seen, form)}
  >
    <div class="stack">
      <drafts.Autosave name="recipe for round {bench.number}"/>
      if is_repriced {
        <p class="repriced alert warning" role="status">"This round's prices were corrected."</p>
      }
      if not bench.is_handed_in { <StartingNotice bench={bench}/> }
      <GaugeSummary feed={feed} terms={terms} mix={@mix} last={bench.last}/>
      <MixTable
        feed={feed}
        prices={terms.prices}
        before={if bench.number > 1 { before } else { terms.prices }}
        last={bench.last}
        recipe={edit @draft}
      />
      <label>
        "Your reasoning, which the class reads once the round closes"
        <textarea placeholder="Optional" value={edit @draft.note}></textarea>
      </label>
    </div>
    <aside class="card stack">
      <Gauges feed={feed} terms={terms} mix={@mix} last={bench.last}/>
      if @objection is some(reason) {
        <p class="verdict alert warning" role="status">{reason}</p>
      } else if @is_changed {
        <p class="verdict alert" role="status">
          "This meets every limit, but isn't handed in yet."
        </p>
      } else if bench.is_handed_in {
        <p class="verdict alert success" role="status">
          "Handed in. Only you can see it, and you can change it until the round closes."
        </p>
      } else {
        <p class="verdict alert" role="status">
          "If you hand in nothing, you keep this recipe at the new prices."
        </p>
      }
      <button class="primary">"Hand in recipe"</button>
      if bench.last is some(last) and last != @mix {
        <button type="button" class="ghost" on.click={@draft.mix.set(last)}>
          <Icon name={icons.undo_2}/>
          "Back to last round's recipe"
        </button>
      }
    </aside>
  </form>
}

// For a trainee who has never handed in a recipe.
view StartingNotice(bench: Bench) {
  if bench.last is none {
    <p class="starting alert warning">
      "You have no recipe yet. If you hand in nothing, you're given the costliest recipe in the "
      "class when this round closes. You then pay for it, and swap from it within the allowance. "
      "If nobody has one, you pay the benchmark's cost."
    </p>
  } else if bench.is_given {
    <p class="starting alert">
      "You had no recipe of your own, so you were given the class's starting recipe. Your swaps "
      "are counted from it."
    </p>
  }
}
