// A trainee's own recipe for the round that's open.
import calls { Edit, Seen }
import server/backend { Tx, User }
import server/private_rows { Private }
import ../share/feed { Feed, Kilograms }
import ../share/mix { fault_in, Mix }
import ../share/wording { explain }
import ./access { Viewer }
import ./rounds
import ./state { Remark, State, Terms }

pub data Recipe { mix: Mix, note: Remark }

// What a trainee works from. `last` is the mix that they began the round with, if they had one.
// `is_given` says that it's the class's starting recipe. `recipe` is what they've handed in, or
// else what they start editing.
pub data Bench { number: Int, last: Mix?, is_given: Bool, recipe: Recipe, is_handed_in: Bool }

// Returns none if the user has nothing to work on.
export query bench(user: User, db: State, id: Text) -> Bench? {
  viewer = access.viewer(db, user, id)
  number = db.round_count(id)
  round = try db.rounds.get((id, number))
  if round.is_closed or viewer.runs_class { none } else { bench_for(db, viewer, number) }
}

fn bench_for(db: State, viewer: Viewer, number: Int) -> Bench {
  own = access.last_mix(db, viewer, number, viewer.user_id)
  last = own else db.given_in(viewer.class_id, number)
  saved = access.recipe(db, viewer, number, viewer.user_id)
  handed_in = saved.map(it => Recipe { mix: it.mix, note: it.note })
  start = Recipe { mix: last else empty_mix(viewer.class.feed), note: "" }
  is_given = own is none and last is not none
  Bench {
    number,
    last,
    is_given,
    is_handed_in: handed_in is not none,
    recipe: handed_in else start,
  }
}

fn empty_mix(feed: Feed) -> Mix { List.filled(feed.ingredients.size, Kilograms(0)) }

// Replaces anything that the trainee has handed in for this round. `terms` are those that they saw.
export mutation hand_in(
  edit db: State,
  edit tx: Tx,
  id: Text,
  number: Int,
  terms: Seen<Terms>,
  change: Edit<Recipe>,
) -> Recipe {
  viewer = access.trainee(db, tx, id)
  round = rounds.open_round(db, id, number, tx.now)
  verb = if terms.value.prices == round.terms.prices { "changed" } else { "corrected" }
  terms.check_unchanged(
    round.terms,
    message: "The senior has {verb} this round. Look it over, and hand in again.",
  )

  (feed, allowance) = (viewer.class.feed, round.terms.allowance)
  current = bench_for(db, viewer, number)
  recipe = change.over(current.recipe)
  if fault_in(feed, recipe.mix, current.last, allowance) is some(fault) {
    fail calls.invalid(explain(fault, feed, recipe.mix, allowance))
  }

  saved = state.Recipe { mix: recipe.mix, note: recipe.note }
  db.recipes.put((id, number, tx.user_id), Private(tx.user_id, saved))
  recipe
}
