// A server that refused every recipe would keep all of `State.rules`, so this proves that a good
// one is saved. Nothing calls it.
import calls { Edit, Seen }
import server/backend { Tx, User }
import server/store
import ../share/acceptable { is_acceptable }
import ../share/feed { max_ingredients }
import ../share/mix { Mix }
import ./access { Viewer }
import ./on_record
import ./recipes { Recipe }
import ./starting_proof
import ./starting_recipe
import ./state { State }

// A trainee of any role opens their bench while the latest round is open, and hands in an
// acceptable recipe. Neither call is refused or panics, and just that recipe is saved, in their
// name.
pub fn a_good_recipe_is_saved(
  edit db: State,
  edit tx: Tx,
  user: User,
  id: Text,
  number: Int,
  recipe: Recipe,
) -> ProofOnly<Bool> fails nothing {
  proved require on_record.is_sound(db) and user.id == tx.user_id and user.role == tx.role
  proved require db.enrollments.row((id, user.id))?.is_removed == false
  proved require db.classes.row(id) is some(class)
    and number == db.rounds.count_under(id)
    and db.rounds.row((id, number)) is some(latest)
    and not latest.is_closed
    and not latest.is_overdue(tx.now)
    and is_acceptable(
      class.feed,
      recipe.mix,
      on_record.held_mix(db, id, number - 1, user.id),
      latest.terms.allowance,
    )
  claim result

  // These find the recipe that the trainee began with, and the function below covers them.
  claim never panics except [
    access.last_mix, starting_recipe.find, starting_recipe.costliest_in, mix.cost_of,
    store.panic_too_many_rows, store.panic_key_has_wrong_type,
  ]

  before = copy db.recipes
  bench = (recipes.bench(user, db, id) catch _ { none }) else return proof_only(false)
  prove bench.last == on_record.held_mix(db, id, number - 1, user.id)
  round = db.rounds.get((id, bench.number)) else return proof_only(false)
  (terms, change) = (Seen.of(round.terms), Edit.of(bench.recipe, recipe))
  _ = recipes.hand_in(edit db, edit tx, id, bench.number, terms, change) catch _ {
    return proof_only(false)
  }

  proof_only(
    on_record.recipe(db, id, number, user.id)
        == some(state.Recipe { mix: recipe.mix, note: recipe.note })
      and db.recipes.differs_only_at(before, (id, number, user.id))
  )
}

// Finding the starting recipe walks a table, and no proof rules out the store's checks on a walk.
pub fn a_last_recipe_is_found(db: State, viewer: Viewer, number: Int) -> Mix? {
  spec id = viewer.class_id

  proved require on_record.is_sound(db) and db.rounds.row((id, number)) is not none
  claim never panics except [store.panic_too_many_rows, store.panic_key_has_wrong_type]

  proof starting_proof.earlier_rounds_are_closed(db, id, number)
  prove every n in 1..number {
    db.rounds.row((id, n)) is some(round)
      and round.is_closed
      and round.terms.prices.size <= max_ingredients
      and every author: Text {
        if on_record.own_mix(db, id, n, author) is some(own) { own.size == round.terms.prices.size }
      }
  } by {
    starting_proof.own_mixes_fit(db, id, n)
  }

  access.last_mix(db, viewer, number, viewer.user_id)
    else starting_recipe.find(db, viewer, number)?.mix
}
