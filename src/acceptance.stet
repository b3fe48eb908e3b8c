// A server that refused every recipe would keep all of `State.rules`, so this proves that a good
// one is saved. Nothing calls it.
import calls { Edit, Seen }
import server/backend { Tx, User }
import ../share/acceptable { is_acceptable }
import ./on_record
import ./recipes { Recipe }
import ./starting_proof
import ./state { State }

// A trainee of any role opens their bench while the latest round is open, and hands in an
// acceptable recipe. Neither call is refused or panics, and just that recipe is saved, in their
// name.
pub fn a_good_recipe_is_saved(
  edit db: State,
  edit tx: Tx,
  user: User,
  id: Text,
  number: Int,
  recipe: Recipe,
) -> ProofOnly<Bool> fails nothing {
  proved require on_record.is_sound(db) and user.id == tx.user_id and user.role == tx.role
  proved require on_record.has_right_openings(db) and db.openings.row((id, number)) is not none
  proved require db.enrollments.row((id, user.id))?.is_removed == false
  proved require db.classes.row(id) is some(class)
    and number == db.rounds.count_under(id)
    and db.rounds.row((id, number)) is some(latest)
    and not latest.is_closed
    and not latest.is_overdue(tx.now)
    and is_acceptable(
      class.feed,
      recipe.mix,
      on_record.held_mix(db, id, number - 1, user.id),
      latest.terms.allowance,
    )
  claim result
  claim never panics

  proof starting_proof.earlier_rounds_are_closed(db, id, number)
  proof starting_proof.held_mixes_fit(db, id, number - 1)
  prove every earlier in 1..number { db.rounds.row((id, earlier))?.is_closed == true }
  prove db.openings.row((id, number))?.starting_mix == on_record.starting_mix(db, id, number - 1)
  before = copy db.recipes
  bench = (recipes.bench(user, db, id) catch _ { none }) else return proof_only(false)
  prove bench.last == on_record.held_mix(db, id, number - 1, user.id)
  round = db.rounds.get((id, bench.number)) else return proof_only(false)
  prove bench.number == number
  (terms, change) = (Seen.of(round.terms), Edit.of(bench.recipe, recipe))
  _ = recipes.hand_in(edit db, edit tx, id, bench.number, terms, change) catch _ {
    return proof_only(false)
  }

  proof_only(
    on_record.recipe(db, id, number, user.id)
        == some(state.Recipe { mix: recipe.mix, note: recipe.note })
      and db.recipes.differs_only_at(before, (id, number, user.id))
  )
}
