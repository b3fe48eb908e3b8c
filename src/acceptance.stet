// A server that refused every recipe and correction would keep all of `State.rules`, so this proves
// that a good one is saved. Nothing calls it.
import calls { Edit, Seen }
import server/backend { Staff, Tx, User }
import ../share/acceptable { is_acceptable }
import ../share/feed { Price }
import ./on_record
import ./recipes { Recipe }
import ./rounds { Plan }
import ./starting_proof
import ./state { Remark, State, Terms }

// A trainee of any role opens their bench while the latest round is open, and hands in an
// acceptable recipe. Neither call is refused or panics, and just that recipe is saved, in their
// name.
pub fn a_good_recipe_is_saved(
  edit db: State,
  edit tx: Tx,
  user: User,
  id: Text,
  number: Int,
  recipe: Recipe,
) -> ProofOnly<Bool> fails nothing {
  proved require on_record.is_sound(db) and user.id == tx.user_id and user.role == tx.role
  proved require on_record.has_right_openings(db) and db.openings.row((id, number)) is not none
  proved require db.enrollments.row((id, user.id))?.is_removed == false
  proved require db.classes.row(id) is some(class)
    and number == db.rounds.count_under(id)
    and db.rounds.row((id, number)) is some(latest)
    and not latest.is_closed
    and not latest.is_overdue(tx.now)
    and is_acceptable(
      class.feed,
      recipe.mix,
      on_record.held_mix(db, id, number - 1, user.id),
      latest.terms.allowance,
    )
  claim result
  claim never panics

  proof starting_proof.earlier_rounds_are_closed(db, id, number)
  proof starting_proof.held_mixes_fit(db, id, number - 1)
  prove every earlier in 1..number { db.rounds.row((id, earlier))?.is_closed == true }
  prove db.openings.row((id, number))?.starting_mix == on_record.starting_mix(db, id, number - 1)
  before = copy db.recipes
  bench = (recipes.bench(user, db, id) catch _ { none }) else return proof_only(false)
  prove bench.last == on_record.held_mix(db, id, number - 1, user.id)
  round = db.rounds.get((id, bench.number)) else return proof_only(false)
  prove bench.number == number
  (terms, change) = (Seen.of(round.terms), Edit.of(bench.recipe, recipe))
  _ = recipes.hand_in(edit db, edit tx, id, bench.number, terms, change) catch _ {
    return proof_only(false)
  }

  proof_only(
    on_record.recipe(db, id, number, user.id)
        == some(state.Recipe { mix: recipe.mix, note: recipe.note })
      and db.recipes.differs_only_at(before, (id, number, user.id))
  )
}

// Whoever runs a class sends new prices and news for its open round, whatever has been handed in.
// They're saved, and no recipe or other round changes.
pub fn a_correction_is_saved(
  edit db: State,
  edit tx: Tx,
  staff: Staff,
  id: Text,
  number: Int,
  prices: List<Price>,
  news: Remark,
) -> ProofOnly<Bool> fails nothing {
  proved require on_record.is_sound(db) and on_record.runs_class(db, id, tx.user_id, tx.role)
  proved require db.classes.row(id)?.feed.ingredients.size == prices.size
  proved require number == db.rounds.count_under(id)
    and db.rounds.row((id, number)) is some(latest)
    and not latest.is_closed
    and not latest.is_overdue(tx.now)
  claim result

  before = copy db
  round = db.rounds.get((id, number)) else return proof_only(false)
  shown = Plan { terms: round.terms, deadline: round.deadline }
  terms = Terms { ..round.terms, prices, news }
  change = Edit.of(shown, Plan { ..shown, terms: copy terms })
  _ = rounds.correct(staff, edit db, edit tx, id, number, change) catch _ {
    return proof_only(false)
  }

  proof_only(
    db.rounds.row((id, number))?.terms == terms
      and db.rounds.differs_only_at(before.rounds, (id, number))
      and identical(db.recipes, before.recipes)
  )
}
