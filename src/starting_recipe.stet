// The recipe that a class gives to each trainee who has none of their own. It's worked out afresh
// from the rounds that have closed, so it can't change, and can't tell of an open round's recipes.
import ../share/mix { cost_of, Mix }
import ./access { Viewer }
import ./state { State }

// `number` is the round that it's first given in.
pub data StartingRecipe { number: Int, mix: Mix }

pub fn find(db: State, viewer: Viewer) -> StartingRecipe? {
  for number in 1..db.closed_count(viewer.class_id) + 1 {
    if costliest_in(db, viewer, number) is some(mix) { return StartingRecipe { number, mix } }
  }

  none
}

// Of recipes that cost the same, this takes the one with most of the first ingredient, and so on.
fn costliest_in(db: State, viewer: Viewer, number: Int) -> Mix? {
  round = db.rounds.get((viewer.class_id, number)) else panic("it was counted as closed")
  counted = db.authors_up_to(viewer.class_id, number).filter(id => not round.removed_ids.has(id))
  mixes = counted.filter_map(id => access.last_mix(db, viewer, number + 1, id))
  mixes.max_by(mix => (cost_of(mix, round.terms.prices), copy mix))
}
