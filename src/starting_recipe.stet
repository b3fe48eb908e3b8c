// The recipe that a class gives to each trainee who has none of their own. It's worked out afresh
// from the rounds that have closed, so it can't change, and can't tell of an open round's recipes.
import server/rules
import ../share/feed { Money }
import ../share/mix { cost_of, Mix }
import ./access { Viewer }
import ./on_record
import ./starting_proof
import ./state { database, Opening, Round, State }

// `number` is the round that it's first given in.
pub data StartingRecipe { number: Int, mix: Mix }

// Finding it walks a table, and no proof rules out a panic in a walk. So each round saves it as it
// opens, and handing in only has to look it up.
pub fn record(edit db: State, class_id: Str, number: Int) {
  opening = opening_for(db, access.onlooker(db, class_id), number)
  db.openings.insert((class_id, number), opening)
}

pub fn opening_for(db: State, viewer: Viewer, number: Int) -> Opening {
  Opening { starting_mix: find(db, viewer, number)?.mix }
}

// For the rounds that an earlier release left open.
pub fn record_missing() {
  for class_id in database.state().classes.all().keys() {
    database.change(rules.no_caller(), (db, _) => {
      key = (copy class_id, db.round_count(class_id))
      if db.rounds.get(key)?.is_closed == false and not db.openings.has(key) {
        record(edit db, class_id, key.1)
      }
    })
  }
}

// Returns the starting recipe that the class had when it began round `next`, if it had one.
pub inline fn find(db: State, viewer: Viewer, next: Int) -> StartingRecipe? {
  spec class_id = viewer.class_id

  claim if result is some(found) { 1 <= found.number < next }
  claim every number in 0..next {
    on_record.starting_mix(db, class_id, number)
      == if result is some(found) and found.number <= number { some(found.mix) } else { none }
  }

  // These are all the rounds that it looks at.
  claim every number in 1..next {
    number > (result?.number else next) or db.rounds.row((class_id, number))?.is_closed == true
  }

  for number in 1..next {
    invariant every earlier in 0..number { on_record.starting_mix(db, class_id, earlier) is none }
    invariant every earlier in 1..number { db.rounds.row((class_id, earlier))?.is_closed == true }

    round = db.rounds.get((viewer.class_id, number)) else panic("a class's rounds have no gaps")
    if not round.is_closed { panic("a round opens after the one before has closed") }
    costliest = costliest_in(db, viewer, number, round)
    proof starting_proof.is_chosen(db, class_id, number, costliest)
    mix = costliest else continue
    prove every later in number..next { on_record.starting_mix(db, class_id, later) == mix } by {
      starting_proof.stays_chosen(db, class_id, number, later)
    }

    return StartingRecipe { number, mix }
  }

  none
}

// Of recipes that cost the same, this takes the one with most of the first ingredient, and so on.
inline fn costliest_in(db: State, viewer: Viewer, number: Int, round: Round) -> Mix? {
  spec class_id = viewer.class_id

  proved require number >= 1 and db.rounds.row((class_id, number)) == round
  claim on_record.is_costliest(db, class_id, number, result)

  (authors, prices) = (db.authors_up_to(viewer.class_id, number), round.terms.prices)
  var costliest: (Money, Mix)? = none
  for done, id in authors {
    invariant if costliest is some((cost, mix)) {
      cost.units == on_record.cents_for(mix, prices)
        and any author: Text { on_record.counted_mix(db, class_id, number, author) == mix }
    }

    invariant every i in 0..done {
      on_record.is_no_dearer(db, class_id, number, authors[i], costliest?.1)
    }

    if round.removed_ids.has(id) { continue }
    mix = access.last_mix(db, viewer, number + 1, id) else continue
    priced = (cost_of(mix, prices), copy mix)
    if costliest is some(best) and best >= priced { continue }
    costliest = priced
  }

  costliest?.1
}
