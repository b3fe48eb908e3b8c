// Lemmas about the starting recipe that on_record.stet defines.
import ../share/acceptable { is_batch_of }
import ../share/mix { Mix }
import ./on_record {
  authors, costliest, counted_mix, is_costliest, is_sound, own_mix, recipe, starting_mix,
}
import ./state { State }

pub proof fn own_mix_is_last(db: State, class_id: Str, number: Int, trainee_id: Str) {
  claim every last in 0..number + 1 {
    if every later in last + 1..number + 1 {
      db.recipes.row((class_id, later, trainee_id)) is none
    } {
      own_mix(db, class_id, number, trainee_id) == own_mix(db, class_id, last, trainee_id)
    }
  }

  if number > 0 { own_mix_is_last(db, class_id, number - 1, trainee_id) }
}

pub proof fn finds_costliest(db: State, class_id: Str, number: Int) {
  claim is_costliest(db, class_id, number, costliest(db, class_id, number, authors(db)))
}

// A tie is always broken.
proof fn only_one_is_costliest(db: State, class_id: Str, number: Int, one: Mix?, other: Mix?) {
  require is_costliest(db, class_id, number, one) and is_costliest(db, class_id, number, other)
  claim one == other
}

pub proof fn is_chosen(db: State, class_id: Str, number: Int, found: Mix?) {
  require number >= 1 and starting_mix(db, class_id, number - 1) is none
  require is_costliest(db, class_id, number, found)
  claim starting_mix(db, class_id, number) == found

  finds_costliest(db, class_id, number)
  only_one_is_costliest(db, class_id, number, found, costliest(db, class_id, number, authors(db)))
}

pub proof fn stays_chosen(db: State, class_id: Str, number: Int, later: Int) {
  require number <= later and starting_mix(db, class_id, number) is not none
  claim starting_mix(db, class_id, later) == starting_mix(db, class_id, number)

  if number < later { stays_chosen(db, class_id, number, later - 1) }
}

// ## Only a class's rounds so far bear on its batches

pub spec fn agree_up_to(a: State, b: State, class_id: Str, last: Int) -> Bool {
  every number in 1..last + 1 {
    a.rounds.row((class_id, number)) == b.rounds.row((class_id, number)) and every id: Text {
      recipe(a, class_id, number, id) == recipe(b, class_id, number, id)
    }
  }
}

pub proof fn same_own_mixes(a: State, b: State, class_id: Str, number: Int) {
  require agree_up_to(a, b, class_id, number)
  claim every id: Text {
    own_mix(a, class_id, number, id) == own_mix(b, class_id, number, id)
  }

  if number > 0 { same_own_mixes(a, b, class_id, number - 1) }
}

pub proof fn same_starting_mix(a: State, b: State, class_id: Str, number: Int) {
  require agree_up_to(a, b, class_id, number)
  claim starting_mix(a, class_id, number) == starting_mix(b, class_id, number)

  if number > 0 {
    same_starting_mix(a, b, class_id, number - 1)
    same_own_mixes(a, b, class_id, number)
    finds_costliest(a, class_id, number)
    prove every id: Text {
      counted_mix(a, class_id, number, id) == counted_mix(b, class_id, number, id)
    }

    if starting_mix(a, class_id, number - 1) is none {
      is_chosen(b, class_id, number, starting_mix(a, class_id, number))
    }
  }
}

// In a sound class, every round before one that has opened is closed.
pub proof fn earlier_rounds_are_closed(db: State, class_id: Str, number: Int) {
  require is_sound(db) and db.rounds.row((class_id, number)) is not none
  claim every earlier in 1..number { db.rounds.row((class_id, earlier))?.is_closed == true }

  if number > 1 { earlier_rounds_are_closed(db, class_id, number - 1) }
}

pub proof fn held_mixes_fit(db: State, class_id: Str, number: Int) {
  require is_sound(db)
  claim every id: Text {
    is_batch_or_none(db, class_id, own_mix(db, class_id, number, id))
  }

  claim is_batch_or_none(db, class_id, starting_mix(db, class_id, number))

  if number > 0 { held_mixes_fit(db, class_id, number - 1) }
}

pub spec fn is_batch_or_none(db: State, class_id: Str, held: Mix?) -> Bool {
  if held is some(mix) {
    db.classes.row(class_id) is some(class) and is_batch_of(class.feed, mix)
  } else {
    true
  }
}
