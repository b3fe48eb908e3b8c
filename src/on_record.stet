// What the saved rows say, with nothing hidden. Claims are stated in these terms, and nothing here
// runs.
import server/private_rows
import ../share/acceptable { is_batch_of }
import ../share/mix { Mix }
import ./state { Recipe, State }

// What's true of every saved row. `State.invariants` proves that each change keeps it so.
pub spec fn is_sound(db: State) -> Bool { has_sound_rounds(db) and has_sound_recipes(db) }

spec fn has_sound_rounds(db: State) -> Bool {
  every class_id: Text {
    every number: Int {
      if db.rounds.row((class_id, number)) is some(round) {
        db.classes.row(class_id) is some(class)
          and round.terms.prices.size == class.feed.ingredients.size
          and is_batch_of(class.feed, round.benchmark)
          and db.rounds.row((class_id, 1)) is not none
          and (number == 1
            or (number > 1 and db.rounds.row((class_id, number - 1))?.is_closed == true))
      }
    }
  }
}

spec fn has_sound_recipes(db: State) -> Bool {
  every class_id: Text {
    every number: Int {
      every trainee_id: Text {
        if db.recipes.row((class_id, number, trainee_id)) is some(stored) {
          stored.owner == trainee_id
            and db.rounds.row((class_id, number)) is not none
            and db.classes.row(class_id) is some(class)
            and recipe(db, class_id, number, trainee_id) is some(saved)
            and is_batch_of(class.feed, saved.mix)
        }
      }
    }
  }
}

pub spec fn recipe(db: State, class_id: Str, number: Int, trainee_id: Str) -> Recipe? {
  stored = try db.recipes.row((class_id, number, trainee_id))
  stored.read(private_rows.read_as(stored.owner))
}

// The mix that a trainee began a round with.
pub spec fn last_mix(db: State, class_id: Str, number: Int, trainee_id: Str) -> Mix? {
  earlier = try db.last_handed_in(class_id, number, trainee_id)
  recipe(db, class_id, earlier, trainee_id)?.mix
}
