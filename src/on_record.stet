// What the saved rows say, with nothing hidden. Claims are stated in these terms, and nothing here
// runs.
import server/private_rows
import ../share/acceptable { is_acceptable, is_batch_of }
import ../share/feed { Feed, Kilograms, Price }
import ../share/mix { Mix }
import ./roles { Role }
import ./state { Reach, Recipe, Round, State }

// What's true of every saved row. `State.invariants` proves that each change keeps it so.
pub spec fn is_sound(db: State) -> Bool { has_sound_rounds(db) and has_sound_recipes(db) }

spec fn has_sound_rounds(db: State) -> Bool {
  every class_id: Text {
    every number: Int {
      if db.rounds.row((class_id, number)) is some(round) {
        db.classes.row(class_id) is some(class)
          and round.terms.prices.size == class.feed.ingredients.size
          and is_batch_of(class.feed, round.benchmark)
          and db.rounds.row((class_id, 1)) is not none
          and (number == 1
            or (number > 1 and db.rounds.row((class_id, number - 1))?.is_closed == true))
      }
    }
  }
}

spec fn has_sound_recipes(db: State) -> Bool {
  every class_id: Text {
    every number: Int {
      every trainee_id: Text {
        if db.recipes.row((class_id, number, trainee_id)) is some(stored) {
          stored.owner == trainee_id
            and db.rounds.row((class_id, number)) is not none
            and db.classes.row(class_id) is some(class)
            and recipe(db, class_id, number, trainee_id) is some(saved)
            and is_batch_of(class.feed, saved.mix)
        }
      }
    }
  }
}

// Best moves are only saved for a closed round, which would have accepted each of them.
// That's true of a new server and of older data, which have none, and `State.rules` keeps it so.
pub spec fn has_sound_reaches(db: State) -> Bool {
  every class_id: Text {
    every number: Int {
      if db.reaches.row((class_id, number)) is some(found) {
        db.classes.row(class_id) is some(class)
          and db.rounds.row((class_id, number)) is some(round)
          and round.is_closed
          and are_within_reach(class.feed, round, found)
      }
    }
  }
}

pub spec fn are_within_reach(feed: Feed, round: Round, found: [Reach]) -> Bool {
  opaque

  every reach in found {
    is_within_reach(feed, round.terms.prices, round.terms.allowance, round.benchmark, reach)
  }
}

pub spec fn is_within_reach(
  feed: Feed,
  prices: [Price],
  allowance: Kilograms,
  benchmark: Mix,
  reach: Reach,
) -> Bool {
  from = reach.from else return reach.to == benchmark
  reach.to == from
    or (is_acceptable(feed, reach.to, some(from), allowance)
      and cents_for(reach.to, prices) <= cents_for(from, prices))
}

// What a round saved as it opened is the starting recipe that the class had then. That's true of a
// new server and of older data, which have no such rows, and fairness.stet shows that it stays so.
pub spec fn has_right_openings(db: State) -> Bool {
  every class_id: Text {
    every number: Int {
      if db.openings.row((class_id, number)) is some(opening) {
        number >= 1
          and db.rounds.row((class_id, number)) is not none
          and opening.starting_mix == starting_mix(db, class_id, number - 1)
      }
    }
  }
}

// This doesn't ask `is_run_by`, so that a slip in that is noticed.
pub spec fn runs_class(db: State, class_id: Str, user_id: Str, rank: Int) -> Bool {
  has_role = rank >= Role.admin.rank()
    or (rank >= Role.senior.rank() and db.classes.row(class_id)?.senior_id == user_id)
  has_role and db.enrollments.row((class_id, user_id)) is none
}

pub spec fn recipe(db: State, class_id: Str, number: Int, trainee_id: Str) -> Recipe? {
  stored = try db.recipes.row((class_id, number, trainee_id))
  stored.read(private_rows.read_as(stored.owner))
}

// ## Batches and their costs, in cents
// None of these calls the code in starting_recipe.stet, ledger.stet or results.stet that they
// judge.

// The mix that a trainee had when a round closed, and so began the next one with.
pub spec fn held_mix(db: State, class_id: Str, number: Int, trainee_id: Str) -> Mix? {
  own_mix(db, class_id, number, trainee_id) else starting_mix(db, class_id, number)
}

// The last mix that a trainee handed in, for this round or an earlier one.
pub spec fn own_mix(db: State, class_id: Str, number: Int, trainee_id: Str) -> Mix? {
  claim if result is not none {
    any earlier in 1..number + 1 { db.recipes.row((class_id, earlier, trainee_id)) is not none }
  }

  if number < 1 { return none }
  recipe(db, class_id, number, trainee_id)?.mix else own_mix(db, class_id, number - 1, trainee_id)
}

// The class's starting recipe, if it had one once this round had closed.
pub spec fn starting_mix(db: State, class_id: Str, number: Int) -> Mix? {
  if number < 1 { return none }
  starting_mix(db, class_id, number - 1) else costliest(db, class_id, number, authors(db))
}

// Whoever has handed in a recipe in any class.
pub spec fn authors(db: State) -> List<Text> { db.recipes.entries().map(((key, _)) => key.2) }

// A trainee who stood removed when the round closed doesn't count toward the starting recipe.
pub spec fn counted_mix(db: State, class_id: Str, number: Int, trainee_id: Str) -> Mix? {
  round = try db.rounds.row((class_id, number))
  if round.removed_ids.has(trainee_id) { none } else { own_mix(db, class_id, number, trainee_id) }
}

// Whether this is one of the recipes that count in a round, and none of those is chosen over it.
// It's none just if there aren't any.
pub spec fn is_costliest(db: State, class_id: Str, number: Int, found: Mix?) -> Bool {
  (found is none or any id: Text { counted_mix(db, class_id, number, id) == found })
    and every id: Text { is_no_dearer(db, class_id, number, id, found) }
}

pub spec fn is_no_dearer(
  db: State,
  class_id: Str,
  number: Int,
  trainee_id: Str,
  than: Mix?,
) -> Bool {
  round = db.rounds.row((class_id, number)) else return true
  mix = counted_mix(db, class_id, number, trainee_id) else return true
  than is some(other) and not is_chosen_over(mix, other, round.terms.prices)
}

pub spec fn costliest(db: State, class_id: Str, number: Int, among: [Text]) -> Mix? {
  claim result is none or any id in among { counted_mix(db, class_id, number, id) == result }
  claim every id in among { is_no_dearer(db, class_id, number, id, result) }

  last = try among.last()
  others = costliest(db, class_id, number, among[..among.size - 1])
  if is_no_dearer(db, class_id, number, last, others) {
    others
  } else {
    counted_mix(db, class_id, number, last)
  }
}

// Of two that cost the same, it's the one with more of the first ingredient in which they differ.
pub spec fn is_chosen_over(mix: Mix, other: Mix, prices: [Price]) -> Bool {
  (cents, other_cents) = (cents_for(mix, prices), cents_for(other, prices))
  cents > other_cents or (cents == other_cents and mix > other)
}

pub spec fn cents_for(mix: [Kilograms], prices: [Price]) -> Int {
  range_list(0, min(mix.size, prices.size)).sum(i => mix[i] * prices[i].units)
}

// Everyone who has joined, including those who were then removed.
pub spec fn joined(db: State, class_id: Str) -> List<Text> {
  db.enrollments.keys_in(:under(class_id)).map(key => key.1)
}

// A trainee with no recipe pays for the benchmark.
pub spec fn cost(db: State, class_id: Str, number: Int, trainee_id: Str) -> Int {
  round = db.rounds.row((class_id, number)) else return 0
  cents_for(held_mix(db, class_id, number, trainee_id) else round.benchmark, round.terms.prices)
}

pub spec fn running_cost(db: State, class_id: Str, number: Int, trainee_id: Str) -> Int {
  range_list(0, number).sum(i => cost(db, class_id, i + 1, trainee_id))
}

// Removed trainees aren't ranked, and those who tie share a rank.
pub spec fn rank(db: State, class_id: Str, number: Int, trainee_id: Str) -> Int {
  own = running_cost(db, class_id, number, trainee_id)
  1 + current(db, class_id).count(other => running_cost(db, class_id, number, other) < own)
}

pub spec fn current(db: State, class_id: Str) -> List<Text> {
  joined(db, class_id).filter(id => db.enrollments.row((class_id, id))?.is_removed == false)
}

// ## Best moves

// What the search found from the batch that a trainee began a round with.
pub spec fn reach_for(db: State, class_id: Str, number: Int, trainee_id: Str) -> Reach? {
  if number < 1 { return none }
  found = try db.reaches.row((class_id, number))
  found.first_where(reach => reach.from == held_mix(db, class_id, number - 1, trainee_id))
}

// That's their best move, unless their own batch costs no more.
pub spec fn best_mix(db: State, class_id: Str, number: Int, trainee_id: Str) -> Mix? {
  round = try db.rounds.row((class_id, number))
  reach = try reach_for(db, class_id, number, trainee_id)
  own = held_mix(db, class_id, number, trainee_id) else return reach.to
  if cents_for(own, round.terms.prices) <= cents_for(reach.to, round.terms.prices) {
    own
  } else {
    reach.to
  }
}

// Anyone who hasn't joined yet has no recipe of their own.
pub spec fn covers_everyone(db: State, class_id: Str, number: Int, found: [Reach]) -> Bool {
  number >= 1
    and found.any(reach => reach.from == starting_mix(db, class_id, number - 1))
    and every id in joined(db, class_id) {
      found.any(reach => reach.from == held_mix(db, class_id, number - 1, id))
    }
}
