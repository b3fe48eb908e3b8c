// What was within reach in a round, from each recipe that a trainee could have begun it with. None
// of this looks at what's handed in for the round itself.
import ../share/feed { batch_kg, Feed, Kilograms, Price }
import ../share/mix { Mix }
import ./access { Viewer }
import ./on_record { is_within_reach }
import ./starting_recipe
import ./state { Reach, Round, State }
import ./within_reach { cheapest_move }

// A round's searches share the first of these equally, and those that don't finish then share the
// second. So a round takes about as long to close however large its class is.
const first_steps = 400_000
const further_steps = 1_600_000

// Searching is slow, so it's done once, as a round closes.
pub fn record(edit db: State, class_id: Str, number: Int, round: Round) {
  found = find(db, access.onlooker(db, class_id), number, round)
  db.reaches.insert((class_id, number), found)
}

// Those who are removed may come back, and whoever joins later has the starting recipe.
pub fn find(db: State, viewer: Viewer, number: Int, round: Round) -> List<Reach> {
  given = starting_recipe.find(db, viewer, number)?.mix
  starts = [given] + starts_of(db, viewer, number, db.joined_ids(viewer.class_id))
  search_from(starts, viewer.class.feed, round.terms.prices, round.terms.allowance, round.benchmark)
}

// The recipe that each of these trainees begins a round with, if they have one.
pub fn starts_of(db: State, viewer: Viewer, number: Int, trainee_ids: [Text]) -> List<Mix?> {
  spec class_id = viewer.class_id

  claim every earlier in 1..number { db.rounds.row((class_id, earlier))?.is_closed == true }
  claim number >= 1 and result.size == trainee_ids.size and every i, id in trainee_ids {
    result[i] == on_record.held_mix(db, class_id, number - 1, id)
  }

  if number != db.closed_count(viewer.class_id) + 1 {
    panic("a round opens after the one before has closed")
  }

  given = starting_recipe.find(db, viewer, number)?.mix
  trainee_ids.map(id => access.last_mix(db, viewer, number, id) else given)
}

pub fn search_from(
  starts: [Mix?],
  feed: Feed,
  prices: [Price],
  allowance: Kilograms,
  benchmark: Mix,
) -> List<Reach> {
  claim every start in starts { result.any(reach => reach.from == start) }
  claim every reach in result { is_within_reach(feed, prices, allowance, benchmark, reach) }

  var different = List<Mix?>()
  for done, start in starts {
    invariant every i in 0..done { different.has(starts[i]) }

    if not different.has(start) { different.push(start) }
  }

  first = different.map(from => {
    reach_from(from, feed, prices, allowance, benchmark, first_steps / different.size)
  })

  unfinished = first.count(reach => not reach.is_cheapest)
  first.map(reach => {
    if reach.is_cheapest { return reach }
    reach_from(reach.from, feed, prices, allowance, reach.to, further_steps / unfinished)
  })
}

// With no recipe to start from, the answer is the benchmark, which is then the `hint`. The search
// only finds out whether that's the cheapest.
fn reach_from(
  from: Mix?,
  feed: Feed,
  prices: [Price],
  allowance: Kilograms,
  hint: Mix,
  max_steps: Int,
) -> Reach {
  claim result.from == from and is_within_reach(feed, prices, allowance, hint, result)

  if from is some(recipe) {
    found = cheapest_move(feed, prices, recipe, allowance, hint, max_steps)
    Reach { from, to: found.mix, is_cheapest: found.is_cheapest }
  } else {
    found = cheapest_move(feed, prices, hint, batch_kg, hint, max_steps)
    Reach { from, to: hint, is_cheapest: found.is_cheapest and found.mix == hint }
  }
}

pub fn starting_at(reaches: [Reach], from: Mix?) -> read Reach {
  reaches.first_where(reach => reach.from == from) else panic("every start was searched")
}
