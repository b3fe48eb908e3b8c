// What was within reach in a round, from each recipe that a trainee could have begun it with. None
// of this looks at what's handed in for the round itself.
import ../share/feed { batch_kg, Feed, Kilograms, Price }
import ../share/mix { Mix }
import ./access { Viewer }
import ./starting_recipe
import ./state { Reach, Round, State }
import ./within_reach { cheapest_move }

// A round's searches share the first of these equally, and those that don't finish then share the
// second. So a round takes about as long to close however large its class is.
const first_steps = 400_000
const further_steps = 1_600_000

// Searching is slow, so it's done once, as a round closes.
pub fn record(edit db: State, class_id: Str, number: Int, round: Round) {
  viewer = access.onlooker(db, class_id)
  (prices, allowance) = (round.terms.prices, round.terms.allowance)

  // Those who are removed may come back, and whoever joins later has the starting recipe.
  joined = db.enrollments.keys_in(:under(class_id)).map(key => key.1)
  given = starting_recipe.find(db, viewer, number)?.mix
  found = search_from(
    [given] + starts_of(db, viewer, number, joined),
    viewer.class.feed,
    prices,
    allowance,
    round.benchmark,
  )
  db.reaches.insert((class_id, number), found)
}

// The recipe that each of these trainees begins a round with, if they have one.
pub fn starts_of(db: State, viewer: Viewer, number: Int, trainee_ids: [Text]) -> List<Mix?> {
  given = starting_recipe.find(db, viewer, number)?.mix
  trainee_ids.map(id => access.last_mix(db, viewer, number, id) else given)
}

pub fn search_from(
  starts: [Mix?],
  feed: Feed,
  prices: [Price],
  allowance: Kilograms,
  benchmark: Mix,
) -> List<Reach> {
  var different = List<Mix?>()
  for start in starts {
    if not different.has(start) { different.push(start) }
  }

  first = different.map(from => {
    reach_from(from, feed, prices, allowance, benchmark, first_steps / different.size)
  })

  unfinished = first.count(reach => not reach.is_cheapest)
  first.map(reach => {
    if reach.is_cheapest { return reach }
    reach_from(reach.from, feed, prices, allowance, reach.to, further_steps / unfinished)
  })
}

// With no recipe to start from, the answer is the benchmark, which is then the `hint`. The search
// only finds out whether that's the cheapest.
fn reach_from(
  from: Mix?,
  feed: Feed,
  prices: [Price],
  allowance: Kilograms,
  hint: Mix,
  max_steps: Int,
) -> Reach {
  if from is some(recipe) {
    found = cheapest_move(feed, prices, recipe, allowance, hint, max_steps)
    Reach { from, to: found.mix, is_cheapest: found.is_cheapest }
  } else {
    found = cheapest_move(feed, prices, hint, batch_kg, hint, max_steps)
    Reach { from, to: hint, is_cheapest: found.is_cheapest and found.mix == hint }
  }
}

pub fn starting_at(reaches: [Reach], from: Mix?) -> read Reach {
  reaches.first_where(reach => reach.from == from) else panic("every start was searched")
}
