// Searches for the cheapest batch that a trainee could have handed in. It's the search in
// least_cost.stet, with the allowance as one more constraint.
import ../share/acceptable { is_acceptable }
import ../share/feed { Feed, Kilograms, Price }
import ../share/mix { cost_of, fault_in, Mix }
import ./least_cost { bounds, cents_of, constraints_of, Search }
import ./on_record { cents_for }
import ./simplex { Bounds, Constraint, Tableau }

// `is_cheapest` is false if the search didn't finish.
pub data Found { mix: Mix, is_cheapest: Bool }

// `from` has to be a batch of the feed. `hint` is a cheap batch, which may be out of reach.
pub fn cheapest_move(
  feed: Feed,
  prices: [Price],
  from: Mix,
  allowance: Kilograms,
  hint: Mix,
  max_steps: Int,
) -> Found {
  claim result.mix == from or is_acceptable(feed, result.mix, some(from), allowance)
  claim cents_for(result.mix, prices) <= cents_for(from, prices)

  known = if is_better(feed, prices, from, allowance, hint) { hint } else { from }
  found = search(feed, prices, from, allowance, known, max_steps)

  // The search works in floating point, so it only proposes.
  if found.mix == known or is_better(feed, prices, from, allowance, found.mix) {
    found
  } else {
    Found { mix: known, is_cheapest: false }
  }
}

fn is_better(feed: Feed, prices: [Price], from: Mix, allowance: Kilograms, mix: Mix) -> Bool {
  fault_in(feed, mix, from, allowance) is none and cost_of(mix, prices) < cost_of(from, prices)
}

// Each ingredient has two amounts in the tableau: what's kept of it, and what's added.
fn search(
  feed: Feed,
  prices: [Price],
  from: Mix,
  allowance: Kilograms,
  known: Mix,
  max_steps: Int,
) -> Found {
  (cents, constraints) = (cents_of(prices + prices), constraints_on_swaps(feed, allowance))
  var search = Search(feed, known), steps = 0, is_cheapest = true
  while search.next_branch(prices) is some(amounts) {
    if steps >= max_steps {
      is_cheapest = false
      break
    }

    // Going on from the last tableau would be quicker, but its rounding errors can lose a batch.
    var tableau = Tableau(cents, kept_and_added(amounts, from), constraints)
    parts = tableau.solve()
    steps += tableau.steps
    if tableau.has_given_up { is_cheapest = false }
    if parts is some(kg) {
      search.follow(
        feed,
        prices,
        amounts,
        List.filled_by(from.size, i => kg[i] + kg[from.size + i]),
      )
    }
  }

  Found { mix: search.best else panic("it began with one"), is_cheapest }
}

fn constraints_on_swaps(feed: Feed, allowance: Kilograms) -> List<Constraint> {
  (kept, added) = (feed.ingredients.map(_ => 0.0), feed.ingredients.map(_ => 1.0))
  constraints_of(feed).map(it => Constraint { ..it, per_kg: it.per_kg + it.per_kg })
    + [Constraint { per_kg: kept + added, bounds: bounds(0, allowance) }]
}

fn kept_and_added(amounts: [Bounds], from: [Kilograms]) -> List<Bounds> {
  var parts = List.filled(2 * from.size, bounds(0, 0))
  for i, Bounds { low, high } in amounts {
    had = F64(from[i])
    parts[i] = Bounds { low: min(low, had), high: min(high, had) }
    parts[from.size + i] = Bounds { low: max(low - had, 0.0), high: max(high - had, 0.0) }
  }

  parts
}
