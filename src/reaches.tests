import ../share/feed { small_feed }
import ./rounds { prices_in }

fn in_round_2(starts: [Mix?], benchmark: Mix) -> List<Reach> {
  search_from(starts, small_feed(), prices_in(2), 5, benchmark)
}

test "each different start is searched once, and having no recipe leads to the benchmark" {
  starts: List<Mix?> = [none, some([60, 25, 15]), some([57, 18, 25]), some([60, 25, 15])]
  expect in_round_2(starts, [76, 22, 2]) == [
    Reach { from: none, to: [76, 22, 2], is_cheapest: true },
    Reach { from: [60, 25, 15], to: [65, 20, 15], is_cheapest: true },
    Reach { from: [57, 18, 25], to: [61, 18, 21], is_cheapest: true },
  ]
}

test "a benchmark that isn't the cheapest batch is marked" {
  expect in_round_2([none], [60, 25, 15])
    == [Reach { from: none, to: [60, 25, 15], is_cheapest: false }]
}
