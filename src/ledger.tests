fn costs_in(accounts: [Account]) -> List<(Money, Money)> {
  accounts.map(it => (it.cost, it.running_cost))
}

fn round_of(handed_in: List<Mix?>, prices: List<Price>, starting_mix: Mix?) -> ClosedRound {
  ClosedRound { prices, handed_in, starting_mix, benchmark_cost: 5.00 }
}

test "a kept recipe is charged at the new prices, and so is one that was given" {
  nobody = List.filled(3, Account {})
  starting: Mix = [20, 80]
  first = settle(nobody, round_of([some([60, 40]), some([20, 80]), none], [0.10, 0.20], starting))
  expect costs_in(first) == [(14.00, 14.00), (18.00, 18.00), (18.00, 18.00)]

  second = settle(first, round_of([none, some([25, 75]), none], [0.50, 0.20], starting))
  expect costs_in(second) == [(38.00, 52.00), (27.50, 45.50), (26.00, 44.00)]
}

test "until there's a starting recipe, having none costs what the benchmark does" {
  expect costs_in(settle([Account {}], round_of([none], [0.10, 0.20], none))) == [(5.00, 5.00)]
  expect settle([], round_of([], [0.10, 0.20], none)).is_empty()
}

test "trainees who tie share a rank" {
  costs: List<Money> = [30.00, 20.00, 10.00, 20.00]
  expect costs.map(cost => rank_among(costs, cost)) == [4, 2, 1, 2]
}
