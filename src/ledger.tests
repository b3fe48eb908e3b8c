fn costs_in(accounts: [Account]) -> List<(Money, Money)> {
  accounts.map(it => (it.cost, it.running_cost))
}

test "a kept recipe is charged at the new prices, and no recipe as the costliest" {
  nobody = List.filled(3, Account {})
  first = settle(nobody, [some([60, 40]), some([20, 80]), none], [0.10, 0.20], 5.00)
  expect costs_in(first) == [(14.00, 14.00), (18.00, 18.00), (18.00, 18.00)]

  second = settle(first, [none, some([25, 75]), none], [0.50, 0.20], 5.00)
  expect costs_in(second) == [(38.00, 52.00), (27.50, 45.50), (38.00, 56.00)]
}

test "if nobody has a recipe, everyone pays the same" {
  expect costs_in(settle([Account {}], [none], [0.10, 0.20], 5.00)) == [(5.00, 5.00)]
  expect settle([], [], [0.10, 0.20], 5.00).is_empty()
}

test "trainees who tie share a rank" {
  costs: List<Money> = [30.00, 20.00, 10.00, 20.00]
  expect costs.map(cost => rank_among(costs, cost)) == [4, 2, 1, 2]
}
