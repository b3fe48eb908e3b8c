import ./feed { small_feed }

test "a batch's sums match those done by hand" {
  expect grams_of(:protein, small_feed(), [60, 25, 15]) == 18_110
  expect grams_of(:fiber, small_feed(), [60, 25, 15]) == 4_200
  expect cost_of([60, 25, 15], [0.20, 0.50, 0.10]) == 26.00
}

test "a kilogram that's replaced by another is one swap" {
  expect swapped_kg([60, 25, 15], [55, 25, 20]) == 5
  expect swapped_kg([60, 25, 15], [55, 22, 23]) == 8
}

test "each way of missing the feed's limits is found" {
  expect feed_fault(small_feed(), [60, 25, 15]) is none
  expect feed_fault(small_feed(), [75, 25]) == :wrong_ingredients
  expect feed_fault(small_feed(), [60, 25, 14]) == :wrong_total(99)
  expect feed_fault(small_feed(), [60, 25, 16]) == :wrong_total(101)
  expect feed_fault(small_feed(), [54, 20, 26]) == :too_much(2)
  expect feed_fault(small_feed(), [66, 19, 15]) == :outside_limit(:protein)
  expect feed_fault(small_feed(), [54, 31, 15]) == :outside_limit(:protein)
  expect feed_fault(small_feed(), [77, 23, 0]) == :outside_limit(:fiber)
  expect feed_fault(small_feed(), [54, 21, 25]) is none
  expect feed_fault(small_feed(), [52, 23, 25]) is none
  expect feed_fault(small_feed(), [49, 26, 25]) == :outside_limit(:fiber)
}

test "the whole allowance may be used, and a first recipe has none" {
  last: Mix = [60, 25, 15]
  expect fault_in(small_feed(), [55, 25, 20], last, 5) is none
  expect fault_in(small_feed(), [55, 25, 20], last, 4) == :too_many_swaps(5)
  expect fault_in(small_feed(), [55, 25, 20], none, 0) is none
}
