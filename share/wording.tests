import ./feed { small_feed }
import ./mix { fault_in }

expect dollars(0.05) == "$0.05"
expect dollars(1_234.50) == "$1,234.50"
expect dollars(-0.40) == "−$0.40"

expect percent_of_batch(16_000) == "16.0%"
expect percent_of_batch(16_050) == "16.05%"
expect percent_of_batch(15_996) == "15.996%"

expect spell_move(small_feed(), [60, 25, 15], [65, 20, 15]) == ["5 kg less Soy", "5 kg more Corn"]
expect spell_move(small_feed(), [60, 25, 15], [60, 25, 15]) == ["No change"]

expect spell_move(small_feed(), [60, 25, 15], [65, 23, 12])
  == ["2 kg less Soy", "3 kg less Bran", "5 kg more Corn"]

fn refusal_of(kilograms: [Kilograms]) -> Text {
  fault = fault_in(small_feed(), kilograms, some([60, 25, 15]), 4) else panic("it's accepted")
  explain(fault, small_feed(), kilograms, 4)
}

test "a refusal says what's wrong, with the figures" {
  expect refusal_of([60, 25, 12]) == "The batch weighs 97 kg. Add 3 kg."
  expect refusal_of([60, 25, 17]) == "The batch weighs 102 kg. Take out 2 kg."
  expect refusal_of([54, 20, 26]) == "Bran is limited to 25 kg, and you have 26 kg."
  expect refusal_of([66, 19, 15]) == "Protein is 15.95%, and has to be at least 16.0%."
  expect refusal_of([49, 26, 25]) == "Fiber is 5.04%, and has to be at most 5.0%."
  expect refusal_of([55, 25, 20]) == "That swaps 5 kg, and this round allows 4 kg."
}
