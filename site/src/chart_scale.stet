// The arithmetic of the cost chart: its axis, and where its labels go.

// An axis in cents, whose ends are multiples of `step`.
pub data Axis { low: Int, high: Int, step: Int } where low < high and step > 0

// Covers the values and zero in about five round steps.
pub fn axis_for(cents: [Int]) -> Axis {
  (least, most) = (min(0, cents.min() else 0), max(0, cents.max() else 0))
  step = round_step((most - least).ceil_div(5))
  low = least.floor_div(step) * step
  Axis { low, high: max(low + step, most.ceil_div(step) * step), step }
}

// The first of 1, 2, 5, 10, 20, 50 and so on that's large enough.
fn round_step(at_least: Int) -> Int {
  var power = 1
  loop {
    for factor in [1, 2, 5] {
      if factor * power >= at_least { return factor * power }
    }

    power *= 10
  }
}

pub fn Axis.ticks(self) -> List<Int> {
  List.filled_by((@high - @low) / @step + 1, i => @low + i * @step)
}

// How far down the chart a value is, as a percentage.
pub fn Axis.percent_down(self, cents: Int) -> F64 { F64(@high - cents) * 100.0 / F64(@high - @low) }

// Moves labels, which are in order from the top, so that they're `gap` apart and none is below 100.
pub fn spread(wanted: [F64], gap: F64) -> List<F64> {
  var places: List<F64> = wanted
  for i in 1..places.size { places[i] = max(places[i], places[i - 1] + gap) }

  var lowest = 100.0
  for i in reverse 0..places.size {
    places[i] = min(places[i], lowest)
    lowest = places[i] - gap
  }

  places
}

expect axis_for([2_290, 8_500]).ticks() == [0, 2_000, 4_000, 6_000, 8_000, 10_000]
expect axis_for([-30, 665]).ticks() == [-200, 0, 200, 400, 600, 800]
expect axis_for([]).ticks() == [0, 1]
expect axis_for([800]).percent_down(200) == 75.0
expect spread([10.0, 11.0, 50.0, 99.0, 100.0], 5.0) == [10.0, 15.0, 50.0, 95.0, 100.0]
