// Finds the cheapest blend when fractions of a kilogram are allowed, by the dual simplex method.
// least_cost.stet builds on this to find one in whole kilograms.

// Differences smaller than this are put down to rounding.
pub const tolerance = 1e-6

// A blend takes a handful of pivots, so this is only reached if they go round in a circle.
const max_pivots = 500

pub data Bounds { low: F64, high: F64 }

// A total that has to stay within bounds, such as the grams of protein. `per_kg` is what a kilogram
// of each ingredient adds to it.
pub data Constraint { per_kg: List<F64>, bounds: Bounds }

// The variables are the ingredients' amounts, and then the constraints' totals. Each is either held
// at one of its bounds and has a column, or follows from those that are held and has a row.
pub type Tableau {
  bounds: List<Bounds>,
  values: List<F64>,
  column_variables: List<Int>,
  row_variables: List<Int>,
  rows: List<List<F64>>,
  costs: List<F64>,             // What one more of each column's variable would cost.
  pub readonly steps: Int = 0,  // One for each pivot, and one more.
  pub readonly has_given_up: Bool = false,
}

// Returns each ingredient's amount, or none if no blend meets the constraints. No price may be
// negative.
pub fn cheapest_blend(prices: [F64], amounts: [Bounds], constraints: [Constraint]) -> List<F64>? {
  var tableau = Tableau(prices, amounts, constraints)
  tableau.solve()
}

// Gives what `cheapest_blend` does, for a caller that counts the work.
pub fn Tableau.solve(edit self) -> List<F64>? {
  for _ in 0..max_pivots {
    @steps += 1
    @work_out_rows()
    row = @row_out_of_bounds() else return @values[..@costs.size]
    @pivot(row, try @cheapest_column_to_mend(row))
  }

  @has_given_up = true
  none
}

// Starts with as little as possible of everything, which is the cheapest that a blend could be.
pub fn Tableau.new(prices: [F64], amounts: [Bounds], constraints: [Constraint]) -> Tableau {
  bounds = amounts + constraints.map(it => it.bounds)
  Tableau {
    values: bounds.map(it => it.low),
    bounds,
    column_variables: List.filled_by(prices.size, i => i),
    row_variables: List.filled_by(constraints.size, i => prices.size + i),
    rows: constraints.map(it => it.per_kg),
    costs: prices,
  }
}

fn Tableau.work_out_rows(edit self) {
  for row, variable in @row_variables {
    var value = 0.0
    for column, held in @column_variables { value += @rows[row][column] * @values[held] }
    @values[variable] = value
  }
}

fn Tableau.row_out_of_bounds(self) -> Int? {
  @row_variables.find_where(variable => {
    Bounds { low, high } = @bounds[variable]
    not (low - tolerance <= @values[variable] <= high + tolerance)
  })
}

// Finds the column that moves a row toward its bounds at the least extra cost.
fn Tableau.cheapest_column_to_mend(self, row: Int) -> Int? {
  broken = @row_variables[row]
  direction = if @values[broken] < @bounds[broken].low { 1.0 } else { -1.0 }
  var cheapest: Int? = none, least_cost = 0.0
  for column, held in @column_variables {
    effect = direction * @rows[row][column]
    helps_by_rising = effect > tolerance and @values[held] < @bounds[held].high
    helps_by_falling = effect < -tolerance and @values[held] > @bounds[held].low
    if not helps_by_rising and not helps_by_falling { continue }

    cost = (@costs[column] / effect).abs()
    if cheapest is none or cost < least_cost { (cheapest, least_cost) = (column, cost) }
  }

  cheapest
}

// Holds a row's variable at the bound that it broke, and lets a column's variable follow instead.
fn Tableau.pivot(edit self, row: Int, column: Int) {
  (broken, freed) = (@row_variables[row], @column_variables[column])
  @values[broken] = @values[broken].clamp(@bounds[broken].low, @bounds[broken].high)
  (@row_variables[row], @column_variables[column]) = (freed, broken)

  divisor = @rows[row][column]
  var solved = @rows[row].map(it => -it / divisor)
  solved[column] = 1.0 / divisor
  for edit other in @rows { substitute(edit other, column, solved) }
  substitute(edit @costs, column, solved)
  @rows[row] = solved
}

// Replaces one term of a sum with the sum that it's equal to.
fn substitute(edit terms: List<F64>, column: Int, replacement: [F64]) {
  factor = replace(edit terms[column], 0.0)
  for i, term in replacement { terms[i] += factor * term }
}
