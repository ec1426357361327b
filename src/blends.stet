// Shares one batch among routes as cheaply as it can, so that on average no unit is visited more
// than once. That's a linear program, which this solves by the simplex method. What it would save
// if a unit could be visited once more is the right toll for that unit.
//
// It's all in floats, and nothing relies on it being exact.

// The toll on a unit that no blend can spare. It's more than any chain costs.
pub const max_toll = 1_000_000_000_000_000

// Unlike a chain, it may go back to a unit.
pub data Route { units: List<Size>, cost: Int }

// The program has a row for each unit, and a last one which says that the shares add up to one.
// A column has `sign` in each of its rows, and may list a row more than once.
data Column { cost: F64, rows: List<Size>, sign: F64 = 1.0 }

// These make up the difference where a unit is visited less than once, or more.
fn spare_visit(unit: Size) -> Column { Column { cost: 0.0, rows: [unit] } }

fn extra_visit(unit: Size) -> Column { Column { cost: F64(max_toll), rows: [unit], sign: -1.0 } }

pub type Blend {
  base: Int,                 // Costs are counted from this, so that floats keep their last digits.
  basis: List<Column>,       // The columns that are in use, one for each row.
  shares: List<F64>,         // How much there is of each.
  inverse: List<List<F64>>,  // Of the matrix that they make.
  duals: List<F64>,          // For each row. A unit's is minus its toll.
}

// Begins with all of the batch on one route.
pub fn Blend.new(unit_count: Size, first: Route) -> Blend {
  size = unit_count + 1
  var blend = Blend {
    base: first.cost,
    basis: [],
    shares: [],
    inverse: List.filled(size, List.filled(size, 0.0)),
    duals: List.filled(size, 0.0),
  }

  for unit in 0..unit_count {
    visits = F64(first.units.count(each => each == unit))

    // Each unit is allowed a slightly different amount, or ties could make it go round in circles.
    spare = 1.0 + 1e-7 * (1.0 + scattered(unit)) - visits
    column = if spare > 0.0 { spare_visit(unit) } else { extra_visit(unit) }
    blend.inverse[unit][unit] = column.sign
    blend.inverse[unit][unit_count] = -visits * column.sign
    blend.shares.push(spare.abs())
    blend.basis.push(column)
  }

  blend.inverse[unit_count][unit_count] = 1.0
  blend.shares.push(1.0)
  blend.basis.push(blend.column_of(first))
  blend.correct_duals()
  blend
}

// A fraction under 1 that's different for each unit, since 1009 is a prime over the most units that
// a plant may have. Multiplying by 389 puts neighbors far apart, as they're the likeliest to tie.
// It isn't random, so that a question always takes the same work.
fn scattered(unit: Size) -> F64 { F64(unit * 389 % 1009) / 1009.0 }

// About how many tries `Blend.new` is worth, which fills in a matrix with a row and a column for
// each unit.
pub fn work_to_begin(unit_count: Size) -> Int { unit_count * unit_count }

// The same, for taking in one route that's about as long as this one. For each unit, that updates a
// row of the matrix, and adds along a route twice: once for its rate, and once for its dual. Those
// are tight loops on floats, so four of their steps count as a try. It's at least 1, so that a
// limit on work also limits the turns.
pub fn work_per_turn(unit_count: Size, route: Route) -> Int {
  1 + unit_count * (unit_count + 2 * route.units.size) / 4
}

fn Blend.column_of(self, route: Route) -> Column {
  Column { cost: F64(route.cost - @base), rows: route.units + [@duals.size - 1] }
}

pub fn Blend.tolls(self) -> List<Size> {
  @duals[..@duals.size - 1].map(dual => (-dual).round().to_int_clamped(0, max_toll))
}

// To the nearest whole number.
pub fn Blend.costs_at_most(self, cost: Int) -> Bool { @duals.sum() < F64(cost - @base) + 0.5 }

// Takes the route in, and returns true, if that can make the blend cheaper.
pub fn Blend.offer(edit self, route: Route) -> Bool {
  column = @column_of(route)
  @saving_from(column) > @noise() and @take_in(column)
}

// A route may leave tolls that are under 0 or over `max_toll`. This mends the worst, and returns
// false if there was none.
pub fn Blend.mend_a_toll(edit self) -> Bool {
  var worst: Size? = none, most = @noise()
  for unit, dual in @duals[..@duals.size - 1] {
    excess = max(dual, -dual - F64(max_toll))
    if excess > most { (worst, most) = (unit, excess) }
  }

  unit = worst else return false
  @take_in(if @duals[unit] > 0.0 { spare_visit(unit) } else { extra_visit(unit) })
}

// A saving that's smaller than this may only come from rounding.
fn Blend.noise(self) -> F64 { 0.05 + 1e-14 * @duals[@duals.size - 1].abs() }

fn Blend.saving_from(self, column: Column) -> F64 {
  column.sign * column.rows.sum(row => @duals[row]) - column.cost
}

// Adds as much of the column as it can, and drops the one whose share that uses up.
fn Blend.take_in(edit self, take column: Column) -> Bool {
  rates = @inverse.map(line => column.sign * column.rows.sum(row => line[row]))
  var first_gone: Size? = none, share = F64.infinity()
  for at, rate in rates {
    if rate > 1e-7 and @shares[at] / rate < share { (first_gone, share) = (at, @shares[at] / rate) }
  }

  gone = first_gone else return false
  pivot = @inverse[gone].map(value => value / rates[gone])
  for at, rate in rates {
    if rate.abs() < 1e-12 { continue }
    subtract(edit @inverse[at], rate, pivot)
    @shares[at] = max(@shares[at] - rate * share, 0.0)
  }

  @inverse[gone] = pivot
  @shares[gone] = share
  @basis[gone] = column
  @correct_duals()
  true
}

// The duals are right when no column that's in use saves or loses anything. Tolls range from one
// millilitre to the price of many vessels, so a large correction leaves errors for a second one.
fn Blend.correct_duals(edit self) {
  for _ in 0..2 {
    errors = @basis.map(column => @saving_from(column))
    for at, error in errors {
      if error.abs() > 1e-4 { subtract(edit @duals, error, @inverse[at]) }
    }

    if errors.all(error => error.abs() < 1e7) { return }
  }
}

fn subtract(edit from: [F64], times: F64, line: [F64]) {
  require from.size == line.size

  for i in 0..from.size { from[i] -= times * line[i] }
}
