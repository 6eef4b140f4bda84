// Moves the reserves after a period.
//
// A reserve's last unit earns something if the demand above reaches it, and costs a sale to the
// next class either way. So a reserve that was reached rises by how much more the demand above was
// worth than the next class, and one that wasn't falls by the next class's value. With two classes,
// they balance where holding one more unit stops paying, which is where the chance of reaching the
// reserve is the lower value over the higher one (Littlewood's rule). With more, the classes above
// are treated as one class at their mean value, which is an approximation (as in EMSR-b).

// An importer's `must not panic` is refused if a `proved require` calls `Int.max_value()`.
const max_int = Int.max_value()

// A nudge is often less than a unit, so reserves are tracked in millionths.
pub const ticks_per_unit = 1_000_000
const half_unit = ticks_per_unit / 2
const max_ticks = i128(max_int) * ticks_per_unit

// The ticks that were rounded away to make a reserve a whole number.
pub type Carry = Int where -half_unit <= it < half_unit

pub data Level { reserve: Int, carry: Carry }

// The demand from the classes above a reserve, as far as the capacity could have served it.
pub data Demand { amount: Int, value: Int }

// A nudge is `capacity / divisor` units, times a ratio of values.
pub data Pace { capacity: Int, divisor: Int } where capacity >= 0 and divisor >= 1

// Moves one reserve, which stands between a class worth `upper_value` and one worth `lower_value`.
pub fn toward(
  level: Level,
  demand: Demand,
  upper_value: Int,
  lower_value: Int,
  pace: Pace,
) -> Level {
  require upper_value >= 1 and lower_value >= 1
  proved require 0 <= level.reserve and 0 <= demand.amount
  proved require demand.value >= demand.amount * lower_value

  // A whole capacity, sold at the demand's mean value or the lower one, fits in an Int.
  proved require demand.value * pace.capacity <= demand.amount * max_int
  proved require lower_value * pace.capacity <= max_int

  claim min(level.reserve, demand.amount) <= result.reserve <= max(level.reserve, demand.amount)
  claim if upper_value == lower_value { result.reserve <= level.reserve }
  claim result.ticks()
    == ticks_after(level.ticks(), demand.amount, demand.value, upper_value, lower_value, pace)

  from = i128(level.reserve) * ticks_per_unit + level.carry
  target = i128(demand.amount) * ticks_per_unit
  cost = i128(lower_value) * ticks_per_unit

  // Stopping at the demand lets a reserve settle when demand is steady, and keeps a large step
  // safe.
  if target > from and demand.amount > 0 {
    // Swapping one sale for another at the same value gains nothing, and any better class is
    // already provided for by the reserve before this one.
    if upper_value == lower_value { return level }
    mean_value = i128(demand.value) * ticks_per_unit / demand.amount
    rounded(min(from + distance(mean_value - cost, upper_value, pace), target))
  } else {
    rounded(max(from - distance(cost, upper_value, pace), target))
  }
}

// Turns a gain or a cost per unit into ticks. It's measured against the class just above and not
// the best one, or a rare and very valuable class would bring the lower reserves to a standstill.
// It's rounded up, so that no ratio of values is too small to move a reserve.
fn distance(pull: i128, upper_value: Int, pace: Pace) -> i128 {
  require pull >= 0 and upper_value >= 1
  proved require pull * pace.capacity <= max_ticks

  claim result <= max_ticks
  claim result >= 0 and result == step(pull, upper_value, pace)

  scale = i128(upper_value) * pace.divisor
  (pull * pace.capacity + scale - 1) / scale
}

fn rounded(ticks: i128) -> Level {
  require -half_unit <= ticks < max_ticks + half_unit

  claim result.ticks() == ticks

  reserve = (ticks + half_unit).floor_div(ticks_per_unit)
  Level { reserve: Int(reserve), carry: Int(ticks - reserve * ticks_per_unit) }
}

// The claims above are written in terms of these definitions.

pub spec fn Level.ticks(self) -> Int { @reserve * ticks_per_unit + @carry }

// The whole number of units that's nearest, with a half going up.
pub spec fn whole_units(ticks: Int) -> Int { (ticks + half_unit).floor_div(ticks_per_unit) }

// Where a reserve that's at `from` ends up, if the demand above was `amount` units worth `value`.
pub spec fn ticks_after(
  from: Int,
  amount: Int,
  value: Int,
  upper_value: Int,
  lower_value: Int,
  pace: Pace,
) -> Int {
  target = amount * ticks_per_unit
  cost = lower_value * ticks_per_unit
  if amount <= 0 or target <= from { return max(from - step(cost, upper_value, pace), target) }
  if upper_value == lower_value { return from }
  min(from + step(value * ticks_per_unit / amount - cost, upper_value, pace), target)
}

// `capacity / divisor` times `pull / upper_value`, rounded up.
pub spec fn step(pull: Int, upper_value: Int, pace: Pace) -> Int {
  claim if pull >= 0 and upper_value >= 1 {
    result * pace.divisor * upper_value >= pull * pace.capacity
  }

  scale = max(upper_value * pace.divisor, 1)
  (pull * pace.capacity + scale - 1) / scale
}
