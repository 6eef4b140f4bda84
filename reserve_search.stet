// Moves the reserves after a period, to where the recent periods would have earned the most.
//
// What a reserve earns isn't smooth: one that's a unit short of a large request is worse than none.
// So levels are tried all the way to the demand, and a reserve goes to the best in one move.

import ./int_limits { max_int }
import ./replay { Period }

// Whatever the steadiness, this limits the size of a saved planner and the time that a close takes.
pub const max_span = 500

// Other claims use the name, so this holds them to the number that README.md promises.
claim max_span == 500

// The way from a reserve to the demand is tried in this many equal steps.
const steps = 16

// Returns how many periods a planner remembers.
pub fn span(steadiness: Int) -> Int {
  require steadiness >= 1

  claim result == min(2 * steadiness, max_span)

  2 * min(steadiness, max_span / 2)
}

// What a close knows.
pub data Evidence {
  capacity: Int,
  values: [Int],
  reserves: [Int],

  // For each reserve, the demand above it in the period that's closing, as far as the capacity.
  demands: List<Int>,

  // At most `span` periods, ending with the one that's closing.
  recent: [Period],
  span: Int,

  // Whether the planner began with reserves that were chosen on grounds that it never saw.
  is_trusted: Bool,
}

// Tries moving each reserve in turn, starting from the best plan so far, and then all at once.
pub fn Evidence.next_reserves(self) -> List<Int> {
  proved require @is_valid()

  claim @allows(result)

  // They move only if that pays, and they do move if following the demand would.
  claim result == @reserves or @gain(result, @earnings(@reserves)) > 0
  claim @misses_no_move_to_demand(result)

  baseline = @earnings(@reserves)
  var best = Choice { plan: copy @reserves, gain: 0 }
  for i in 0..@reserves.size {
    invariant best.gain == @gain(best.plan, baseline) and (best.plan == @reserves or best.gain > 0)

    plans = @trials(best.plan, i)
    @try_each(plans, baseline, edit best)
  }

  // Several reserves may have to move, each by its own amount, before any of them pays.
  moves = [@all_the_way(), @lowered()]
  @try_each(moves, baseline, edit best)
  best.plan
}

data Choice { plan: List<Int>, gain: i128 }

// Replaces `best` with any plan that pays more, so that a tie goes to the one that was tried first.
fn Evidence.try_each(self, plans: [List<Int>], baseline: [Int], edit best: Choice) {
  proved require @is_valid() and baseline.size == @recent.size
  proved require @allows(best.plan) and every plan in plans { @allows(plan) }

  claim @allows(best.plan)
  claim best == old best or (best.gain > old best.gain and best.gain == @gain(best.plan, baseline))
  claim every plan in plans { @gain(plan, baseline) <= best.gain }

  for plan in plans {
    gain = @gain(plan, baseline)
    if gain > best.gain { best = Choice { plan, gain } }
  }
}

// Moves each reserve as far toward its demand as it may go.
fn Evidence.all_the_way(self) -> List<Int> {
  proved require @is_valid()

  claim @allows(result)
  claim every other: [Int] { @goes_all_the_way(other) == (other == result) }

  var plan = List<Int>()
  for i, demand in @demands {
    invariant plan.size == i and @allows_first(plan)
    invariant every j, level in plan { level == @furthest(j) and level <= @demands[j] }

    plan.push(max(min(demand, @highest(i)), plan.last() else 0))
  }

  plan
}

// Lowers to their demand just the reserves that are above it.
fn Evidence.lowered(self) -> List<Int> {
  proved require @is_valid()

  claim @allows(result)
  claim every other: [Int] { @only_lowers(other) == (other == result) }

  List.filled_by(@reserves.size, i => @lowest(i))
}

// Returns plans that move reserve i, from the highest level down, so that a tie keeps more room.
fn Evidence.trials(self, plan: [Int], i: Int) -> List<List<Int>> {
  proved require @is_valid() and @allows(plan) and 0 <= i < plan.size

  claim every trial in result { @allows(trial) }

  low = max(@lowest(i), if i == 0 { 0 } else { plan[i - 1] })
  high = @highest(i)
  if low >= high { return [] }
  var plans = List<List<Int>>(), untried = high
  for step in reverse 0..steps + 1 {
    mark = low + ((high - low).mul_div(step, steps, :floor) else never)
    if mark > untried { continue }
    level = @trimmed(mark, plan[..i])
    untried = level - 1
    if level < low or level == plan[i] { continue }
    plans.push(@moved(plan, i, level, 0))

    // The later reserves include this one, so a move may only pay if they make it too.
    plans.push_unique(@moved(plan, i, level, level - plan[i]))
  }

  plans
}

fn Evidence.lowest(self, i: Int) -> Int {
  proved require @is_valid() and 0 <= i < @reserves.size

  min(@reserves[i], @demands[i])
}

// Nothing is gained by turning a request away for another of the same value, and any better class
// is provided for by the reserve before this one.
fn Evidence.highest(self, i: Int) -> Int {
  proved require @is_valid() and 0 <= i < @reserves.size

  if @values[i] == @values[i + 1] { @reserves[i] } else { max(@reserves[i], @demands[i]) }
}

// Rounds a reserve down to the most that the whole requests above it needed in any recent period.
// Without this, one just short of a large request would look best whenever the cheaper classes had
// happened to leave a few units over.
fn Evidence.trimmed(self, level: Int, reserves_before: [Int]) -> Int {
  proved require level >= 0 and every reserve in reserves_before { 0 <= reserve <= level }

  claim 0 <= result <= level
  claim if reserves_before.is_empty() { @is_of_use(result) }

  var spare = level
  for period in @recent {
    spare = min(spare, replay.spare(period, level, reserves_before))
    if spare == 0 { break }
  }

  level - spare
}

// Puts reserve i at `level`, and shifts the later ones as far as their own demand lets them. Each
// includes the one before it, so it's pushed along if that one overtakes it.
fn Evidence.moved(self, plan: [Int], i: Int, level: Int, shift: Int) -> List<Int> {
  proved require @is_valid() and @allows(plan) and 0 <= i < plan.size
  proved require if i == 0 { @is_of_use(level) } else { plan[i - 1] <= level }

  // Calling `lowest` and `highest` here would get an importer's `must not panic` refused.
  proved require min(@reserves[i], @demands[i]) <= level <= max(@reserves[i], @demands[i])
  proved require @values[i] != @values[i + 1] or level <= @reserves[i]

  claim @allows(result)

  var next = copy plan[..i]
  next.push(level)
  for j in i + 1..plan.size {
    invariant next.size == j and @allows_first(next)

    shifted = plan[j] + shift.clamp(@lowest(j) - plan[j], @highest(j) - plan[j])
    next.push(max(shifted, next[j - 1]))
  }

  next
}

// These bounds only show that `gain` can't overflow, so they needn't be tight. A period's gain is
// the difference of two Ints, and it's counted at most `max_span` times, which is under 2^10.
const max_period_gain: i128 = 1 << 64
const max_weighted_gain: i128 = max_period_gain * (1 << 10)

// Returns how much more than `baseline` the plan would have earned, or 0 if it doesn't pay. The
// latest period is counted `span` times, and each before it once less.
fn Evidence.gain(self, plan: [Int], baseline: [Int]) -> i128 {
  proved require @is_valid() and @allows(plan) and baseline.size == @recent.size

  claim never panics
  claim result >= 0
  claim if baseline == @earnings(plan) { result == 0 }

  unseen = @span - @recent.size
  var total = i128(0), worst = i128(0)
  for at, earned in @earnings(plan) {
    invariant -max_weighted_gain * at <= total <= max_weighted_gain * at
    invariant -max_period_gain <= worst <= 0
    invariant if baseline == @earnings(plan) { total == 0 }

    gain = i128(earned) - baseline[at]
    prove -max_weighted_gain <= gain * (unseen + at + 1) <= max_weighted_gain
    total += gain * (unseen + at + 1)
    worst = min(worst, gain)
  }

  // A move has to pay even if the next period is like its worst. Otherwise a load that about breaks
  // even would have room held after it comes, and given up just before it comes again.
  total += worst * @span

  // Trusted reserves stand in for the periods that haven't been seen. A doubt that's too large to
  // count is far more than any total.
  trust = if @is_trusted { unseen * (unseen + 1) / 2 } else { 0 }
  doubt = @at_stake(plan).checked_mul(trust) else return 0
  if total > doubt { total - doubt } else { 0 }
}

fn Evidence.earnings(self, plan: [Int]) -> List<Int> {
  proved require @is_valid() and @allows(plan)

  claim never panics
  claim result.size == @recent.size

  @recent.map(period => replay.earned(period, @capacity, plan, @values))
}

// Returns what the room that the plan moves is worth to the classes that it's taken from.
fn Evidence.at_stake(self, plan: [Int]) -> i128 {
  proved require @is_valid() and @allows(plan)

  claim result >= 0

  var total = i128(0)
  for i, reserve in @reserves {
    invariant 0 <= total <= i * max_int

    value = if plan[i] < reserve { @values[i] } else { @values[i + 1] }
    units = (plan[i] - reserve).abs()
    total += units * value
  }

  total
}

// The claims above are written in terms of these definitions.

pub spec fn Evidence.is_valid(self) -> Bool {
  @capacity >= 0
    and @values.size == @reserves.size + 1
    and @demands.size == @reserves.size
    and @recent.size <= @span <= max_span
    and is_nested(@reserves, @capacity)
    and is_nested(@demands, @capacity)
    and (@demands.is_empty() or @is_of_use(@demands[0]))
    and every value in @values { value >= 1 and @capacity * value <= max_int }
    and every period in @recent {
      every run in period { run.class < @values.size }
    }
}

// Whether a close may leave these reserves.
pub spec fn Evidence.allows(self, plan: [Int]) -> Bool {
  plan.size == @reserves.size
    and @allows_first(plan)
    and (plan.is_empty() or plan[0] == @reserves[0] or @is_of_use(plan[0]))
}

// Whether choosing this plan moves the reserves if following the demand would pay, and pays at
// least as well as that would.
pub spec fn Evidence.misses_no_move_to_demand(self, chosen: [Int]) -> Bool {
  opaque

  @is_valid() and @allows(chosen) and every plan: [Int] {
    if @goes_all_the_way(plan) or @only_lowers(plan) {
      @allows(plan)
        and if @earnings(@reserves) returns baseline
            and @gain(plan, baseline) returns gain
            and @gain(chosen, baseline) returns chosen_gain
            and gain > 0 {
              chosen != @reserves and chosen_gain >= gain
            }
    }
  }
}

spec fn Evidence.goes_all_the_way(self, plan: [Int]) -> Bool {
  plan.size == @reserves.size and every i, level in plan { level == @furthest(i) }
}

spec fn Evidence.only_lowers(self, plan: [Int]) -> Bool {
  plan.size == @reserves.size and every i, level in plan { level == min(@reserves[i], @demands[i]) }
}

// Between two classes of the same value, a reserve rises only as far as it's pushed.
spec fn Evidence.furthest(self, i: Int) -> Int {
  demand = @demands.get(i) else return 0
  if @values.get(i) != @values.get(i + 1) { return demand }
  min(demand, max(@reserves.get(i) else 0, @furthest(i - 1)))
}

spec fn Evidence.is_of_use(self, first_reserve: Int) -> Bool {
  first_reserve == 0
    or any period in @recent { replay.holds_class_0_request(period, first_reserve) }
}

spec fn Evidence.allows_first(self, plan: [Int]) -> Bool {
  plan.size <= min(@reserves.size, min(@demands.size, @values.size - 1))
    and is_nested(plan, @capacity)
    and every i, level in plan {
      min(@reserves[i], @demands[i]) <= level <= max(@reserves[i], @demands[i])
        and if @values[i] == @values[i + 1] {
          level <= @reserves[i] or (i > 0 and level == plan[i - 1])
        }
    }
}

pub spec fn is_nested(reserves: [Int], capacity: Int) -> Bool {
  every i, reserve in reserves {
    0 <= reserve <= capacity and every j in 0..i { reserves[j] <= reserve }
  }
}
