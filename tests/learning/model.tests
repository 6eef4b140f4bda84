// Checks when reserves move, against a slow model of the rule in README.md and NOTES.md. It keeps
// every period in full, and replays them through real planners.
import latecomers { Options, Planner }
import random
import ../helpers { Period, drawn_asks, earned_with, run_period }

// With no more units than the rule has steps, every level is tried.
const capacity = 16

data Model { values: List<Int>, span: Int, is_trusted: Bool, newest_first: List<Period> = [] }

fn Model.gain(self, from: [Int], to: [Int]) -> Int {
  var total = 0, worst = 0
  for age in 0..@span {
    if @newest_first.get(age) is some(period) {
      gain =
        earned_with(to, capacity, @values, period) - earned_with(from, capacity, @values, period)
      total += (@span - age) * gain
      worst = min(worst, gain)
    } else if @is_trusted {
      for i, level in to {
        cost = max(from[i] - level, 0) * @values[i] + max(level - from[i], 0) * @values[i + 1]
        total -= (@span - age) * cost
      }
    }
  }

  total + @span * worst
}

// Whether class 0's requests would have filled just this much room, in some recent period.
fn Model.is_whole(self, level: Int) -> Bool {
  @newest_first.first_items(@span).any(period => {
    var left = level
    for (class, amount) in period {
      if class == 0 and amount <= left { left -= amount }
    }

    left == 0
  })
}

// Draws a new planner and its model. Each value is above the next by a drawn gap of at least
// `least_gap`. A gap of 0 or less makes a tie.
fn drawn_planner(
  edit rng: random.Rng,
  classes: Int,
  least_gap: Int,
  max_steadiness: Int,
) -> (Planner, Model) {
  var values: List<Int> = [rng.between(1, 9)], start = List<Int>()
  for _ in 1..classes {
    values.insert(0, values[0] + max(rng.between(least_gap, 20), 0))
    start.push(rng.between(0, capacity))
  }

  steadiness = rng.between(1, max_steadiness)
  is_trusted = rng.below(2) == 0
  starting_reserves = if is_trusted { some(start.sorted()) } else { none }
  planner = Planner(capacity, values, Options { steadiness, starting_reserves })
  (planner, Model { values, span: 2 * steadiness, is_trusted })
}

// Runs a drawn planner, and calls `check` with the reserves before and after each close.
fn each_close(seed: Int, classes: Int, check: fn(Model, [Int], [Int])) {
  var rng = random.new(seed)
  var (planner, model) = drawn_planner(edit rng, classes, least_gap: 1, max_steadiness: 6)
  for _ in 0..30 {
    var period = Period()
    for class in reverse 0..classes {
      count = rng.below(3 + 2 * class)
      period += drawn_asks(edit rng, class, count, 1, 10)
    }

    if rng.below(4) == 0 { rng.shuffle(edit period) }
    before = copy planner.reserves
    _ = run_period(edit planner, period)
    model.newest_first.insert(0, period)
    check(model, before, planner.reserves)
  }
}

// The levels from the first reserve to the demand above it that whole requests fill, highest first.
fn Model.levels(self, reserve: Int) -> List<Int> {
  asked = @newest_first[0].sum(((class, amount)) => if class == 0 { amount } else { 0 })
  List.filled_by(capacity + 1, i => capacity - i).filter(level => {
    min(reserve, asked) <= level <= max(reserve, asked) and @is_whole(level)
  })
}

test "with two classes, the reserve goes to the level that pays best, or stays if none pays" {
  each_close(each(0..200), 2, (model, before, after) => {
    paying = model.levels(before[0]).filter(level => model.gain(before, [level]) > 0)
    expect after[0] == (paying.max_by(level => (model.gain(before, [level]), level)) else before[0])
  })
}

test "with three classes, a move pays, and at least as well as any move of the first reserve" {
  each_close(each(0..200), 3, (model, before, after) => {
    gain = model.gain(before, after)
    expect after == before or gain > 0
    for level in model.levels(before[0]) {
      expect gain >= model.gain(before, [level, max(level, before[1])])
    }
  })
}

// The two moves that README.md says are never passed over.
fn Model.moves_to_demand(self, reserves: [Int]) -> List<List<Int>> {
  var all_the_way = List<Int>(), lowered = List<Int>()
  for i, reserve in reserves {
    asked = @newest_first[0].sum(((class, amount)) => if class <= i { amount } else { 0 })
    demand = min(asked, capacity)
    may_not_rise = demand > reserve and @values[i] == @values[i + 1]
    all_the_way.push(if may_not_rise { max(reserve, all_the_way.last() else 0) } else { demand })
    lowered.push(min(reserve, demand))
  }

  [all_the_way, lowered]
}

// A season's periods are all alike, and most classes are missing from it.
fn drawn_season(edit rng: random.Rng, classes: Int) -> Period {
  var period = Period()
  for class in reverse 0..classes {
    count = max(rng.between(-2, 2), 0)
    period += drawn_asks(edit rng, class, count, 1, capacity >> rng.below(3))
  }

  period
}

test "as seasons change, any number of reserves do at least as well as by following the demand" {
  var rng = random.new(each(0..80)), period = Period()
  classes = each(2, 3, 4, 7)
  var (planner, model) = drawn_planner(edit rng, classes, least_gap: -4, max_steadiness: 3)
  for at in 0..30 {
    if at == 0 or rng.below(5) == 0 { period = drawn_season(edit rng, classes) }
    before = copy planner.reserves
    _ = run_period(edit planner, period)
    model.newest_first.insert(0, period)

    gain = model.gain(before, planner.reserves)
    expect planner.reserves == before or gain > 0
    for plan in model.moves_to_demand(before) { expect gain >= model.gain(before, plan) }
  }
}
