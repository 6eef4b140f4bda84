// Checks that the reserves that are learned are good ones, which no claim says.
import latecomers { Options, Planner }
import random
import ./helpers { in_units, run_period }

// Each class's demand is uniform in its range, and comes in single units, cheapest first.
fn draw_demand(edit rng: random.Rng, ranges: [(Int, Int)]) -> List<Int> {
  var demand = List<Int>()
  for (low, high) in ranges { demand.push(rng.between(low, high)) }
  demand
}

// What fixed reserves earn from such demand, worked out without a planner.
fn earned_from_units(reserves: [Int], capacity: Int, values: [Int], demand: [Int]) -> Int {
  var left = capacity, earned = 0
  for class, units in reverse demand {
    sold = min(units, left - if class == 0 { 0 } else { reserves[class - 1] })
    left -= sold
    earned += sold * values[class]
  }

  earned
}

// Littlewood's rule holds a unit if the chance of selling it at 10 is worth more than a sure sale.
// With demand from 1 to 50, that's every unit up to 50 - 5 * the lower value.
test "with two classes, the reserve settles around the best one" {
  lower_value = each(2, 5, 8)
  var rng = random.new(1), planner = Planner(60, [10, lower_value]), total = 0
  for period in 0..1100 {
    _ = run_period(edit planner, in_units(draw_demand(edit rng, [(1, 50), (60, 60)])))
    if period >= 100 { total += planner.reserves[0] }
  }

  expect (total - 1000 * (50 - 5 * lower_value)).abs() <= 1000 * 2
}

test "with three classes, it earns 98% of what the best fixed reserves would have" {
  values: List<Int> = each([100, 40, 10], [105, 95, 70], [1000, 10, 5])
  var rng = random.new(2), planner = Planner(24, values)
  var periods = List<List<Int>>(), earned = 0
  for _ in 0..600 {
    demand = draw_demand(edit rng, [(0, 8), (2, 14), (10, 30)])
    earned += run_period(edit planner, in_units(demand)).earned
    periods.push(demand)
  }

  for outer in 0..=24 {
    for inner in 0..=outer {
      expect earned * 100
        >= 98 * periods.sum(demand => earned_from_units([inner, outer], 24, values, demand))
    }
  }
}

test "a very valuable class that never comes doesn't slow the others" {
  var planner = Planner(50, [1_000_000, 10, 5])
  for _ in 0..3 { _ = run_period(edit planner, in_units([0, 20, 50])) }
  expect planner.reserves == [0, 20]
}

test "a class isn't turned away for one of the same value, even below a much better class" {
  var planner = Planner(100, [90, 20, 20])
  for period in 0..200 {
    _ = run_period(edit planner, in_units([30, if period % 3 == 0 { 0 } else { 70 }, 100]))
  }

  expect planner.reserves == [30, 30]
}

test "it follows a change in demand, however long it has been settled" {
  var planner = Planner(50, [2, 1])
  for _ in 0..500 { _ = run_period(edit planner, in_units([10, 50])) }
  for _ in 0..40 { _ = run_period(edit planner, in_units([30, 50])) }
  expect planner.reserves == [30]
  for _ in 0..60 { _ = run_period(edit planner, in_units([0, 50])) }
  expect planner.reserves == [0]
}

test "a lower steadiness follows a change sooner, up or down" {
  (before, after) = each((10, 30), (30, 10))
  var last_wait = 0
  for steadiness in [1, 5, 20, 50, 100, 250] {
    var planner = Planner(50, [2, 1], Options { steadiness }), wait = 0
    for _ in 0..500 { _ = run_period(edit planner, in_units([before, 50])) }
    while planner.reserves != [after] {
      _ = run_period(edit planner, in_units([after, 50]))
      wait += 1
      expect wait <= 2 * steadiness
    }

    expect wait > last_wait
    last_wait = wait
  }
}

test "a higher steadiness wanders less" {
  var last_distance = Int.max_value()
  for steadiness in [1, 5, 20, 50, 150] {
    var rng = random.new(6), planner = Planner(30, [2, 1], Options { steadiness }), distance = 0
    for period in 0..800 {
      before = planner.reserves[0]
      _ = run_period(edit planner, in_units(draw_demand(edit rng, [(0, 30), (30, 30)])))
      if period >= 300 { distance += (planner.reserves[0] - before).abs() }
    }

    expect distance < last_distance
    last_distance = distance
  }
}
