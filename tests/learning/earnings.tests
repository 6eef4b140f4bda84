// That the reserves that are learned earn well over many periods, which no claim says.
import latecomers { Planner }
import random
import ../helpers {
  Period, asks, draw_demand, drawn_asks, in_units, mean_learned, mean_with, one_if, run_period,
  warm_up,
}

// Cheap requests could fill each period, and the loads come in turn, one in every `gap` periods
// from period `first` on.
fn mean_with_loads(loads: [Int], first: Int, gap: Int) -> Int {
  periods = List.filled_by(720, at => {
    asks(1, 1000, 1) + asks(0, one_if(at % gap + 1 == first), loads[at / gap % loads.size])
  })

  mean_learned(1000, [90, 20], periods)
}

test "room is kept for a large load that comes every other period" {
  expect mean_with_loads([800], 1, 2) >= 38_000
}

test "room is kept for large loads that vary in size" {
  expect mean_with_loads([800, 720, 780, 700, 760, 740], 1, 2) >= 35_800
}

test "room isn't kept for a load that's too rare to pay for it" {
  expect mean_with_loads([800], 6, 6) >= 19_500
}

test "room is kept for large loads that come by chance" {
  var rng = random.new(4), periods = List<Period>()
  for _ in 0..720 {
    cheap = drawn_asks(edit rng, 1, 120, 50, 500)
    loads = rng.below(2)
    periods.push(cheap + drawn_asks(edit rng, 0, loads, 7000, 9000))
  }

  expect mean_learned(24_000, [90, 20], periods) * 100
    >= 95 * mean_with([9000], 24_000, [90, 20], periods)
}

test "room isn't held for a second request that can't fit" {
  expect mean_learned(10, [90, 20], List.filled(720, asks(1, 10, 1) + asks(0, 2, 6))) >= 600
}

test "steady demand from a much better class doesn't inflate the next reserve" {
  periods = List.filled_by(720, at => {
    asks(2, 100, 1) + asks(1, 97 * one_if(at % 5 < 3), 1) + asks(0, 3, 1)
  })

  expect mean_learned(100, [900, 20, 19], periods) >= 4400
}

test "with loads that come by chance, a planner earns 95% of the better of holding room and not" {
  var rng = random.new(each(0..24)), periods = List<Period>()
  capacity = rng.between(20, 300)
  values = [rng.between(21, 200), 20]
  largest = rng.between(capacity / 10, capacity)
  smallest = rng.between(largest * 3 / 4, largest)
  percent = rng.between(5, 95)
  for _ in 0..720 {
    loads = one_if(rng.below(100) < percent)
    periods.push(asks(1, capacity, 1) + drawn_asks(edit rng, 0, loads, smallest, largest))
  }

  learned = mean_learned(capacity, values, periods)
  for reserve in [0, largest] {
    expect learned * 100 >= 95 * mean_with([reserve], capacity, values, periods)
  }
}

// Cheap requests of mixed sizes often leave a few units over, so a reserve that's a little too
// small can look as good as the right one for many periods.
test "a regular load that pays for its room is never declined, however narrowly it pays" {
  var rng = random.new(each(0..16))
  gap = rng.between(2, 9)
  load = rng.between(300, 900)
  load_value = 22 * gap + rng.below(2) * rng.below(200)
  steady = rng.below(4)
  var planner = Planner(1000, [2000, load_value, 20])
  for at in 0..300 {
    for _ in 0..25 { _ = planner.request(2, rng.between(1, 100)) }
    if at % gap == 0 {
      decision = planner.request(1, load)
      if at >= warm_up { expect decision == :accepted }
    }

    _ = run_period(edit planner, asks(0, steady, 1))
  }
}

test "a regular load that about breaks even isn't held for and then dropped just before it comes" {
  gap = each(2..12)
  values = [20 * gap + each(-3, -1, 0, 1, 3), 20]
  periods = List.filled_by(warm_up + 10 * gap, at => {
    asks(1, 20, 1) + asks(0, one_if(at % gap == 0), 16)
  })

  expect mean_learned(20, values, periods)
    >= min(mean_with([0], 20, values, periods), mean_with([16], 20, values, periods))
}

test "below a much better class, a planner earns 97% of the better of holding more and not" {
  var rng = random.new(each(0..16)), periods = List<Period>()
  values = [rng.between(100, 1000), rng.between(20, 40), 19]
  steady = rng.between(1, 5)
  burst = rng.between(40, 100 - steady)
  percent = rng.between(10, 90)
  for _ in 0..400 {
    middle = asks(1, burst * one_if(rng.below(100) < percent), 1)
    periods.push(asks(2, 100, 1) + middle + asks(0, steady, 1))
  }

  learned = mean_learned(100, values, periods)
  for outer in [steady, steady + burst] {
    expect learned * 100 >= 97 * mean_with([steady, outer], 100, values, periods)
  }
}

// What fixed reserves earn from such demand, worked out without a planner.
fn earned_from_units(reserves: [Int], capacity: Int, values: [Int], demand: [Int]) -> Int {
  var left = capacity, earned = 0
  for class, units in reverse demand {
    sold = min(units, left - if class == 0 { 0 } else { reserves[class - 1] })
    left -= sold
    earned += sold * values[class]
  }

  earned
}

// Littlewood's rule holds a unit if the chance of selling it at 10 is worth more than a sure sale.
// With demand from 1 to 50, that's every unit up to 50 - 5 * the lower value.
test "with two classes, the reserve settles around the best one" {
  lower_value = each(2, 5, 8)
  var rng = random.new(1), planner = Planner(60, [10, lower_value]), total = 0
  for period in 0..1100 {
    _ = run_period(edit planner, in_units(draw_demand(edit rng, [(1, 50), (60, 60)])))
    if period >= 100 { total += planner.reserves[0] }
  }

  expect (total - 1000 * (50 - 5 * lower_value)).abs() <= 1000 * 2
}

test "with three classes, a planner earns 98% of what the best fixed reserves would have" {
  values: List<Int> = each([100, 40, 10], [105, 95, 70], [1000, 10, 5])
  var rng = random.new(2), planner = Planner(24, values)
  var periods = List<List<Int>>(), earned = 0
  for _ in 0..600 {
    demand = draw_demand(edit rng, [(0, 8), (2, 14), (10, 30)])
    earned += run_period(edit planner, in_units(demand)).earned
    periods.push(demand)
  }

  for outer in 0..=24 {
    for inner in 0..=outer {
      expect earned * 100
        >= 98 * periods.sum(demand => earned_from_units([inner, outer], 24, values, demand))
    }
  }
}
