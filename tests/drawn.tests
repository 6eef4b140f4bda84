// Checks that only room that pays is held, on drawn sizes, chances and values.
import latecomers { Options, Planner }
import random
import ./helpers { Period, asks, drawn_asks, mean_learned, mean_with, one_if, run_period, warm_up }

test "with loads that come by chance, it earns 95% of the better of holding for them and not" {
  var rng = random.new(each(0..24)), periods = List<Period>()
  capacity = rng.between(20, 300)
  values = [rng.between(21, 200), 20]
  largest = rng.between(capacity / 10, capacity)
  smallest = rng.between(largest * 3 / 4, largest)
  percent = rng.between(5, 95)
  for _ in 0..720 {
    loads = one_if(rng.below(100) < percent)
    periods.push(asks(1, capacity, 1) + drawn_asks(edit rng, 0, loads, smallest, largest))
  }

  learned = mean_learned(capacity, values, periods)
  for reserve in [0, largest] {
    expect learned * 100 >= 95 * mean_with([reserve], capacity, values, periods)
  }
}

// Cheap requests of mixed sizes often leave a few units over, so a reserve that's a little too
// small can look as good as the right one for many periods.
test "a regular load that pays for its room is never declined, however narrowly it pays" {
  var rng = random.new(each(0..16))
  gap = rng.between(2, 9)
  load = rng.between(300, 900)
  load_value = 22 * gap + rng.below(2) * rng.below(200)
  steady = rng.below(4)
  var planner = Planner(1000, [2000, load_value, 20])
  for at in 0..300 {
    for _ in 0..25 { _ = planner.request(2, rng.between(1, 100)) }
    if at % gap == 0 {
      decision = planner.request(1, load)
      if at >= warm_up { expect decision == :accepted }
    }

    _ = run_period(edit planner, asks(0, steady, 1))
  }
}

test "a regular load that about breaks even isn't held for and then dropped just before it comes" {
  gap = each(2..12)
  values = [20 * gap + each(-3, -1, 0, 1, 3), 20]
  periods = List.filled_by(warm_up + 10 * gap, at => {
    asks(1, 20, 1) + asks(0, one_if(at % gap == 0), 16)
  })

  expect mean_learned(20, values, periods)
    >= min(mean_with([0], 20, values, periods), mean_with([16], 20, values, periods))
}

test "below a steady and much better class, it earns 97% of the better of holding more and not" {
  var rng = random.new(each(0..16)), periods = List<Period>()
  values = [rng.between(100, 1000), rng.between(20, 40), 19]
  steady = rng.between(1, 5)
  burst = rng.between(40, 100 - steady)
  percent = rng.between(10, 90)
  for _ in 0..400 {
    middle = asks(1, burst * one_if(rng.below(100) < percent), 1)
    periods.push(asks(2, 100, 1) + middle + asks(0, steady, 1))
  }

  learned = mean_learned(100, values, periods)
  for outer in [steady, steady + burst] {
    expect learned * 100 >= 97 * mean_with([steady, outer], 100, values, periods)
  }
}

test "when more is asked for than fits, only what fits is held" {
  var rng = random.new(each(0..40))
  capacity = rng.between(5, 300)
  amount = rng.between(2, capacity)
  fitting = capacity / amount
  var planner = Planner(capacity, [rng.between(21, 200), 20])
  for _ in 0..20 {
    _ = run_period(edit planner, asks(1, capacity, 1) + asks(0, fitting + 1, amount))
  }

  expect planner.reserves == [fitting * amount]
}

test "nothing is held for a load that comes before the cheap requests do" {
  var rng = random.new(each(0..16))
  load = rng.between(10, 100)
  var planner = Planner(100, [rng.between(21, 200), 20])
  for _ in 0..40 {
    _ = run_period(edit planner, asks(0, rng.below(2), load) + asks(1, 100, 1))
    expect planner.reserves == [0]
  }
}
