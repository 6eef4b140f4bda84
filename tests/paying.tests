// Worked cases of holding only room that pays.
import latecomers { Options, Planner }
import random
import ./helpers { Period, asks, drawn_asks, mean_learned, mean_with, one_if, run_period }

// Cheap requests could fill each period, and the loads come in turn, one in every `gap` periods
// from period `first` on.
fn mean_with_loads(loads: [Int], first: Int, gap: Int) -> Int {
  periods = List.filled_by(720, at => {
    asks(1, 1000, 1) + asks(0, one_if(at % gap + 1 == first), loads[at / gap % loads.size])
  })

  mean_learned(1000, [90, 20], periods)
}

test "room is kept for a large load that comes every other period" {
  expect mean_with_loads([800], 1, 2) >= 38_000
}

test "room is kept for large loads that vary in size" {
  expect mean_with_loads([800, 720, 780, 700, 760, 740], 1, 2) >= 35_800
}

test "room isn't kept for a load that's too rare to pay for it" {
  expect mean_with_loads([800], 6, 6) >= 19_500
}

test "room is kept for large loads that come by chance" {
  var rng = random.new(4), periods = List<Period>()
  for _ in 0..720 {
    cheap = drawn_asks(edit rng, 1, 120, 50, 500)
    loads = rng.below(2)
    periods.push(cheap + drawn_asks(edit rng, 0, loads, 7000, 9000))
  }

  expect mean_learned(24_000, [90, 20], periods) * 100
    >= 95 * mean_with([9000], 24_000, [90, 20], periods)
}

test "room isn't held for a second request that can't fit" {
  expect mean_learned(10, [90, 20], List.filled(720, asks(1, 10, 1) + asks(0, 2, 6))) >= 600
}

test "steady demand from a much better class doesn't inflate the next reserve" {
  periods = List.filled_by(720, at => {
    asks(2, 100, 1) + asks(1, 97 * one_if(at % 5 < 3), 1) + asks(0, 3, 1)
  })

  expect mean_learned(100, [900, 20, 19], periods) >= 4400
}

test "a starting reserve still fits its load after a period without one" {
  var planner = Planner(1000, [90, 20], Options { starting_reserves: [800] })
  _ = run_period(edit planner, asks(1, 1000, 1))
  for _ in 0..1000 { _ = planner.request(1, 1) }
  expect planner.request(0, 800) == :accepted
}
