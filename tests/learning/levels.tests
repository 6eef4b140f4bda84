// The level that a reserve ends up at: when it rises, stays or is pushed, and how it's rounded.
import latecomers { Options, Planner, Report }
import random
import ../helpers { asks, in_units, one_each, run_period }

test "a reserve stays where moving wouldn't pay" {
  var planner = Planner(20, [9, 5, 2], Options { starting_reserves: [0, 10], steadiness: 1 })
  amounts = each([3, 7, 10], [0, 0, 0])
  for _ in 0..10 {
    expect run_period(edit planner, one_each(amounts)).reserves == [0, 10]
  }
}

// Class 1 never crowds class 0 out, so a first reserve of 0 has no reason to rise.
test "steady demand gets exactly the room that it needs" {
  (start, end) = each((0, 0), (15, 3))
  var planner = Planner(20, [9, 5, 2], Options { starting_reserves: [start, 15] })
  for _ in 0..100 { _ = run_period(edit planner, one_each([3, 7, 10])) }
  for _ in 0..10 {
    report = run_period(edit planner, one_each([3, 7, 10]))
    expect report.reserves == [end, 10] and report.lost == :exactly(0)
  }
}

test "nothing is held for a class that never comes, or whose requests could never fit" {
  var planner = Planner(4, [100, 1])
  amount = each(0, 5)
  for _ in 0..10 {
    expect run_period(edit planner, one_each([amount, 4])).reserves == [0]
  }
}

test "nothing is held for a class that's worth no more than the next" {
  var planner = Planner(10, [5, 5, 1])
  expect run_period(edit planner, one_each([4, 3, 10])).reserves == [0, 7]
}

test "a reserve is pushed along by the one before it" {
  var planner = Planner(100, [10, 5, 5])
  expect run_period(edit planner, one_each([60, 0, 100])).reserves == [60, 60]
}

test "a very valuable class that never comes doesn't slow the others" {
  var planner = Planner(50, [1_000_000, 10, 5])
  for _ in 0..3 { _ = run_period(edit planner, in_units([0, 20, 50])) }
  expect planner.reserves == [0, 20]
}

test "a class isn't turned away for one of the same value, even below a much better class" {
  var planner = Planner(100, [90, 20, 20])
  for period in 0..200 {
    _ = run_period(edit planner, in_units([30, if period % 3 == 0 { 0 } else { 70 }, 100]))
  }

  expect planner.reserves == [30, 30]
}

test "nothing is held for a load that comes before the cheap requests do" {
  var rng = random.new(each(0..16))
  load = rng.between(10, 100)
  var planner = Planner(100, [rng.between(21, 200), 20])
  for _ in 0..40 {
    _ = run_period(edit planner, asks(0, rng.below(2), load) + asks(1, 100, 1))
    expect planner.reserves == [0]
  }
}

test "a starting reserve stays while the demand reaches it, even if that demand can't use it all" {
  var planner = Planner(10, [90, 20], Options { starting_reserves: [10] })
  for _ in 0..200 {
    expect run_period(edit planner, asks(1, 10, 1) + asks(0, 2, 6))
      == Report { reserves: [10], earned: 540, lost: :exactly(80) }
  }
}

test "the third reserve rises alone, when only its own class is crowded out" {
  var planner = Planner(10, [90, 80, 70, 20])
  _ = run_period(edit planner, [(3, 5), (3, 4), (2, 4)])
  expect planner.reserves == [0, 0, 4]
}

test "the second reserve is rounded down to whole requests" {
  var planner = Planner(1000, [90, 80, 20])
  _ = run_period(edit planner, asks(2, 1000, 1) + asks(1, 2, 600))
  expect planner.reserves == [0, 600]
}

// The reserves after the loads' own are pushed along by it.
test "any reserve rises, and is rounded down to whole requests, however many come before it" {
  class = each(0..6)
  var planner = Planner(1000, [90, 88, 86, 84, 82, 80, 20])
  _ = run_period(edit planner, asks(6, 1000, 1) + asks(class, 2, 600))
  expect planner.reserves == List.filled(class, 0) + List.filled(6 - class, 600)
}

test "when more is asked for than fits, only what fits is held" {
  var rng = random.new(each(0..40))
  capacity = rng.between(5, 300)
  amount = rng.between(2, capacity)
  fitting = capacity / amount
  var planner = Planner(capacity, [rng.between(21, 200), 20])
  for _ in 0..20 {
    _ = run_period(edit planner, asks(1, capacity, 1) + asks(0, fitting + 1, amount))
  }

  expect planner.reserves == [fitting * amount]
}

test "a level that's rounded down is kept, if going all the way to the demand pays no more" {
  var planner = Planner(10, [90, 20])
  _ = run_period(edit planner, [(1, 5), (0, 6), (0, 6)])
  expect planner.reserves == [6]
}
