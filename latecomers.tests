import ./tests/helpers { one_each, run_period }

// Ten units, of which 2 are held for class 0, and 5 for classes 0 and 1 together.
fn three_classes() -> Planner {
  Planner(10, [9, 5, 2], Options { starting_reserves: [2, 5] })
}

test "cheap requests leave room for latecomers" {
  var planner = three_classes()
  expect planner.request(2, 6) == :declined(:reserved)
  expect planner.request(2, 5) == :accepted
  expect planner.request(1, 4) == :declined(:reserved)
  expect planner.request(1, 3) == :accepted
  expect planner.request(0, 3) == :declined(:full)
  expect planner.request(0, 2) == :accepted
  expect planner.room_for(each(0..3)) == 0
}

test "the best class may take everything" {
  var planner = three_classes()
  expect planner.request(0, 10) == :accepted
  expect planner.request(2, 1) == :declined(:full)
}

test "room isn't held again for a latecomer who came early" {
  var planner = three_classes()
  expect planner.request(0, 5) == :accepted
  expect planner.request(2, 5) == :accepted
}

test "without starting reserves, it's first come, first served" {
  expect Planner(10, [9, 5, 2]).room_for(2) == 10
}

test "the defaults are those in README.md" {
  expect Options {}
    == Options { starting_reserves: none, steadiness: 50, hindsight_steps: 5_000_000 }
}

test "an amount of 0 always fits, and the largest amount doesn't overflow" {
  var planner = Planner(each(0, 10), [1])
  expect planner.request(0, 0) == :accepted
  expect planner.request(0, Int.max_value()) == :declined(:full)
}

test "a malformed request isn't recorded" {
  var planner = three_classes()
  expect planner.request(each(-1, 3), 1) fails :unknown_class
  expect planner.request(0, -1) fails :negative_amount
  expect planner.requests.is_empty()
}

test "a bad setup is refused" {
  expect Planner(-1, [1]) fails :negative_capacity
  expect Planner(10, []) fails :no_classes
  expect Planner(10, [3, 0]) fails :value_not_positive
  expect Planner(10, [3, 1, 2]) fails :values_not_ranked
  expect Planner(1 << 62, [2, 1]) fails :total_value_too_large
  expect Planner(10, [3, 2, 1], Options { starting_reserves: [1] }) fails :wrong_reserve_count
  expect Planner(10, [2, 1], Options { steadiness: 0 }) fails :steadiness_not_positive
  expect Planner(10, [2, 1], Options { hindsight_steps: -1 }) fails :negative_hindsight_steps
}

test "starting reserves have to be nested" {
  starting_reserves: List<Int> = each([5, 4], [-1, 4], [4, 11])
  expect Planner(10, [3, 2, 1], Options { starting_reserves }) fails :reserves_not_nested
}

test "closing reports what was earned, and frees the capacity" {
  var planner = three_classes()
  expect run_period(edit planner, one_each([2, 3, 5])).earned == 2 * 9 + 3 * 5 + 5 * 2
  expect planner.room_for(0) == 10
  expect planner.close_period().earned == 0
}

test "declined requests count as demand, until they're forgotten" {
  var planner = Planner(120, [100, 1], Options { steadiness: 3 })
  expect run_period(edit planner, one_each([100, 120])).reserves == [100]
  for _ in 0..5 {
    expect run_period(edit planner, one_each([0, 120])).reserves == [100]
  }

  expect run_period(edit planner, one_each([0, 120])).reserves == [0]
}

test "starting reserves are trusted until the periods seen outweigh those that haven't been" {
  (start, demand, periods) = each((40, 0, 42), (0, 40, 29))
  var planner = Planner(100, [2, 1], Options { starting_reserves: [start] })
  for period in 0..=periods {
    _ = planner.request(1, 60)
    reserves = run_period(edit planner, one_each([demand, 40])).reserves
    expect reserves == [if period < periods { start } else { demand }]
  }
}

test "a reserve stays where moving wouldn't pay" {
  var planner = Planner(20, [9, 5, 2], Options { starting_reserves: [0, 10], steadiness: 1 })
  amounts = each([3, 7, 10], [0, 0, 0])
  for _ in 0..10 {
    expect run_period(edit planner, one_each(amounts)).reserves == [0, 10]
  }
}

// Class 1 never crowds class 0 out, so a first reserve of 0 has no reason to rise.
test "steady demand gets exactly the room that it needs" {
  (start, end) = each((0, 0), (15, 3))
  var planner = Planner(20, [9, 5, 2], Options { starting_reserves: [start, 15] })
  for _ in 0..100 { _ = run_period(edit planner, one_each([3, 7, 10])) }
  for _ in 0..10 {
    report = run_period(edit planner, one_each([3, 7, 10]))
    expect report.reserves == [end, 10] and report.lost == :exactly(0)
  }
}

test "nothing is held for a class that never comes, or whose requests could never fit" {
  var planner = Planner(4, [100, 1])
  amount = each(0, 5)
  for _ in 0..10 {
    expect run_period(edit planner, one_each([amount, 4])).reserves == [0]
  }
}

test "nothing is held for a class that's worth no more than the next" {
  var planner = Planner(10, [5, 5, 1])
  expect run_period(edit planner, one_each([4, 3, 10])).reserves == [0, 7]
}

test "a reserve is pushed along by the one before it" {
  var planner = Planner(100, [10, 5, 5])
  expect run_period(edit planner, one_each([60, 0, 100])).reserves == [60, 60]
}

test "the largest capacities and values don't overflow" {
  (capacity, value) = each((Int.max_value(), 1), (Int.max_value() / 2, 2), (1, Int.max_value()))
  var planner = Planner(capacity, [value, 1, 1], Options { steadiness: each(1, Int.max_value()) })
  for _ in 0..3 { _ = planner.request(0, capacity) }
  expect planner.close_period().earned == capacity * value
  expect run_period(edit planner, one_each([capacity, capacity, capacity])).earned > 0
  expect planner.close_period().earned == 0
}

test "value is lost by holding too little, and by holding too much" {
  var open = Planner(10, [9, 2])
  expect run_period(edit open, one_each([4, 10])).lost == :exactly(4 * 9 - 10 * 2)

  var guarded = Planner(10, [9, 2], Options { starting_reserves: [4] })
  expect run_period(edit guarded, one_each([0, 10])).lost == :exactly(10 * 2)
}

test "nothing is lost in an empty period, or on a request that could never fit" {
  var planner = Planner(10, [9, 2])
  expect planner.close_period().lost == :exactly(0)
  expect run_period(edit planner, one_each([11, 3])).lost == :exactly(0)
}

test "an exact loss is shown as one number" {
  lost = Loss.exactly(16)
  expect "{lost}" == "16" and lost.at_most() == 16
}

test "the loss is a range if the search is cut short" {
  var planner = Planner(10, [3, 2], Options { hindsight_steps: 0 })
  lost = run_period(edit planner, one_each([6, 5])).lost
  expect lost == :between(8, 16)
  expect "{lost}" == "8 to 16" and lost.at_most() == 16
}

test "by default, the search is long enough for a period that's hard to pack" {
  // Every amount but one is even, so there's always a packing that might yet fill the last unit.
  amounts = List.filled_by(100, i => 1000 + 2 * i * i) + [99_999]
  hindsight_steps = each(Options {}.hindsight_steps, 1_000_000)
  var planner = Planner(100_001, [1], Options { hindsight_steps })
  for amount in amounts { _ = planner.request(0, amount) }
  expect (planner.close_period().lost is :exactly(_)) == (hindsight_steps > 1_000_000)
}

type Natural = Int where it >= 0
type Positive = Int where it >= 1
type Class = Int where 0 <= it <= 2

test "no valid numbers cause a panic, however large" (
  capacity: Natural,
  drawn_values: [Positive; 3],
  steadiness: Positive,
  periods: List<List<(Class, Natural)>>,
) {
  highest_allowed = Int.max_value() / max(capacity, 1)
  values = drawn_values.map(value => min(value, highest_allowed)).sorted().reversed()
  var planner = Planner(capacity, values, Options { steadiness, hindsight_steps: 100 })
  for period in periods {
    for (class, amount) in period { _ = planner.request(class, amount) }
    report = planner.close_period()
    expect report.earned + report.lost.at_most() <= capacity * values[0]
  }
}
