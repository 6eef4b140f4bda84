// How requests are decided, and what a close reports. AGENTS.md says where the other tests are.
import ./tests/helpers { one_each, run_period, three_classes }

test "cheap requests leave room for latecomers" {
  var planner = three_classes()
  expect planner.request(2, 6) == :declined(:reserved)
  expect planner.request(2, 5) == :accepted
  expect planner.request(1, 4) == :declined(:reserved)
  expect planner.request(1, 3) == :accepted
  expect planner.request(0, 3) == :declined(:full)
  expect planner.request(0, 2) == :accepted
  expect planner.room_for(each(0..3)) == 0
}

test "the best class may take everything" {
  var planner = three_classes()
  expect planner.request(0, 10) == :accepted
  expect planner.request(2, 1) == :declined(:full)
}

test "room isn't held again for a latecomer who came early" {
  var planner = three_classes()
  expect planner.request(0, 5) == :accepted
  expect planner.request(2, 5) == :accepted
}

test "without starting reserves, it's first come, first served" {
  expect Planner(10, [9, 5, 2]).room_for(2) == 10
}

test "the defaults are those in README.md" {
  expect Options {}
    == Options { starting_reserves: none, steadiness: 50, hindsight_steps: 5_000_000 }
}

test "an amount of 0 always fits, and the largest amount doesn't overflow" {
  var planner = Planner(each(0, 10), [1])
  expect planner.request(0, 0) == :accepted
  expect planner.request(0, Int.max_value()) == :declined(:full)
}

test "closing reports what was earned, and frees the capacity" {
  var planner = three_classes()
  expect run_period(edit planner, one_each([2, 3, 5])).earned == 2 * 9 + 3 * 5 + 5 * 2
  expect planner.room_for(0) == 10
  expect planner.close_period().earned == 0
}

test "the largest capacities and values don't overflow" {
  (capacity, value) = each((Int.max_value(), 1), (Int.max_value() / 2, 2), (1, Int.max_value()))
  var planner = Planner(capacity, [value, 1, 1], Options { steadiness: each(1, Int.max_value()) })
  for _ in 0..3 { _ = planner.request(0, capacity) }
  expect planner.close_period().earned == capacity * value
  expect run_period(edit planner, one_each([capacity, capacity, capacity])).earned > 0
  expect planner.close_period().earned == 0
}

test "value is lost by holding too little, and by holding too much" {
  var open = Planner(10, [9, 2])
  expect run_period(edit open, one_each([4, 10])).lost == :exactly(4 * 9 - 10 * 2)

  var guarded = Planner(10, [9, 2], Options { starting_reserves: [4] })
  expect run_period(edit guarded, one_each([0, 10])).lost == :exactly(10 * 2)
}

test "nothing is lost in an empty period, or on a request that could never fit" {
  var planner = Planner(10, [9, 2])
  expect planner.close_period().lost == :exactly(0)
  expect run_period(edit planner, one_each([11, 3])).lost == :exactly(0)
}

test "an exact loss is shown as one number" {
  lost = Loss.exactly(16)
  expect "{lost}" == "16" and lost.at_most() == 16
}

test "the loss is a range if the search is cut short" {
  var planner = Planner(10, [3, 2], Options { hindsight_steps: 0 })
  lost = run_period(edit planner, one_each([6, 5])).lost
  expect lost == :between(8, 16)
  expect "{lost}" == "8 to 16" and lost.at_most() == 16
}

test "by default, the search is long enough for a period that's hard to pack" {
  // Every amount but one is even, so there's always a packing that might yet fill the last unit.
  amounts = List.filled_by(100, i => 1000 + 2 * i * i) + [99_999]
  hindsight_steps = each(Options {}.hindsight_steps, 1_000_000)
  var planner = Planner(100_001, [1], Options { hindsight_steps })
  for amount in amounts { _ = planner.request(0, amount) }
  expect (planner.close_period().lost is :exactly(_)) == (hindsight_steps > 1_000_000)
}

type Natural = Int where it >= 0
type Positive = Int where it >= 1
type Class = Int where 0 <= it <= 2

test "no valid numbers cause a panic, however large" (
  capacity: Natural,
  drawn_values: [Positive; 3],
  steadiness: Positive,
  periods: List<List<(Class, Natural)>>,
) {
  highest_allowed = Int.max_value() / max(capacity, 1)
  values = drawn_values.map(value => min(value, highest_allowed)).sorted().reversed()
  var planner = Planner(capacity, values, Options { steadiness, hindsight_steps: 100 })
  for period in periods {
    for (class, amount) in period { _ = planner.request(class, amount) }
    report = planner.close_period()
    expect report.earned + report.lost.at_most() <= capacity * values[0]
  }
}
