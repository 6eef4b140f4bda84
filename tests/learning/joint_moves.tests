// Cases in which no reserve can gain by moving, unless others move with it.
import latecomers { Options, Planner, Report }
import random
import ../helpers { Period, asks, drawn_asks, earned_with, run_period }

// Gives the planner the same requests in periods `first` to 300.
fn expect_to_settle(edit planner: Planner, requests: Period, first: Int, by: Int, earned: Int) {
  for period in first..=300 {
    report = run_period(edit planner, requests)
    if period >= by {
      expect report.earned == earned and report.lost == :exactly(0)
    }
  }
}

// Lowering the first reserve alone frees nothing for class 2, and the second can't go below it.
test "reserves fall together when neither would gain by falling alone" {
  var planner = Planner(100, [90, 50, 20], Options { starting_reserves: [80, 90] })
  for at in 0..120 {
    load = asks(0, if at % 10 == 0 { 1 } else { 0 }, 80)
    _ = run_period(edit planner, asks(2, 100, 1) + asks(1, 10, 1) + load)
  }

  expect planner.reserves == [0, 10]
}

// In the second period, only lowering, to [0, 0, 9], would have paid just as well.
test "if the two moves of all the reserves pay the same, they all go toward the demand" {
  var planner = Planner(10, [90, 70, 50, 20], Options { steadiness: 1 })
  expect run_period(edit planner, [(3, 2), (1, 5), (0, 4)])
    == Report { reserves: [4, 9, 9], earned: 390, lost: :exactly(320) }
  expect run_period(edit planner, [(3, 5), (2, 10)])
    == Report { reserves: [0, 0, 10], earned: 0, lost: :exactly(500) }
}

test "two reserves fall once the demand above them has gone" {
  var planner = Planner(10, [90, 50, 20])
  expect run_period(edit planner, [(2, 4), (1, 5), (0, 5)]).reserves == [5, 10]
  expect_to_settle(edit planner, [(2, 7)], first: 2, by: 20, earned: 140)
}

test "four reserves fall once the demand above them has gone" {
  var planner = Planner(10, [90, 70, 50, 30, 20])
  _ = run_period(edit planner, [(4, 4), (3, 2), (2, 2), (1, 3), (0, 3)])
  expect_to_settle(edit planner, [(4, 9)], first: 2, by: 20, earned: 180)
}

test "one reserve falls as the next rises, to let the middle class in" {
  var planner = Planner(10, [90, 50, 20])
  for _ in 0..5 { _ = run_period(edit planner, [(2, 7), (0, 4)]) }
  expect planner.reserves == [4, 4]
  expect_to_settle(edit planner, [(2, 3), (1, 9)], first: 6, by: 20, earned: 450)
}

test "starting reserves that shut everybody out are trusted at first, and then fall" {
  var planner = Planner(10, [90, 50, 20], Options { starting_reserves: [5, 8] })
  expect run_period(edit planner, [(2, 8)]).reserves == [5, 8]
  expect_to_settle(edit planner, [(2, 8)], first: 2, by: 101, earned: 160)
}

test "full loads are taken again after a peak season" {
  var rng = random.new(each(0..20)), planner = Planner(24_000, [90, 50, 20])
  var earned = 0, holding_nothing = 0
  for period in 1..=260 {
    loads = rng.between(1, 3)
    var requests = drawn_asks(edit rng, 2, loads, 20_000, 24_000)
    if period <= 60 {
      (standard, express) = (rng.between(2, 6), rng.between(1, 4))
      requests += drawn_asks(edit rng, 1, standard, 1000, 5000)
      requests += drawn_asks(edit rng, 0, express, 1000, 5000)
    }

    report = run_period(edit planner, requests)
    if period >= 161 {
      earned += report.earned
      holding_nothing += earned_with([0, 0], 24_000, planner.values, requests)
    }
  }

  expect earned * 100 >= 99 * holding_nothing
}
