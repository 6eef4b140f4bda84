// Worked cases in which the right reserve depends on each request's amount and place.
import json
import latecomers { Options, Planner, Report }
import ./helpers { asks, one_if, reload_if, run_period }

test "the reserve follows a load that grows a little, past a few small requests" {
  var planner = Planner(1000, [90, 20])
  for period in 1..=300 {
    load = if period == 1 { 800 } else { 805 }
    report = run_period(edit planner, [(1, 185), (1, 15), (1, 1), (0, load)])
    expect report.reserves == [load]
    if period >= 3 { expect report.earned == 76_170 }
  }
}

test "room is held for a small request that other small ones crowd out" {
  var planner = Planner(1000, [9000, 20])
  for period in 1..=300 {
    report = run_period(edit planner, [(1, 985), (1, 15), (1, 1), (0, 5)])
    expect report.reserves == [5]
    if period >= 2 { expect report.earned == 64_720 }
  }
}

test "no room is held for a small request that comes in time" {
  var planner = Planner(1000, [9000, 20])
  for _ in 0..150 {
    odd = run_period(edit planner, [(1, 990), (0, 10), (1, 10)])
    even = run_period(edit planner, [(1, 1000)])
    for report in [odd, even] { expect report.reserves == [0] and report.lost == :exactly(0) }
  }
}

test "room is held against a request that comes after many from its class" {
  requests = asks(1, each(9, 10, 5000), 6) + [(1, 4), (0, 4)]
  is_reloaded = each(false, true)
  var planner = Planner(10, [90, 20])
  for period in 1..=120 {
    report = run_period(edit planner, requests)
    expect report.reserves == [4]
    if period >= 2 { expect report.earned == 480 }
    reload_if(is_reloaded, edit planner)
  }
}

test "a request that comes after many from its class counts against holding room" {
  var planner = Planner(1000, [90, 20])
  for period in 1..=720 {
    load = asks(0, one_if(period % 6 == 0), 1000)
    report = run_period(edit planner, asks(1, 50, 600) + [(1, 400)] + load)
    expect report.reserves == [0] and report.earned == 20_000
  }
}

test "requests that are cancelled, for 0 or too large don't count toward the limit of 1,000" {
  (is_last_cancelled, reserve) = each((true, 3000), (false, 0))
  var planner = Planner(24_000, [90, 20])
  for at in 0..1000 { _ = planner.request(1, 10_000 - 9 * at) }
  if is_last_cancelled { _ = planner.cancel(1000) }
  expect run_period(edit planner, [(1, 0), (1, 24_001), (0, 3000)])
    == Report { reserves: [reserve], earned: 479_940, lost: :exactly(210_060) }
}

test "a period with no requests takes a place in the memory, like any other" {
  (empty_periods, reserve) = each((4, 100), (5, 0))
  var planner = Planner(120, [100, 1], Options { steadiness: 3 })
  expect run_period(edit planner, [(1, 120), (0, 100)]).reserves == [100]
  for _ in 0..empty_periods { expect planner.close_period().reserves == [100] }
  expect run_period(edit planner, [(1, 120)]).reserves == [reserve]
}
