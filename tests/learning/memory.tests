// What's remembered of each period and for how long, and how starting reserves stand in for the
// periods that haven't been seen.
import latecomers { Options, Planner, Report }
import random
import ../helpers { asks, draw_demand, in_units, one_each, one_if, reload_if, run_period }

test "the reserve follows a load that grows a little, past a few small requests" {
  var planner = Planner(1000, [90, 20])
  for period in 1..=300 {
    load = if period == 1 { 800 } else { 805 }
    report = run_period(edit planner, [(1, 185), (1, 15), (1, 1), (0, load)])
    expect report.reserves == [load]
    if period >= 3 { expect report.earned == 76_170 }
  }
}

test "room is held for a small request that other small ones crowd out" {
  var planner = Planner(1000, [9000, 20])
  for period in 1..=300 {
    report = run_period(edit planner, [(1, 985), (1, 15), (1, 1), (0, 5)])
    expect report.reserves == [5]
    if period >= 2 { expect report.earned == 64_720 }
  }
}

test "no room is held for a small request that comes in time" {
  var planner = Planner(1000, [9000, 20])
  for _ in 0..150 {
    odd = run_period(edit planner, [(1, 990), (0, 10), (1, 10)])
    even = run_period(edit planner, [(1, 1000)])
    for report in [odd, even] { expect report.reserves == [0] and report.lost == :exactly(0) }
  }
}

test "room is held against a request that comes after many from its class" {
  requests = asks(1, each(9, 10, 5000), 6) + [(1, 4), (0, 4)]
  is_reloaded = each(false, true)
  var planner = Planner(10, [90, 20])
  for period in 1..=120 {
    report = run_period(edit planner, requests)
    expect report.reserves == [4]
    if period >= 2 { expect report.earned == 480 }
    reload_if(is_reloaded, edit planner)
  }
}

test "a request that comes after many from its class counts against holding room" {
  var planner = Planner(1000, [90, 20])
  for period in 1..=720 {
    load = asks(0, one_if(period % 6 == 0), 1000)
    report = run_period(edit planner, asks(1, 50, 600) + [(1, 400)] + load)
    expect report.reserves == [0] and report.earned == 20_000
  }
}

test "requests that are cancelled, for 0 or too large don't count toward the limit of 1,000" {
  (is_last_cancelled, reserve) = each((true, 3000), (false, 0))
  var planner = Planner(24_000, [90, 20])
  for at in 0..1000 { _ = planner.request(1, 10_000 - 9 * at) }
  if is_last_cancelled { _ = planner.cancel(1000) }
  expect run_period(edit planner, [(1, 0), (1, 24_001), (0, 3000)])
    == Report { reserves: [reserve], earned: 479_940, lost: :exactly(210_060) }
}

test "a period with no requests takes a place in the memory, like any other" {
  (empty_periods, reserve) = each((4, 100), (5, 0))
  var planner = Planner(120, [100, 1], Options { steadiness: 3 })
  expect run_period(edit planner, [(1, 120), (0, 100)]).reserves == [100]
  for _ in 0..empty_periods { expect planner.close_period().reserves == [100] }
  expect run_period(edit planner, [(1, 120)]).reserves == [reserve]
}

test "declined requests count as demand, until they're forgotten" {
  var planner = Planner(120, [100, 1], Options { steadiness: 3 })
  expect run_period(edit planner, one_each([100, 120])).reserves == [100]
  for _ in 0..5 {
    expect run_period(edit planner, one_each([0, 120])).reserves == [100]
  }

  expect run_period(edit planner, one_each([0, 120])).reserves == [0]
}

test "a reserve follows a change in demand, however long it has been settled" {
  var planner = Planner(50, [2, 1])
  for _ in 0..500 { _ = run_period(edit planner, in_units([10, 50])) }
  for _ in 0..40 { _ = run_period(edit planner, in_units([30, 50])) }
  expect planner.reserves == [30]
  for _ in 0..60 { _ = run_period(edit planner, in_units([0, 50])) }
  expect planner.reserves == [0]
}

test "a lower steadiness follows a change sooner, up or down" {
  (before, after) = each((10, 30), (30, 10))
  var last_wait = 0
  for steadiness in [1, 5, 20, 50, 100, 250] {
    var planner = Planner(50, [2, 1], Options { steadiness }), wait = 0
    for _ in 0..500 { _ = run_period(edit planner, in_units([before, 50])) }
    while planner.reserves != [after] {
      _ = run_period(edit planner, in_units([after, 50]))
      wait += 1
      expect wait <= 2 * steadiness
    }

    expect wait > last_wait
    last_wait = wait
  }
}

test "with a higher steadiness, the reserve wanders less" {
  var last_distance = Int.max_value()
  for steadiness in [1, 5, 20, 50, 150] {
    var rng = random.new(6), planner = Planner(30, [2, 1], Options { steadiness }), distance = 0
    for period in 0..800 {
      before = planner.reserves[0]
      _ = run_period(edit planner, in_units(draw_demand(edit rng, [(0, 30), (30, 30)])))
      if period >= 300 { distance += (planner.reserves[0] - before).abs() }
    }

    expect distance < last_distance
    last_distance = distance
  }
}

test "starting reserves are trusted until the periods seen outweigh those that haven't been" {
  (start, demand, periods) = each((40, 0, 42), (0, 40, 29))
  var planner = Planner(100, [2, 1], Options { starting_reserves: [start] })
  for period in 0..=periods {
    _ = planner.request(1, 60)
    reserves = run_period(edit planner, one_each([demand, 40])).reserves
    expect reserves == [if period < periods { start } else { demand }]
  }
}

test "a starting reserve still fits its load after a period without one" {
  var planner = Planner(1000, [90, 20], Options { starting_reserves: [800] })
  _ = run_period(edit planner, asks(1, 1000, 1))
  for _ in 0..1000 { _ = planner.request(1, 1) }
  expect planner.request(0, 800) == :accepted
}
