// Helpers that several files of tests share. There are no tests here.
import json
import latecomers { Options, Planner, Report }
import random

// A period's requests, each as its class and its amount.
pub type Period = List<(Int, Int)>

// The periods that a planner gets to learn in, before what it earns is counted.
pub const warm_up = 120

// Ten units, of which 4 are held for class 0.
pub fn holding_four() -> Planner { Planner(10, [90, 20], Options { starting_reserves: [4] }) }

// Ten units, of which 2 are held for class 0, and 5 for classes 0 and 1 together.
pub fn three_classes() -> Planner {
  Planner(10, [9, 5, 2], Options { starting_reserves: [2, 5] })
}

pub fn reload_if(is_saved: Bool, edit planner: Planner) {
  if is_saved { planner = json.decode<Planner>(json.encode(planner)) }
}

pub fn asks(class: Int, count: Int, amount: Int) -> Period { List.filled(count, (class, amount)) }

pub fn drawn_asks(edit rng: random.Rng, class: Int, count: Int, low: Int, high: Int) -> Period {
  var period = Period()
  for _ in 0..count { period.push((class, rng.between(low, high))) }
  period
}

// One request from each class, cheapest first.
pub fn one_each(amounts: [Int]) -> Period {
  var period = Period()
  for class, amount in reverse amounts { period.push((class, amount)) }
  period
}

// Each class's demand is uniform in its range.
pub fn draw_demand(edit rng: random.Rng, ranges: [(Int, Int)]) -> List<Int> {
  var demand = List<Int>()
  for (low, high) in ranges { demand.push(rng.between(low, high)) }
  demand
}

// Each class's demand in requests for 1, cheapest first.
pub fn in_units(demand: [Int]) -> Period {
  var period = Period()
  for class, units in reverse demand { period += asks(class, units, 1) }
  period
}

pub fn one_if(comes: Bool) -> Int {
  if comes { 1 } else { 0 }
}

// Makes the period's requests, and closes it.
pub fn run_period(edit planner: Planner, period: Period) -> Report {
  for (class, amount) in period { _ = planner.request(class, amount) }
  planner.close_period()
}

// The mean that a new planner earns after the warm-up.
pub fn mean_learned(capacity: Int, values: [Int], periods: [Period]) -> Int {
  var planner = Planner(capacity, values), total = 0
  for at, period in periods {
    earned = run_period(edit planner, period).earned
    if at >= warm_up { total += earned }
  }

  total / (periods.size - warm_up)
}

// What a planner with these reserves earns in the period.
pub fn earned_with(reserves: [Int], capacity: Int, values: [Int], period: Period) -> Int {
  var planner = Planner(capacity, values, Options { starting_reserves: copy reserves }), earned = 0
  for (class, amount) in period {
    if planner.request(class, amount) is :accepted { earned += amount * values[class] }
  }

  earned
}

// The mean that fixed reserves earn after the warm-up.
pub fn mean_with(reserves: [Int], capacity: Int, values: [Int], periods: [Period]) -> Int {
  counted = periods[warm_up..]
  counted.sum(period => earned_with(reserves, capacity, values, period)) / counted.size
}
