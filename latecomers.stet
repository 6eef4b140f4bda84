// Holds back part of a perishable capacity for more valuable requests that arrive later.
//
// Classes are numbered from 0, the most valuable. Reserve i is the room that's held for classes 0
// to i together, so there's one reserve fewer than there are classes.
//
// This file has a planner's state, the rules that it always keeps, and how one is made. Its calls
// are in the parts, in planner/.

pub module

must not panic
must terminate
must be proved

part planner/types, planner/booking, planner/ledger, planner/waitlist
part planner/closing, planner/learning, planner/saving
part planner/lemmas, planner/definitions
part proofs/planner, proofs/offers

import json { Json }
import ./hindsight { Item }
import ./int_limits { max_int }
import ./replay { Ask }
import ./reserve_search { Evidence }

// A period has to start by this number, so that its requests' numbers all fit in an Int. A list's
// size is a Size, which is at most 2^56, so no period has more requests than that.
const max_first_number = max_int - (1 << 56)

pub type Planner {
  pub readonly capacity: Int,

  // What one unit of capacity earns in each class.
  pub readonly values: List<Int>,
  pub readonly reserves: List<Int>,

  // This period's requests, in the order that they came, at their latest amounts.
  pub readonly requests: List<Request>,

  // The number of this period's first request. The others count on from it.
  pub readonly first_number: Int,

  // Each in the order that they came. They're kept so that a load can decide the period again.
  cancellations: List<Cancellation>,
  changes: List<Change>,
  ledger: Ledger,
  steadiness: Int,
  hindsight_steps: Int,

  // Whether it was given starting reserves.
  is_trusted: Bool,

  // Records of the periods that it remembers, oldest first.
  recent: List<List<Run>>,
}
  claim @steadiness >= 1 and @recent.size <= reserve_search.span(@steadiness)
  claim every period in @recent {
    every run in period { run.class < @values.size }
  }
  claim is_ranked(@values) and @reserves.size == @values.size - 1
  claim @capacity >= 0 and @capacity * @values[0] <= Int.max_value() and @hindsight_steps >= 0
  claim is_nested(@reserves, @capacity)
  claim every request in @requests { request.class < @values.size }
  claim 1 <= @first_number <= max_first_number

  // Accepted amounts never exceed the capacity, and never take what's held for better classes.
  claim accepted_from(@requests, 0) <= @capacity
  claim every i, reserve in @reserves { accepted_from(@requests, i + 1) <= @capacity - reserve }

  // Nobody is left waiting whom the planner would accept as a new request.
  claim nobody_fits(@requests, @reserves, @capacity)

  // Each request was accepted just if there was room for it when it came, or when a cancellation
  // or a change had the list gone through. Each change was to an accepted request, and had room.
  claim decided(
    first_asked(@requests, @changes),
    @cancellations,
    @changes,
    @reserves,
    @capacity,
    @values.size,
  ) == @requests
  claim could_be_made(first_asked(@requests, @changes), @cancellations, @changes, @capacity)
  claim every at, request in @requests {
    request.is_cancelled == any cancellation in @cancellations { cancellation.position == at }
  }

  claim @ledger.capacity == @capacity and @ledger.reserves == @reserves
  claim @ledger.allowances.size == @values.size and @ledger.agrees_with(@requests)

  // Apart from its amount, a request changes only by being cancelled, or by being accepted while it
  // waits. So one that's accepted stays so unless it's cancelled, and one that's cancelled or
  // declined never is. `change_amount` has its own claim of this.
  claim every pub method except [close_period, change_amount] {
    every at, before in old @requests {
      @requests.get(at) is some(after)
        and (after == before
          or after == before.cancelled()
          or (before.waits() and after == Request { ..before, is_accepted: true }))
    }
  }

  // Reserves change only between periods.
  claim every pub method except [close_period] { @reserves == old @reserves }

  // So do the numbering and the rest of what was learned, and the settings never change.
  claim every pub method except [close_period] { @first_number == old @first_number }
  claim every pub method except [close_period] { @recent == old @recent }
  claim every pub method {
    @capacity == old @capacity
      and @values == old @values
      and @steadiness == old @steadiness
      and @hindsight_steps == old @hindsight_steps
      and @is_trusted == old @is_trusted
  }

// Makes a planner for classes with these values per unit, which go from highest to lowest.
pub fn Planner.new(capacity: Int, values: [Int], options: Options = Options {}) -> Planner
    fails SetupError {
  spec given = options.starting_reserves

  claim succeeds
    == (capacity >= 0
      and values.size > 0
      and is_ranked(values)
      and capacity * values[0] <= Int.max_value()
      and options.steadiness >= 1
      and options.hindsight_steps >= 0
      and if given is some(starting) {
        starting.size == values.size - 1 and is_nested(starting, capacity)
      })

  // An error names something that really is wrong.
  claim if fails :negative_capacity { capacity < 0 }
  claim if fails :no_classes { values.is_empty() }
  claim if fails :value_not_positive {
    any value in values { value < 1 }
  }

  claim if fails :values_not_ranked {
    any i in 1..values.size { values[i] > values[i - 1] }
  }

  claim if fails :total_value_too_large { capacity * values[0] > Int.max_value() }
  claim if fails :wrong_reserve_count {
    given is some(starting) and starting.size != values.size - 1
  }

  claim if fails :reserves_not_nested {
    given is some(starting) and not is_nested(starting, capacity)
  }

  claim if fails :steadiness_not_positive { options.steadiness < 1 }
  claim if fails :negative_hindsight_steps { options.hindsight_steps < 0 }

  claim if succeeds and given is some(starting) {
    result.reserves == starting and result.is_trusted
  }

  claim if succeeds and given is none {
    result.reserves.all(reserve => reserve == 0) and not result.is_trusted
  }

  claim if succeeds {
    result.capacity == capacity
      and result.values == values
      and result.steadiness == options.steadiness
      and result.hindsight_steps == options.hindsight_steps
      and result.requests.is_empty()
      and result.first_number == 1
      and result.recent.is_empty()
  }

  if capacity < 0 { fail :negative_capacity }
  highest_value = values.first() else fail :no_classes
  if values.any(value => value < 1) { fail :value_not_positive }
  for class in 1..values.size {
    if values[class] > values[class - 1] { fail :values_not_ranked }
  }

  if capacity.checked_mul(highest_value) is none { fail :total_value_too_large }

  reserves = options.starting_reserves else List.filled(values.size - 1, 0)
  if reserves.size != values.size - 1 { fail :wrong_reserve_count }
  if not reserves.is_sorted() or reserves.any(reserve => not (0 <= reserve <= capacity)) {
    fail :reserves_not_nested
  }

  if options.steadiness < 1 { fail :steadiness_not_positive }
  if options.hindsight_steps < 0 { fail :negative_hindsight_steps }

  ledger = Ledger(capacity, reserves)
  Planner {
    capacity,
    values: copy values,
    reserves,
    requests: [],
    first_number: 1,
    cancellations: [],
    changes: [],
    ledger,
    steadiness: options.steadiness,
    hindsight_steps: options.hindsight_steps,
    is_trusted: options.starting_reserves is not none,
    recent: [],
  }
}
