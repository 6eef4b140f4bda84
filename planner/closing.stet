// Ends a period, and reports what it earned and lost.

part of latecomers

// Ends the period. The waiting list is offered all that's unused, even if it was held, and the rest
// perishes. Then the reserves move, and the whole capacity is free again.
pub fn Planner.close_period(edit self) -> Report {
  spec next_number = old @first_number + (old @requests).size

  // The requests as they end, after the list has been gone through with no reserves.
  spec ended = offered(old @requests, [], old @capacity, (old @values).size)

  claim @requests.is_empty()
  claim @recent.size == min((old @recent).size + 1, min(2 * @steadiness, reserve_search.max_span))
  claim @remembers(old @recent, old @requests)
  claim @first_number == if next_number <= max_first_number { next_number } else { 1 }
  claim result.reserves == @reserves
  claim result.earned == earned_by(ended, @values)

  claim lists_those_accepted(result.accepted_at_close, old @requests, ended, old @first_number)
  claim lists_those_waiting(result.lapsed, ended, old @first_number)

  // The close takes nobody's room away and oversells nothing, and nobody lapses who'd still fit.
  claim only_accepts_waiting(old @requests, ended) and accepted_from(ended, 0) <= @capacity
  claim every request in ended {
    if request.waits() { accepted_from(ended, 0) + request.amount > @capacity }
  }

  claim result.lost.includes(best_choice(old @requests, @values, @capacity) - result.earned)
  claim match result.lost {
    :exactly(value) => value >= 0
    :between(low, high) => {
      0 <= low < high and @hindsight_steps < (old @requests).size * (@capacity + 1)
    }
  }

  // A reserve can only move toward the demand above it, and never past it.
  claim every i, reserve in @reserves {
    is_between(reserve, old @reserves[i], demand_above(old @requests, i, @capacity))
  }

  // Between two classes of the same value, it rises only as far as the reserve before it pushes it.
  claim every i, reserve in @reserves {
    if @values[i] == @values[i + 1] { reserve <= max(old @reserves[i], held_above(@reserves, i)) }
  }

  // The first reserve is never moved to where it holds room, but too little for any recent request.
  claim if @reserves.size > 0 and @reserves[0] != old @reserves[0] and @reserves[0] > 0 {
    any period in @recent { replay.holds_class_0_request(period, @reserves[0]) }
  }

  // Reserves never stay put when it would pay to follow the period's demand.
  claim Evidence { ..(old self).evidence(), recent: @recent }.misses_no_move_to_demand(@reserves)

  @remember_period()
  reserves = @next_reserves()
  prove identical(@evidence(), Evidence { ..(old self).evidence(), recent: @recent })

  // The list may take room that was held, so the planner's claims don't hold again until the next
  // period has started. Until then, a helper can be given its fields, but not `self`.
  accepted_at_close = @ledger.offer_all_room(edit @requests, @first_number)
  lapsed = waiting_numbers(@requests, @first_number)

  proof accepting_leaves_the_best_choice(old @requests, @requests, @values, @capacity)
  earned = earnings(@requests, @values, proof_only(@capacity))
  lost = loss(@requests, @values, @capacity, earned, @hindsight_steps)

  // Start the next period.
  @reserves = reserves
  @first_number = next_first_number(@first_number, @requests.size)
  @requests.clear()
  @cancellations.clear()
  @changes.clear()
  @ledger.restart(@reserves)
  Report { reserves: @reserves, earned, lost, accepted_at_close, lapsed }
}

fn earnings(requests: [Request], values: [Int], capacity: ProofOnly<Int>) -> Int {
  proved require values.size > 0 and is_ranked(values) and capacity * values[0] <= max_int
  proved require every request in requests { request.class < values.size }
  proved require accepted_from(requests, 0) <= capacity

  claim result == earned_by(requests, values)
  claim 0 <= result <= best_choice(requests, values, capacity)

  proof no_choice_beats_the_best(requests, values, capacity)
  var total = 0
  for at, request in requests {
    proof earnings_are_limited(requests[..at + 1], values)
    if request.is_accepted { total += request.amount * values[request.class] }
  }

  total
}

fn loss(requests: [Request], values: [Int], capacity: Int, earned: Int, steps: Int) -> Loss {
  proved require capacity >= 0 and every request in requests { request.class < values.size }
  proved require every value in values { value >= 1 and capacity * value <= max_int }
  proved require 0 <= earned <= best_choice(requests, values, capacity)

  claim result.includes(best_choice(requests, values, capacity) - earned)
  claim match result {
    :exactly(value) => value >= 0
    :between(low, high) => 0 <= low < high
  }

  claim result is :exactly(_) or steps < requests.size * (capacity + 1)

  usable = usable_requests(requests, capacity)
  items = usable.map(request => Item { amount: request.amount, unit_value: values[request.class] })

  proof only_usable_requests_count(requests, values, capacity, capacity)
  proof items_stand_for_requests(items, usable, values, capacity)
  best = hindsight.best_value(items, capacity, earned, steps)
  if best.low == best.high { return :exactly(best.low - earned) }
  :between(best.low - earned, best.high - earned)
}

// The numbers count on from one period to the next, and start again when they run out.
fn next_first_number(first_number: Int, requests: Size) -> Int {
  proved require first_number <= max_first_number

  next = first_number + requests
  if next <= max_first_number { next } else { 1 }
}
