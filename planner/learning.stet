// Remembers the period that's closing, and gathers what the search for new reserves needs.

part of latecomers

fn Planner.remember_period(edit self) {
  claim identical(self, Planner { ..old self, recent: @recent })
  claim @recent.size == min((old @recent).size + 1, reserve_search.span(@steadiness))
  claim @remembers(old @recent, @requests)
  claim @remembers_class_0_demand()

  asks = usable_requests(@requests, @capacity)
    .map(request => Ask { class: request.class, amount: request.amount })
  prove asks == asks_in(@requests, @capacity)
  prove replay.class_0_demand(asks) == demand_above(@requests, 0, @capacity)
  if @recent.size == reserve_search.span(@steadiness) { _ = @recent.remove(0) }
  @recent.push(replay.record(asks, @capacity, @values.size))
}

// Whether a request counts in demand, in the memory and in hindsight. No reserve could have made
// room for one that's larger than the capacity, and one for 0 needs none.
fn Request.is_usable(self, capacity: Int) -> Bool { not @is_cancelled and 1 <= @amount <= capacity }

fn usable_requests(requests: [Request], capacity: Int) -> List<Request> {
  requests.filter(request => request.is_usable(capacity))
}

fn Planner.next_reserves(self) -> List<Int> {
  proved require @remembers_class_0_demand()

  claim @evidence().misses_no_move_to_demand(result)
  claim result.size == @reserves.size and is_nested(result, @capacity)
  claim every i, reserve in result {
    is_between(reserve, @reserves[i], demand_above(@requests, i, @capacity))
  }

  claim every i, reserve in result {
    if @values[i] == @values[i + 1] { reserve <= max(@reserves[i], held_above(result, i)) }
  }

  claim if result.size > 0 and result[0] != @reserves[0] and result[0] > 0 {
    any period in @recent { replay.holds_class_0_request(period, result[0]) }
  }

  @evidence().next_reserves()
}

fn Planner.evidence(self) -> Evidence {
  claim result.capacity == @capacity and result.values == @values and result.reserves == @reserves
  claim result.recent == @recent and result.span == min(2 * @steadiness, reserve_search.max_span)
  claim result.is_trusted == @is_trusted and result.demands.size == @reserves.size
  claim every i, demand in result.demands { demand == @capped_demand(i) }

  Evidence {
    capacity: @capacity,
    values: @values,
    reserves: @reserves,
    demands: @demands(),
    recent: @recent,
    span: reserve_search.span(@steadiness),
    is_trusted: @is_trusted,
  }
}

// Returns the demand above each reserve, as far as the capacity.
fn Planner.demands(self) -> List<Int> {
  claim result.size == @reserves.size and is_nested(result, @capacity)
  claim every i, demand in result { demand == @capped_demand(i) }

  asked = @asked_by_class()
  var demands = List<Int>(), total = 0
  for i in 0..@reserves.size {
    invariant demands.size == i
      and total >= 0
      and total == @capped_demand(i - 1)
      and is_nested(demands, total)

    total += min(asked[i], @capacity - total)
    demands.push(total)
  }

  demands
}

// Adds up each class's demand, as far as the capacity.
fn Planner.asked_by_class(self) -> List<Int> {
  claim result.size == @values.size
  claim every class, total in result {
    total >= 0 and total == min(demand_of(@requests, class, @capacity), @capacity)
  }

  var asked = List.filled(@values.size, 0)
  for request in @requests {
    if request.is_usable(@capacity) {
      asked[request.class] += min(request.amount, @capacity - asked[request.class])
    }
  }

  asked
}
