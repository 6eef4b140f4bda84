// The terms that the planner's claims are written in. They say what the code has to do, so they
// share no logic with it. The waiting list's are in waitlist.stet.

part of latecomers

// Whether this amount fits in the capacity, and leaves each reserve above its class untouched.
pub spec fn Planner.has_room(self, class: Int, amount: Int) -> Bool {
  leaves_room(@requests, @reserves, @capacity, class, amount)
}

spec fn leaves_room(
  earlier: [Request],
  reserves: [Int],
  capacity: Int,
  class: Int,
  amount: Int,
) -> Bool {
  every upper in 0..class + 1 {
    accepted_from(earlier, upper) + amount <= capacity - held_above(reserves, upper)
  }
}

// How these requests would stand if they, the cancellations and the changes were made one by one,
// under these reserves, or none if a change would fail. It doesn't read how they stand now.
spec fn decided(
  requests: [Request],
  cancellations: [Cancellation],
  changes: [Change],
  reserves: [Int],
  capacity: Int,
  classes: Int,
) -> [Request]? {
  decreases requests.size + cancellations.size + changes.size

  if changes.last() is some(change) and change.after >= requests.size + cancellations.size {
    before =
      try decided(requests, cancellations, changes[..changes.size - 1], reserves, capacity, classes)
    if not could_change(before, change, reserves, capacity) { return none }
    return offered(with_amount(before, change.position, change.to), reserves, capacity, classes)
  }

  if cancellations.last() is some(latest) and latest.after >= requests.size {
    before = try decided(
      requests,
      cancellations[..cancellations.size - 1],
      changes,
      reserves,
      capacity,
      classes,
    )
    return offered(with_cancelled(before, latest.position), reserves, capacity, classes)
  }

  last = requests.last() else return requests
  earlier =
    try decided(requests[..requests.size - 1], cancellations, changes, reserves, capacity, classes)
  is_accepted = leaves_room(earlier, reserves, capacity, last.class, last.amount)
  earlier
    + [Request { class: last.class, amount: last.amount, is_accepted, may_wait: last.may_wait }]
}

spec fn could_change(requests: [Request], change: Change, reserves: [Int], capacity: Int) -> Bool {
  requests.get(change.position) is some(request)
    and request.is_accepted
    and request.amount == change.from
    and leaves_room(requests, reserves, capacity, request.class, change.to - change.from)
}

pub spec fn with_amount(requests: [Request], position: Int, amount: Int) -> [Request] {
  request = requests.get(position) else return requests
  if amount < 0 { return requests }
  requests.with_item_at(position, Request { ..request, amount })
}

// The requests at the amounts that they had before these changes.
spec fn first_asked(requests: [Request], changes: [Change]) -> [Request] {
  claim result.size == requests.size and every at, request in requests {
    result[at].class == request.class
      and result[at].may_wait == request.may_wait
      and result[at].amount == first_amount(changes, at, request.amount)
  }

  latest = changes.last() else return requests
  first_asked(with_amount(requests, latest.position, latest.from), changes[..changes.size - 1])
}

spec fn first_amount(changes: [Change], position: Int, amount: Int) -> Int {
  claim result == amount or any change in changes { change.position == position }

  latest = changes.last() else return amount
  before = if latest.position == position { latest.from } else { amount }
  first_amount(changes[..changes.size - 1], position, before)
}

// Whether nothing too large may wait, the cancellations are in order and have no repeats, and the
// changes are in order and are to these requests.
spec fn could_be_made(
  requests: [Request],
  cancellations: [Cancellation],
  changes: [Change],
  capacity: Int,
) -> Bool {
  (every request in requests { not request.may_wait or request.amount <= capacity })
    and (every i, later in cancellations {
      later.after <= requests.size and every j in 0..i {
        cancellations[j].after <= later.after and cancellations[j].position != later.position
      }
    })
    and every i, later in changes {
      later.position < requests.size
        and 0 <= later.after <= requests.size + cancellations.size
        and every j in 0..i { changes[j].after <= later.after }
    }
}

// Whether this many requests, cancellations and changes all came before the rest.
spec fn came_first(
  asked: Int,
  cancelled: Int,
  changed: Int,
  cancellations: [Cancellation],
  changes: [Change],
) -> Bool {
  (every i, cancellation in cancellations {
    if i < cancelled { cancellation.after <= asked } else { cancellation.after >= asked }
  })
    and every i, change in changes {
      if i < changed {
        change.after <= asked + cancelled
      } else {
        change.after >= asked + cancelled
      }
    }
}

spec fn asks_the_same(a: [Request], b: [Request]) -> Bool {
  a.size == b.size and every at, request in a {
    request.class == b[at].class
      and request.amount == b[at].amount
      and request.may_wait == b[at].may_wait
  }
}

// The total accepted from this class and those below it.
pub spec fn accepted_from(requests: [Request], class: Int) -> Int {
  requests.sum(request => if request.is_accepted and request.class >= class {
    request.amount
  } else {
    0
  })
}

// What the requests that stand accepted earn.
pub spec fn earned_by(requests: [Request], values: [Int]) -> Int {
  requests.sum(request => {
    if request.is_accepted { request.amount * (values.get(request.class) else 0) } else { 0 }
  })
}

// The most that whole requests could earn in this much room, by trying each one both in and out.
// Here and below, a cancelled request doesn't count.
pub spec fn best_choice(requests: [Request], values: [Int], room: Int) -> Int {
  last = requests.last() else return 0
  others = requests[..requests.size - 1]
  without = best_choice(others, values, room)
  if last.is_cancelled or last.amount > room { return without }
  value = last.amount * (values.get(last.class) else 0)
  max(without, best_choice(others, values, room - last.amount) + value)
}

// Whether the memory ends with these requests, just as they came unless they're over the limit, and
// before that has the latest of the earlier periods.
pub spec fn Planner.remembers(self, earlier: [List<Run>], requests: [Request]) -> Bool {
  latest = @recent.last() else return false
  asks = asks_in(requests, @capacity)
  earlier.ends_with(@recent[..@recent.size - 1])
    and if replay.run_count(asks) <= replay.max_exact_runs { replay.spelled_out(latest) == asks }
}

// Whether room for all of class 0's demand would hold one of its remembered requests.
spec fn Planner.remembers_class_0_demand(self) -> Bool {
  @capped_demand(0) == 0
    or any period in @recent { replay.holds_class_0_request(period, @capped_demand(0)) }
}

// The requests that some reserve could have made a difference to, in order.
spec fn asks_in(requests: [Request], capacity: Int) -> [Ask] {
  requests
    .filter(request => request.counts_in(capacity) and request.amount >= 1)
    .map(request => Ask { class: request.class, amount: request.amount })
}

pub spec fn Loss.includes(self, loss: Int) -> Bool {
  match self {
    :exactly(value) => loss == value
    :between(low, high) => low <= loss <= high
  }
}

// The total that classes 0 to `last` asked for, in requests that the capacity could hold.
pub spec fn demand_above(requests: [Request], last: Int, capacity: Int) -> Int {
  requests.sum(request => if request.class <= last and request.counts_in(capacity) {
    request.amount
  } else {
    0
  })
}

// The open period's demand from classes 0 to `last`, as far as the capacity.
pub spec fn Planner.capped_demand(self, last: Int) -> Int {
  min(demand_above(@requests, last, @capacity), @capacity)
}

// The earlier name of `capped_demand`, which importers' claims may still use.
pub spec fn Planner.served(self, last: Int) -> Int { @capped_demand(last) }

spec fn demand_of(requests: [Request], class: Int, capacity: Int) -> Int {
  requests.sum(request => if request.class == class and request.counts_in(capacity) {
    request.amount
  } else {
    0
  })
}

pub spec fn Request.counts_in(self, capacity: Int) -> Bool {
  not @is_cancelled and @amount <= capacity
}

spec fn is_between(x: Int, a: Int, b: Int) -> Bool { min(a, b) <= x <= max(a, b) }

spec fn held_above(reserves: [Int], class: Int) -> Int {
  if 1 <= class <= reserves.size { reserves[class - 1] } else { 0 }
}

spec fn is_ranked(values: [Int]) -> Bool {
  every i, value in values {
    value >= 1 and every j in 0..i { values[j] >= value }
  }
}

// This only gives importers a name for the definition. Moving it here would need a cycle of
// imports, and `stet add` would then warn of a loop that may not end.
pub spec fn is_nested(reserves: [Int], capacity: Int) -> Bool {
  reserve_search.is_nested(reserves, capacity)
}
