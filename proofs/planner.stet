part of latecomers

// A request that's cancelled, for nothing, or for more than the capacity adds nothing to the best
// choice.
proof fn only_usable_requests_count(requests: [Request], values: [Int], capacity: Int, room: Int) {
  require room <= capacity

  claim best_choice(
    requests.filter(request => not request.is_cancelled and 1 <= request.amount <= capacity),
    values,
    room,
  ) == best_choice(requests, values, room)

  if requests.last() is some(last) {
    others = requests[..requests.size - 1]
    only_usable_requests_count(others, values, capacity, room)
    only_usable_requests_count(others, values, capacity, room - last.amount)
  }
}

proof fn items_stand_for_requests(items: [Item], requests: [Request], values: [Int], room: Int) {
  require items.size == requests.size
  require every i, request in requests {
    not request.is_cancelled
      and items[i].amount == request.amount
      and values.get(request.class) == items[i].unit_value
  }

  claim hindsight.best_of(items, room) == best_choice(requests, values, room)

  if requests.last() is some(last) {
    rest = requests.size - 1
    items_stand_for_requests(items[..rest], requests[..rest], values, room)
    items_stand_for_requests(items[..rest], requests[..rest], values, room - last.amount)
  }
}

proof fn earnings_are_limited(requests: [Request], values: [Int]) {
  require values.size > 0 and is_ranked(values)
  require every request in requests { request.class < values.size }

  claim 0
    <= requests.sum(request => {
      if request.is_accepted { request.amount * values[request.class] } else { 0 }
    })
    <= accepted_from(requests, 0) * values[0]

  if requests.last() is some(last) { earnings_are_limited(requests[..requests.size - 1], values) }
}

proof fn only_what_was_asked_matters(
  a: [Request],
  b: [Request],
  cancellations: [Cancellation],
  reserves: [Int],
  capacity: Int,
  classes: Int,
) {
  claim if asks_the_same(a, b) {
    decided(a, cancellations, reserves, capacity, classes)
      == decided(b, cancellations, reserves, capacity, classes)
  }

  decreases a.size + cancellations.size

  if cancellations.last() is some(latest) and latest.after >= a.size {
    only_what_was_asked_matters(
      a,
      b,
      cancellations[..cancellations.size - 1],
      reserves,
      capacity,
      classes,
    )
  } else if a.size > 0 and b.size > 0 {
    only_what_was_asked_matters(
      a[..a.size - 1],
      b[..b.size - 1],
      cancellations,
      reserves,
      capacity,
      classes,
    )
  }
}
