part of latecomers

// A request that's cancelled, for nothing, or for more than the capacity adds nothing to the best
// choice.
proof fn only_usable_requests_count(requests: [Request], values: [Int], capacity: Int, room: Int) {
  require room <= capacity

  claim best_choice(
    requests.filter(request => not request.is_cancelled and 1 <= request.amount <= capacity),
    values,
    room,
  ) == best_choice(requests, values, room)

  if requests.last() is some(last) {
    others = requests[..requests.size - 1]
    only_usable_requests_count(others, values, capacity, room)
    only_usable_requests_count(others, values, capacity, room - last.amount)
  }
}

proof fn items_stand_for_requests(items: [Item], requests: [Request], values: [Int], room: Int) {
  require items.size == requests.size
  require every i, request in requests {
    not request.is_cancelled
      and items[i].amount == request.amount
      and values.get(request.class) == items[i].unit_value
  }

  claim hindsight.best_of(items, room) == best_choice(requests, values, room)

  if requests.last() is some(last) {
    rest = requests.size - 1
    items_stand_for_requests(items[..rest], requests[..rest], values, room)
    items_stand_for_requests(items[..rest], requests[..rest], values, room - last.amount)
  }
}

proof fn earnings_are_limited(requests: [Request], values: [Int]) {
  require values.size > 0 and is_ranked(values)
  require every request in requests { request.class < values.size }

  claim 0 <= earned_by(requests, values) <= accepted_from(requests, 0) * values[0]

  if requests.last() is some(last) { earnings_are_limited(requests[..requests.size - 1], values) }
}

proof fn only_what_was_asked_matters(
  a: [Request],
  b: [Request],
  cancellations: [Cancellation],
  changes: [Change],
  reserves: [Int],
  capacity: Int,
  classes: Int,
) {
  claim if asks_the_same(a, b) {
    decided(a, cancellations, changes, reserves, capacity, classes)
      == decided(b, cancellations, changes, reserves, capacity, classes)
  }

  decreases a.size + cancellations.size + changes.size

  if changes.last() is some(change) and change.after >= a.size + cancellations.size {
    only_what_was_asked_matters(
      a,
      b,
      cancellations,
      changes[..changes.size - 1],
      reserves,
      capacity,
      classes,
    )
  } else if cancellations.last() is some(latest) and latest.after >= a.size {
    only_what_was_asked_matters(
      a,
      b,
      cancellations[..cancellations.size - 1],
      changes,
      reserves,
      capacity,
      classes,
    )
  } else if a.size > 0 and b.size > 0 {
    only_what_was_asked_matters(
      a[..a.size - 1],
      b[..b.size - 1],
      cancellations,
      changes,
      reserves,
      capacity,
      classes,
    )
  }
}

// If no change in a whole period would fail, then none in the first part of it would.
proof fn earlier_calls_could_be_made(
  requests: [Request],
  cancellations: [Cancellation],
  changes: [Change],
  asked: Int,
  cancelled: Int,
  changed: Int,
  reserves: [Int],
  capacity: Int,
  classes: Int,
) {
  require 0 <= asked <= requests.size
    and 0 <= cancelled <= cancellations.size
    and 0 <= changed <= changes.size

  claim if came_first(asked, cancelled, changed, cancellations, changes)
      and decided(requests, cancellations, changes, reserves, capacity, classes) is not none {
    decided(
      requests[..asked],
      cancellations[..cancelled],
      changes[..changed],
      reserves,
      capacity,
      classes,
    ) is not none
  }

  decreases requests.size + cancellations.size + changes.size

  if changes.last() is some(change) and change.after >= requests.size + cancellations.size {
    if changed < changes.size {
      earlier_calls_could_be_made(
        requests,
        cancellations,
        changes[..changes.size - 1],
        asked,
        cancelled,
        changed,
        reserves,
        capacity,
        classes,
      )
    }
  } else if cancellations.last() is some(latest) and latest.after >= requests.size {
    if cancelled < cancellations.size {
      earlier_calls_could_be_made(
        requests,
        cancellations[..cancellations.size - 1],
        changes,
        asked,
        cancelled,
        changed,
        reserves,
        capacity,
        classes,
      )
    }
  } else if asked < requests.size {
    earlier_calls_could_be_made(
      requests[..requests.size - 1],
      cancellations,
      changes,
      asked,
      cancelled,
      changed,
      reserves,
      capacity,
      classes,
    )
  }
}

proof fn a_replay_decides_as_a_planner_does(
  requests: [Request],
  reserves: [Int],
  capacity: Int,
  values: [Int],
) {
  spec sold = replay.accepted(asks_in(requests, capacity), capacity, reserves)

  require decided(requests, [], [], reserves, capacity, values.size) == requests
  require every request in requests { request.class < values.size }

  claim every class: Int {
    replay.allowance_after(sold, class, capacity, reserves)
      == capacity - held_above(reserves, class) - accepted_from(requests, class)
  }

  claim replay.value_of(sold, values) == earned_by(requests, values)

  if requests.last() is some(last) {
    others = requests[..requests.size - 1]
    prove decided(others, [], [], reserves, capacity, values.size) == others
    prove last.is_accepted == leaves_room(others, reserves, capacity, last.class, last.amount)
      and not last.is_cancelled
    a_replay_decides_as_a_planner_does(others, reserves, capacity, values)
    earlier = asks_in(others, capacity)
    before = replay.accepted(earlier, capacity, reserves)
    if 1 <= last.amount <= capacity {
      ask = Ask { class: last.class, amount: last.amount }
      prove asks_in(requests, capacity) == earlier + [ask]
      prove sold == if last.is_accepted { before + [ask] } else { before }
    } else {
      prove asks_in(requests, capacity) == earlier
      prove accepted_from(others, 0) >= 0
      prove last.amount == 0 or not last.is_accepted
    }
  }
}
