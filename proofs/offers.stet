part of latecomers

proof fn room_is_least_allowance(
  allowances: [Int],
  requests: [Request],
  reserves: [Int],
  capacity: Int,
  class: Int,
  room: Int,
) {
  require 0 <= class < allowances.size and are_allowances(allowances, requests, reserves, capacity)
  require allowances[..class + 1].min() == room

  claim every request in requests {
    leaves_room(requests, reserves, capacity, class, request.amount) == (request.amount <= room)
  }
}

proof fn passing_over_changes_nothing(
  requests: [Request],
  reserves: [Int],
  capacity: Int,
  class: Int,
  from: Int,
  to: Int,
) {
  spec now = offered_to_class(requests, reserves, capacity, class, from)

  require 0 <= from <= to <= requests.size
  require every at in from..to {
    not (now[at].waits()
      and now[at].class == class
      and leaves_room(now, reserves, capacity, class, now[at].amount))
  }

  claim offered_to_class(requests, reserves, capacity, class, to) == now

  decreases to - from

  if from < to {
    passing_over_changes_nothing(requests, reserves, capacity, class, from, to - 1)
  }
}

proof fn class_is_left_with_nobody_who_fits(
  requests: [Request],
  reserves: [Int],
  capacity: Int,
  class: Int,
  count: Int,
) {
  spec after = offered_to_class(requests, reserves, capacity, class, count)

  require 0 <= count <= requests.size

  claim every at in 0..count {
    if after[at].waits() and after[at].class == class {
      not leaves_room(after, reserves, capacity, class, after[at].amount)
    }
  }

  if count > 0 {
    class_is_left_with_nobody_who_fits(requests, reserves, capacity, class, count - 1)
  }
}

// Room only shrinks as the list is gone through, so whoever is passed over never fits later.
proof fn offering_leaves_nobody_who_fits(
  requests: [Request],
  reserves: [Int],
  capacity: Int,
  classes: Int,
) {
  spec after = offered(requests, reserves, capacity, classes)

  claim every request in after {
    if request.waits() and request.class < classes {
      not leaves_room(after, reserves, capacity, request.class, request.amount)
    }
  }

  if classes > 0 {
    offering_leaves_nobody_who_fits(requests, reserves, capacity, classes - 1)
    before = offered(requests, reserves, capacity, classes - 1)
    class_is_left_with_nobody_who_fits(before, reserves, capacity, classes - 1, requests.size)
    prove every upper in 0..classes { accepted_from(before, upper) <= accepted_from(after, upper) }
  }
}

// A request that's added or changed only matters to its own class and block.
proof fn other_blocks_stay(before: [Request], after: [Request], position: Int, classes: Int) {
  require 0 <= position < after.size and before.size <= after.size
  require every at, request in before {
    after[at] == request or (at == position and after[at].class == request.class)
  }

  claim every class in 0..classes {
    every block in 0..(before.size + block_size - 1) / block_size {
      from = block * block_size
      to = min((block + 1) * block_size, before.size)
      if class != after[position].class or not (from <= position < to) {
        least_waiting(before, class, from, to) == least_waiting(after, class, from, to)
      }
    }
  }
}

proof fn accepting_leaves_the_best_choice(
  before: [Request],
  after: [Request],
  values: [Int],
  room: Int,
) {
  require only_accepts_waiting(before, after)

  claim best_choice(before, values, room) == best_choice(after, values, room)

  if before.last() is some(last) {
    rest = before.size - 1
    accepting_leaves_the_best_choice(before[..rest], after[..rest], values, room)
    accepting_leaves_the_best_choice(before[..rest], after[..rest], values, room - last.amount)
  }
}
