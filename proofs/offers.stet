part of latecomers

proof fn room_is_least_allowance(
  allowances: [Int],
  requests: [Request],
  reserves: [Int],
  capacity: Int,
  class: Int,
  room: Int,
) {
  require 0 <= class < allowances.size and are_allowances(allowances, requests, reserves, capacity)
  require allowances[..class + 1].min() == room

  claim every request in requests {
    leaves_room(requests, reserves, capacity, class, request.amount) == (request.amount <= room)
  }
}

proof fn passing_over_changes_nothing(
  requests: [Request],
  reserves: [Int],
  capacity: Int,
  class: Int,
  from: Int,
  to: Int,
) {
  spec now = offered_to_class(requests, reserves, capacity, class, from)

  require 0 <= from <= to <= requests.size
  require every at in from..to {
    not (now[at].waits()
      and now[at].class == class
      and leaves_room(now, reserves, capacity, class, now[at].amount))
  }

  claim offered_to_class(requests, reserves, capacity, class, to) == now

  decreases to - from

  if from < to {
    passing_over_changes_nothing(requests, reserves, capacity, class, from, to - 1)
  }
}

proof fn one_more_is_listed(
  numbers: [Int],
  start: [Request],
  before: [Request],
  after: [Request],
  first_number: Int,
  at: Int,
) {
  require only_accepts_waiting(start, before)
    and lists_those_accepted(numbers, start, before, first_number)
  require 0 <= at < before.size and before[at].waits()
  require after == before.with_item_at(at, Request { ..before[at], is_accepted: true })
  require every number in numbers {
    comes_before(before[number - first_number].class, number - first_number, before[at].class, at)
  }

  claim lists_those_accepted(numbers + [first_number + at], start, after, first_number)
}

// Room only shrinks as the list is gone through, so whoever is passed over never fits later.
proof fn accepting_makes_no_room(before: [Request], after: [Request], class: Int) {
  require only_accepts_waiting(before, after)

  claim accepted_from(before, class) <= accepted_from(after, class)

  if before.size > 0 {
    accepting_makes_no_room(before[..before.size - 1], after[..after.size - 1], class)
  }
}

proof fn class_is_left_with_nobody_who_fits(
  requests: [Request],
  reserves: [Int],
  capacity: Int,
  class: Int,
  count: Int,
) {
  spec after = offered_to_class(requests, reserves, capacity, class, count)

  require 0 <= count <= requests.size

  claim every at in 0..count {
    if after[at].waits() and after[at].class == class {
      not leaves_room(after, reserves, capacity, class, after[at].amount)
    }
  }

  if count > 0 {
    class_is_left_with_nobody_who_fits(requests, reserves, capacity, class, count - 1)
    before = offered_to_class(requests, reserves, capacity, class, count - 1)
    prove every upper in 0..class + 1 {
      accepted_from(before, upper) <= accepted_from(after, upper)
    }
  }
}

proof fn offering_leaves_nobody_who_fits(
  requests: [Request],
  reserves: [Int],
  capacity: Int,
  classes: Int,
) {
  spec after = offered(requests, reserves, capacity, classes)

  claim every request in after {
    if request.waits() and request.class < classes {
      not leaves_room(after, reserves, capacity, request.class, request.amount)
    }
  }

  if classes > 0 {
    offering_leaves_nobody_who_fits(requests, reserves, capacity, classes - 1)
    before = offered(requests, reserves, capacity, classes - 1)
    class_is_left_with_nobody_who_fits(before, reserves, capacity, classes - 1, requests.size)
    prove every upper in 0..classes {
      accepted_from(before, upper) <= accepted_from(after, upper)
    } by {
      accepting_makes_no_room(before, after, upper)
    }
  }
}

proof fn least_depends_on_who_waits(a: [Request], b: [Request], class: Int, from: Int, to: Int) {
  require 0 <= from and to <= min(a.size, b.size)
  require every at in from..to {
    a[at] == b[at]
      or not ((a[at].waits() and a[at].class == class) or (b[at].waits() and b[at].class == class))
  }

  claim least_waiting(a, class, from, to) == least_waiting(b, class, from, to)
  decreases to - from

  if from < to { least_depends_on_who_waits(a, b, class, from, to - 1) }
}

// A request that's added or changed only matters to its own class and block.
proof fn other_blocks_stay(before: [Request], after: [Request], position: Int, classes: Int) {
  require 0 <= position < after.size and before.size <= after.size
  require every at, request in before {
    after[at] == request or (at == position and after[at].class == request.class)
  }

  claim every class in 0..classes {
    every block in 0..(before.size + block_size - 1) / block_size {
      from = block * block_size
      to = min((block + 1) * block_size, before.size)
      if class != after[position].class or not (from <= position < to) {
        least_waiting(before, class, from, to) == least_waiting(after, class, from, to)
      }
    }
  } by {
    least_depends_on_who_waits(
      before,
      after,
      class,
      block * block_size,
      min((block + 1) * block_size, before.size),
    )
  }
}

proof fn accepting_leaves_the_best_choice(
  before: [Request],
  after: [Request],
  values: [Int],
  room: Int,
) {
  require only_accepts_waiting(before, after)

  claim best_choice(before, values, room) == best_choice(after, values, room)

  if before.last() is some(last) {
    rest = before.size - 1
    accepting_leaves_the_best_choice(before[..rest], after[..rest], values, room)
    accepting_leaves_the_best_choice(before[..rest], after[..rest], values, room - last.amount)
  }
}
