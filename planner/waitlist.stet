// The waiting list isn't stored. It's the requests that wait, by class and then by position.

part of latecomers

// So that a cancellation needn't read them all, the requests are taken in blocks of this many.
const block_size = 512

// For one class, the smallest amount that waits in each block.
type Smallest = List<Int?>

fn waiting_numbers(requests: [Request], first_number: Int) -> List<Int> {
  proved require 1 <= first_number <= max_first_number

  claim lists_those_waiting(result, requests, first_number)

  var waiters = List<(Int, Int)>()
  for at, request in requests {
    invariant every i, waiter in waiters {
      0 <= waiter.1 < at
        and requests[waiter.1].waits()
        and waiter.0 == requests[waiter.1].class
        and every j in 0..i { waiters[j].1 < waiter.1 }
    }

    invariant every i in 0..at {
      if requests[i].waits() {
        any waiter in waiters { waiter.1 == i }
      }
    }

    if request.is_waiting() { waiters.push((request.class, at)) }
  }

  waiters.sort_by(((class, _)) => class)
  waiters.map(((_, at)) => first_number + at)
}

// Goes through the list once, accepts each request that there's room for, and returns their
// numbers.
fn Ledger.offer_room(edit self, edit requests: List<Request>, first_number: Int) -> List<Int> {
  spec reserves = old @reserves
  spec capacity = old @capacity

  proved require @agrees_with(requests) and 1 <= first_number <= max_first_number

  claim @has_same_terms(old self) and @agrees_with(requests)
  claim requests == offered(old requests, reserves, capacity, @allowances.size)
  claim lists_those_accepted(result, old requests, requests, first_number)
  claim nobody_fits(requests, reserves, capacity)

  var accepted = List<Int>()
  for class in 0..@allowances.size {
    invariant @has_same_terms(old self) and @agrees_with(requests)
    invariant requests == offered(old requests, reserves, capacity, class)

    // Those accepted so far are listed in order.
    invariant lists_those_accepted(accepted, old requests, requests, first_number)

    // They're all from better classes, so this class's can follow them.
    invariant every number in accepted { requests[number - first_number].class < class }

    spec before = requests
    var from = 0
    loop {
      invariant 0 <= from <= requests.size
      invariant requests == offered_to_class(before, reserves, capacity, class, from)
      invariant lists_those_accepted(accepted, old requests, requests, first_number)
      invariant every number in accepted {
        comes_before(requests[number - first_number].class, number - first_number, class, from)
      }

      decreases requests.size - from

      room = @room_for(class)
      found = first_fitting(requests, @smallest[class], class, from, room)
      proof room_is_least_allowance(@allowances, requests, reserves, capacity, class, room)
      proof passing_over_changes_nothing(
        before,
        reserves,
        capacity,
        class,
        from,
        found else requests.size,
      )
      at = found else break
      @replace(edit requests, at, Request { ..requests[at], is_accepted: true })
      accepted.push(first_number + at)
      from = at + 1
    }
  }

  proof offering_leaves_nobody_who_fits(old requests, reserves, capacity, @allowances.size)
  accepted
}

// Returns the first position from `from` on at which this class waits for no more than `room`.
fn first_fitting(
  requests: [Request],
  smallest: Smallest,
  class: Int,
  from: Int,
  room: Int,
) -> Int? {
  proved require from >= 0 and is_index_of(smallest, requests, class)

  claim if result is some(at) {
    from <= at < requests.size and requests[at].waits_for_at_most(class, room)
  }

  claim every at in from..(result else requests.size) {
    not requests[at].waits_for_at_most(class, room)
  }

  for block in from / block_size..smallest.size {
    invariant every at in from..min(block * block_size, requests.size) {
      not requests[at].waits_for_at_most(class, room)
    }

    if smallest[block] is some(amount) and amount <= room {
      for at in max(from, block * block_size)..min((block + 1) * block_size, requests.size) {
        if requests[at].is_waiting_in(class) and requests[at].amount <= room { return at }
      }
    }
  }

  none
}

// Updates `smallest` for a request that has just been added.
fn note_added(edit smallest: List<Smallest>, requests: [Request]) {
  proved require requests.size > 0 and requests[requests.size - 1].class < smallest.size
  proved require is_indexed(smallest, requests[..requests.size - 1])

  claim smallest.size == (old smallest).size and is_indexed(smallest, requests)

  at = requests.size - 1
  proof other_blocks_stay(requests[..at], requests, at, smallest.size)
  if at % block_size == 0 {
    for edit blocks in smallest { blocks.push(none) }
  }

  request = requests[at]
  if request.is_waiting() {
    edit least = smallest[request.class][at / block_size]
    least = lesser(least, request.amount)
  }
}

// Updates `smallest` for a request that has just been accepted, cancelled or changed.
fn note_changed(
  edit smallest: List<Smallest>,
  requests: [Request],
  position: Int,
  before: ProofOnly<List<Request>>,
) {
  proved require 0 <= position < requests.size and requests[position].class < smallest.size
  proved require before.size == requests.size and is_indexed(smallest, before)
  proved require requests == before.with_item_at(position, requests[position])
    and before[position].class == requests[position].class

  claim smallest.size == (old smallest).size and is_indexed(smallest, requests)

  class = requests[position].class
  block = position / block_size
  proof other_blocks_stay(before, requests, position, smallest.size)
  var least: Int? = none
  for at in block * block_size..min((block + 1) * block_size, requests.size) {
    invariant least == least_waiting(requests, class, block * block_size, at)

    if requests[at].is_waiting_in(class) { least = lesser(least, requests[at].amount) }
  }

  smallest[class][block] = least
}

fn lesser(least: Int?, amount: Int) -> Int { min(least else amount, amount) }

fn Request.is_waiting_in(self, class: Int) -> Bool { @is_waiting() and @class == class }

// The claims about the list are written in terms of these definitions.

// The code has its own test, `is_waiting`, which is proved against this one.
pub spec fn Request.waits(self) -> Bool { @may_wait and not @is_accepted and not @is_cancelled }

pub spec fn Request.cancelled(self) -> Request {
  Request { ..self, is_accepted: false, is_cancelled: true }
}

pub spec fn with_cancelled(requests: [Request], position: Int) -> [Request] {
  request = requests.get(position) else return requests
  requests.with_item_at(position, request.cancelled())
}

spec fn Request.waits_for_at_most(self, class: Int, room: Int) -> Bool {
  @waits() and @class == class and @amount <= room
}

// The requests once the list has been gone through, as far as the first `classes` classes.
pub spec fn offered(
  requests: [Request],
  reserves: [Int],
  capacity: Int,
  classes: Int,
) -> [Request] {
  claim only_accepts_waiting(requests, result)

  if classes <= 0 { return requests }
  before = offered(requests, reserves, capacity, classes - 1)
  offered_to_class(before, reserves, capacity, classes - 1, requests.size)
}

// Each of the first `count` requests that waits in this class is accepted, if a new one like it
// would be at that moment.
spec fn offered_to_class(
  requests: [Request],
  reserves: [Int],
  capacity: Int,
  class: Int,
  count: Int,
) -> [Request] {
  claim only_accepts_waiting(requests, result)

  if count <= 0 { return requests }
  before = offered_to_class(requests, reserves, capacity, class, count - 1)
  request = before.get(count - 1) else return before
  if request.waits()
      and request.class == class
      and leaves_room(before, reserves, capacity, class, request.amount) {
    before.with_item_at(count - 1, Request { ..request, is_accepted: true })
  } else {
    before
  }
}

// Whether the only change is that some requests that waited are accepted.
pub spec fn only_accepts_waiting(before: [Request], after: [Request]) -> Bool {
  after.size == before.size and every at, request in before {
    after[at] == request
      or (request.waits() and after[at] == Request { ..request, is_accepted: true })
  }
}

// Whether every waiting request would be declined, if it were new.
pub spec fn nobody_fits(requests: [Request], reserves: [Int], capacity: Int) -> Bool {
  every request in requests {
    if request.waits() {
      not leaves_room(requests, reserves, capacity, request.class, request.amount)
    }
  }
}

// Whether these are the numbers that wait, in the list's order.
pub spec fn lists_those_waiting(numbers: [Int], requests: [Request], first_number: Int) -> Bool {
  is_in_list_order(numbers, requests, first_number)
    and every at, request in requests { numbers.has(first_number + at) == request.waits() }
}

// Whether these are the numbers that went from waiting to accepted, in the list's order.
pub spec fn lists_those_accepted(
  numbers: [Int],
  before: [Request],
  after: [Request],
  first_number: Int,
) -> Bool {
  after.size == before.size
    and is_in_list_order(numbers, before, first_number)
    and every at, request in before {
      numbers.has(first_number + at) == (request.waits() and after[at].is_accepted)
    }
}

pub spec fn is_in_list_order(numbers: [Int], requests: [Request], first_number: Int) -> Bool {
  (every number in numbers { 0 <= number - first_number < requests.size })
    and every i, later in numbers {
      every j in 0..i {
        comes_before(
          requests[numbers[j] - first_number].class,
          numbers[j],
          requests[later - first_number].class,
          later,
        )
      }
    }
}

spec fn comes_before(class: Int, at: Int, other_class: Int, other_at: Int) -> Bool {
  class < other_class or (class == other_class and at < other_at)
}

spec fn is_indexed(smallest: [Smallest], requests: [Request]) -> Bool {
  every class, blocks in smallest { is_index_of(blocks, requests, class) }
}

spec fn is_index_of(blocks: [Int?], requests: [Request], class: Int) -> Bool {
  blocks.size == (requests.size + block_size - 1) / block_size and every block, least in blocks {
    least == least_waiting(
      requests,
      class,
      block * block_size,
      min((block + 1) * block_size, requests.size),
    )
  }
}

// The smallest amount that this class waits for, in the positions `from..to`.
spec fn least_waiting(requests: [Request], class: Int, from: Int, to: Int) -> Int? {
  claim every at, request in requests {
    if from <= at < to and request.waits() and request.class == class {
      result is some(least) and least <= request.amount
    }
  }

  decreases to - from

  if to <= from { return none }
  others = least_waiting(requests, class, from, to - 1)
  last = requests.get(to - 1) else return others
  if last.waits() and last.class == class {
    min(others else last.amount, last.amount)
  } else {
    others
  }
}
