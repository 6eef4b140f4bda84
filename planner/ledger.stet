// The open period's bookkeeping.

part of latecomers

// What follows from the open period's requests, kept so that a call needn't read them all. To keep
// the two in step, a request is only ever added or replaced through the ledger. The list itself
// stays in the planner, where it's a public field.
type Ledger {
  capacity: Int,

  // The reserves that are in force: the planner's, or none once the close has released them.
  reserves: List<Int>,

  // For each class, how much more it and the classes below it may take between them.
  allowances: List<Int>,

  // For each class, where its waiting requests can be found.
  smallest: List<Smallest>,
}
  claim @smallest.size == @allowances.size and @reserves.size < @allowances.size
  claim every reserve in @reserves { reserve >= 0 }

// Makes the ledger of a period that has no requests yet.
fn Ledger.new(capacity: Int, reserves: [Int]) -> Ledger {
  proved require capacity >= 0 and every reserve in reserves { 0 <= reserve <= capacity }

  claim result.capacity == capacity and result.reserves == reserves
  claim result.allowances.size == reserves.size + 1 and result.agrees_with([])

  allowances = replay.full_allowances(capacity, reserves)
  smallest = List.filled(allowances.size, Smallest())
  Ledger { capacity, reserves: copy reserves, allowances, smallest }
}

// Starts the next period. Unlike making a new ledger, this reuses the lists.
fn Ledger.restart(edit self, reserves: [Int]) {
  proved require reserves.size == @allowances.size - 1 and @capacity >= 0
  proved require every reserve in reserves { 0 <= reserve <= @capacity }

  claim @reserves == reserves and @agrees_with([])
  claim @capacity == old @capacity and @allowances.size == (old @allowances).size

  @reserves.clear()
  @reserves.extend(reserves)
  @allowances = replay.full_allowances(@capacity, reserves)
  @smallest.fill(Smallest())
}

// Returns the largest amount that this class can be given.
fn Ledger.room_for(self, class: Int) -> Int {
  proved require 0 <= class < @allowances.size

  @allowances[..class + 1].min() else never
}

fn Ledger.add(edit self, edit requests: List<Request>, request: Request) {
  proved require @agrees_with(requests) and request.class < @allowances.size
  proved require @can_give(request.class, if request.is_accepted { request.amount } else { 0 })

  claim requests == old requests + [request]
  claim @has_same_terms(old self) and @agrees_with(requests)

  if request.is_accepted { take_room(edit @allowances, request.class, request.amount) }
  requests.push(request)
  note_added(edit @smallest, requests)
}

// Replaces a request by what it has become, once it's accepted, cancelled or changed.
fn Ledger.replace(edit self, edit requests: List<Request>, position: Int, request: Request) {
  proved require @agrees_with(requests) and 0 <= position < requests.size
  proved require request.class == requests[position].class

  // There's room for any more that it now takes.
  proved require @can_give(
    request.class,
    accepted_from([request], 0) - accepted_from([requests[position]], 0),
  )

  claim requests == (old requests).with_item_at(position, request)
  claim @has_same_terms(old self) and @agrees_with(requests)

  extra = request.room_taken() - requests[position].room_taken()
  take_room(edit @allowances, request.class, extra)
  requests[position] = request
  note_changed(edit @smallest, requests, position, proof_only(old requests))
}

// Releases the reserves, since nobody else can come, and then goes through the list. Returns the
// numbers that were accepted.
fn Ledger.offer_all_room(edit self, edit requests: List<Request>, first_number: Int) -> List<Int> {
  proved require @agrees_with(requests) and 1 <= first_number <= max_first_number

  claim @capacity == old @capacity and @allowances.size == (old @allowances).size
  claim requests == offered(old requests, [], @capacity, @allowances.size)
  claim lists_those_accepted(result, old requests, requests, first_number)
  claim nobody_fits(requests, [], @capacity) and accepted_from(requests, 0) <= @capacity

  for i, reserve in @reserves { @allowances[i + 1] += reserve }
  @reserves.clear()
  @offer_room(edit requests, first_number)
}

// A sale counts against its own class's allowance, and each better class's. A negative amount gives
// room back.
inline fn take_room(edit allowances: List<Int>, class: Int, amount: Int) {
  for edit allowance in allowances[..class + 1] { allowance -= amount }
}

fn Request.room_taken(self) -> Int {
  if @is_accepted { @amount } else { 0 }
}

// The claims about the ledger are written in terms of these definitions.

spec fn Ledger.agrees_with(self, requests: [Request]) -> Bool {
  (every request in requests { request.class < @allowances.size })
    and are_allowances(@allowances, requests, @reserves, @capacity)
    and is_indexed(@smallest, requests)
}

spec fn Ledger.has_same_terms(self, other: Ledger) -> Bool {
  @capacity == other.capacity
    and @reserves == other.reserves
    and @allowances.size == other.allowances.size
}

spec fn Ledger.can_give(self, class: Int, amount: Int) -> Bool {
  every upper, allowance in @allowances { upper > class or amount <= allowance }
}

spec fn are_allowances(
  allowances: [Int],
  requests: [Request],
  reserves: [Int],
  capacity: Int,
) -> Bool {
  every class, allowance in allowances {
    allowance >= 0
      and allowance == capacity - held_above(reserves, class) - accepted_from(requests, class)
  }
}
