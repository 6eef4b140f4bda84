// Holds back part of a perishable capacity for more valuable requests that arrive later.
//
// Classes are numbered from 0, the most valuable. Reserve i is the room that's held for classes 0
// to i together, so there's one reserve fewer than there are classes.

pub module

must not panic
must terminate
must be proved

part waitlist, proofs/planner, proofs/offers

import json { Json }
import ./hindsight { Item }
import ./nudge { Evidence }
import ./replay { Ask }

pub type Run = replay.Run

// An importer's `must not panic` is refused if a `proved require` calls `Int.max_value()`.
const max_int = Int.max_value()

// A period has to start by this number, so that its requests' numbers all fit in an Int.
const max_first_number = max_int - (1 << 56)

pub data Options {
  // The reserves for the first period. Without them, nothing is held back at first.
  starting_reserves: List<Int>? = none,

  // A planner remembers twice this many periods, up to 500. Lower follows a change in demand
  // sooner, and higher wanders less when there's none. Starting reserves are trusted, and stand in
  // for the periods that it hasn't seen yet.
  steadiness: Int = 50,

  // How many packings a close may look at to find the best choice in hindsight. If that isn't
  // enough, it reports the loss as a range. Decisions and reserves don't depend on it.
  hindsight_steps: Int = 5_000_000,
}

pub data Report {
  // The reserves for the next period.
  reserves: List<Int>,

  // The value of the requests that stood accepted at the end.
  earned: Int,

  // How much more the best choice of the period's requests would have earned.
  lost: Loss,

  // The numbers of the waiting requests that the close accepted, and of those that it didn't, each
  // in the list's order.
  accepted_at_close: List<Int> = [],
  lapsed: List<Int> = [],
}

// It's a range, including both ends, only if the search used up its `hindsight_steps`.
pub type Loss = exactly(Int) | between(Int, Int)

// Returns the loss, or the top of its range.
pub fn Loss.at_most(self) -> Int {
  claim every loss: Int {
    if @includes(loss) { loss <= result and @includes(result) }
  }

  match self {
    :exactly(value) => value
    :between(_, high) => high
  }
}

pub Loss is Shown {
  fn text(self) -> Text {
    match self {
      :exactly(value) => "{value}"
      :between(low, high) => "{low} to {high}"
    }
  }
}

pub type SetupError =
  | negative_capacity
  | no_classes
  | value_not_positive
  | values_not_ranked
  | total_value_too_large
  | wrong_reserve_count
  | reserves_not_nested
  | steadiness_not_positive
  | negative_hindsight_steps

SetupError is Shown {
  fn text(self) -> Text {
    match self {
      :negative_capacity => "the capacity can't be negative"
      :no_classes => "there has to be at least one class"
      :value_not_positive => "each class's value has to be at least 1"
      :values_not_ranked => "the classes have to be listed from most to least valuable"
      :total_value_too_large => "the capacity times the highest value has to fit in an Int"
      :wrong_reserve_count => "there has to be one reserve fewer than there are classes"
      :reserves_not_nested => "the reserves have to be in rising order, from 0 to the capacity"
      :steadiness_not_positive => "the steadiness has to be at least 1"
      :negative_hindsight_steps => "hindsight_steps can't be negative"
    }
  }
}

pub type RequestError = unknown_class | negative_amount

RequestError is Shown {
  fn text(self) -> Text {
    match self {
      :unknown_class => "there's no such class"
      :negative_amount => "an amount can't be negative"
    }
  }
}

pub type NumberError = never_given | period_closed | already_cancelled

NumberError is Shown {
  fn text(self) -> Text {
    match self {
      :never_given => "no request has been given that number"
      :period_closed => "that request's period has closed"
      :already_cancelled => "that request is already cancelled"
    }
  }
}

pub type ChangeError =
  | never_given
  | period_closed
  | not_accepted
  | negative_amount
  | no_room(Reason)

ChangeError is Shown {
  fn text(self) -> Text {
    match self {
      :never_given => "no request has been given that number"
      :period_closed => "that request's period has closed"
      :not_accepted => "only an accepted request can be changed"
      :negative_amount => "an amount can't be negative"
      :no_room(:full) => "there's no room for the larger amount"
      :no_room(:reserved) => "the larger amount needs room that's held for more valuable classes"
    }
  }
}

pub type Decision = accepted | declined(Reason)

// A request is declined as `reserved` if it fits, but the room is held for more valuable classes.
pub type Reason = full | reserved

// A request's number, and the answer that it got when it was made.
pub data Booking { number: Int, answer: Answer }

pub type Answer = accepted | waiting | declined(Reason)

// How a request of the open period stands now.
pub type Status = accepted | waiting | declined | cancelled

pub data Request {
  class: Size,
  amount: Int,

  // Whether it stands accepted now.
  is_accepted: Bool,
  is_cancelled: Bool = false,

  // Whether it was willing to wait, and no larger than the capacity.
  may_wait: Bool = false,
} where amount >= 0 and not (is_accepted and is_cancelled)

pub Request is Json { omits_defaults = true }

fn Request.status(self) -> Status {
  if @is_cancelled { return :cancelled }
  if @is_accepted { :accepted } else if @may_wait { :waiting } else { :declined }
}

fn Request.is_waiting(self) -> Bool { @status() is :waiting }

// The period's request at this position was cancelled, when `after` requests had been made.
pub data Cancellation { position: Size, after: Size } where position < after

// The amount of the period's request at this position was changed, when `after` requests and
// cancellations had been made in all.
pub data Change { position: Size, after: Int, from: Int, to: Int } where from >= 0 and to >= 0

pub type Planner {
  pub readonly capacity: Int,

  // What one unit of capacity earns in each class.
  pub readonly values: List<Int>,
  pub readonly reserves: List<Int>,

  // This period's requests, in the order that they came, at their latest amounts.
  pub readonly requests: List<Request>,

  // The number of this period's first request. The others count on from it.
  pub readonly first_number: Int,

  // Each in the order that they came. They're kept so that a load can decide the period again.
  cancellations: List<Cancellation>,
  changes: List<Change>,

  // For each class, how much more it and the classes below it may take between them.
  allowances: List<Int>,

  // For each class, where its waiting requests can be found.
  smallest: List<Smallest>,
  steadiness: Int,
  hindsight_steps: Int,

  // Whether it was given starting reserves.
  is_trusted: Bool,

  // Records of the periods that it remembers, oldest first.
  recent: List<List<Run>>,
}
  claim @steadiness >= 1 and @recent.size <= nudge.span(@steadiness)
  claim every period in @recent {
    every run in period { run.class < @values.size }
  }
  claim is_ranked(@values) and @reserves.size == @values.size - 1
  claim @capacity >= 0 and @capacity * @values[0] <= Int.max_value() and @hindsight_steps >= 0
  claim is_nested(@reserves, @capacity)
  claim every request in @requests { request.class < @values.size }
  claim 1 <= @first_number <= max_first_number

  // Accepted amounts never exceed the capacity, and never take what's held for better classes.
  claim accepted_from(@requests, 0) <= @capacity
  claim every i, reserve in @reserves { accepted_from(@requests, i + 1) <= @capacity - reserve }

  // Nobody is left waiting whom the planner would accept as a new request.
  claim nobody_fits(@requests, @reserves, @capacity)

  // Each request was accepted just if there was room for it when it came, or when a cancellation
  // or a change had the list gone through. Each change was to an accepted request, and had room.
  claim decided(
    first_asked(@requests, @changes),
    @cancellations,
    @changes,
    @reserves,
    @capacity,
    @values.size,
  ) == @requests
  claim could_be_made(first_asked(@requests, @changes), @cancellations, @changes, @capacity)
  claim every at, request in @requests {
    request.is_cancelled == any cancellation in @cancellations { cancellation.position == at }
  }

  claim @allowances.size == @values.size
  claim every class, allowance in @allowances {
    allowance == @capacity - held_above(@reserves, class) - accepted_from(@requests, class)
  }

  claim @smallest.size == @values.size and is_indexed(@smallest, @requests)

  // Apart from its amount, a request changes only by being cancelled, or by being accepted while it
  // waits. So one that's accepted stays so unless it's cancelled, and one that's cancelled or
  // declined never is. `change_amount` has its own claim of this.
  claim every pub method except [close_period, change_amount] {
    every at, before in old @requests {
      @requests.get(at) is some(after)
        and (after == before
          or after == before.cancelled()
          or (before.waits() and after == Request { ..before, is_accepted: true }))
    }
  }

  // Reserves change only between periods.
  claim every pub method except [close_period] { @reserves == old @reserves }

  // So do the numbering and the rest of what was learned, and the settings never change.
  claim every pub method except [close_period] { @first_number == old @first_number }
  claim every pub method except [close_period] { @recent == old @recent }
  claim every pub method {
    @capacity == old @capacity
      and @values == old @values
      and @steadiness == old @steadiness
      and @hindsight_steps == old @hindsight_steps
      and @is_trusted == old @is_trusted
  }

// Makes a planner for classes with these values per unit, which go from highest to lowest.
pub fn Planner.new(capacity: Int, values: [Int], options: Options = Options {}) -> Planner
    fails SetupError {
  spec given = options.starting_reserves

  claim succeeds
    == (capacity >= 0
      and values.size > 0
      and is_ranked(values)
      and capacity * values[0] <= Int.max_value()
      and options.steadiness >= 1
      and options.hindsight_steps >= 0
      and if given is some(starting) {
        starting.size == values.size - 1 and is_nested(starting, capacity)
      })

  // An error names something that really is wrong.
  claim if fails :negative_capacity { capacity < 0 }
  claim if fails :no_classes { values.is_empty() }
  claim if fails :value_not_positive {
    any value in values { value < 1 }
  }

  claim if fails :values_not_ranked {
    any i in 1..values.size { values[i] > values[i - 1] }
  }

  claim if fails :total_value_too_large { capacity * values[0] > Int.max_value() }
  claim if fails :wrong_reserve_count {
    given is some(starting) and starting.size != values.size - 1
  }

  claim if fails :reserves_not_nested {
    given is some(starting) and not is_nested(starting, capacity)
  }

  claim if fails :steadiness_not_positive { options.steadiness < 1 }
  claim if fails :negative_hindsight_steps { options.hindsight_steps < 0 }

  claim if succeeds and given is some(starting) {
    result.reserves == starting and result.is_trusted
  }

  claim if succeeds and given is none {
    result.reserves.all(reserve => reserve == 0) and not result.is_trusted
  }

  claim if succeeds {
    result.capacity == capacity
      and result.values == values
      and result.steadiness == options.steadiness
      and result.hindsight_steps == options.hindsight_steps
      and result.requests.is_empty()
      and result.first_number == 1
      and result.recent.is_empty()
  }

  if capacity < 0 { fail :negative_capacity }
  top_value = values.first() else fail :no_classes
  if values.any(value => value < 1) { fail :value_not_positive }
  for class in 1..values.size {
    if values[class] > values[class - 1] { fail :values_not_ranked }
  }

  if capacity.checked_mul(top_value) is none { fail :total_value_too_large }

  reserves = options.starting_reserves else List.filled(values.size - 1, 0)
  if reserves.size != values.size - 1 { fail :wrong_reserve_count }
  if not reserves.is_sorted() or reserves.any(reserve => not (0 <= reserve <= capacity)) {
    fail :reserves_not_nested
  }

  if options.steadiness < 1 { fail :steadiness_not_positive }
  if options.hindsight_steps < 0 { fail :negative_hindsight_steps }

  allowances = replay.full_allowances(capacity, reserves)
  Planner {
    capacity,
    values: copy values,
    reserves,
    requests: [],
    first_number: 1,
    cancellations: [],
    changes: [],
    allowances,
    smallest: List.filled(values.size, Smallest()),
    steadiness: options.steadiness,
    hindsight_steps: options.hindsight_steps,
    is_trusted: options.starting_reserves is not none,
    recent: [],
  }
}

// Returns the largest amount that this class would be given now.
pub fn Planner.room_for(self, class: Int) -> Int fails RequestError {
  claim fails == not (0 <= class < @values.size)
  claim never fails :negative_amount
  claim if succeeds {
    result >= 0 and @has_room(class, result) and not @has_room(class, result + 1)
  }

  if not (0 <= class < @values.size) { fail :unknown_class }
  @allowances[..class + 1].min() else never
}

// Returns what `request` would answer now, without booking anything or counting it as demand.
pub fn Planner.decide(self, class: Int, amount: Int) -> Decision fails RequestError {
  claim fails == not (0 <= class < @values.size and amount >= 0)
  claim (fails :unknown_class) == not (0 <= class < @values.size)
  claim if succeeds { (result is :accepted) == @has_room(class, amount) }
  claim if succeeds {
    (result is :declined(:full)) == (accepted_from(@requests, 0) + amount > @capacity)
  }

  room = @room_for(class)
  if amount < 0 { fail :negative_amount }
  if amount <= room { return :accepted }
  :declined(if amount > @allowances[0] { :full } else { :reserved })
}

// Accepts the whole amount or declines it. Either way, it counts as this period's demand.
pub fn Planner.request(edit self, class: Int, amount: Int) -> Decision fails RequestError {
  claim fails == not (0 <= class < @values.size and amount >= 0)
  claim (fails :unknown_class) == not (0 <= class < @values.size)
  claim if fails { identical(self, old self) }
  claim if succeeds { result == (old self).decide(class, amount) }
  claim if succeeds {
    @requests == old @requests + [Request { class, amount, is_accepted: result is :accepted }]
  }

  match @book(class, amount).answer {
    :accepted => :accepted
    :declined(reason) => :declined(reason)
    :waiting => never
  }
}

// Makes a request as `request` does, and also returns its number. If it may wait and would be
// declined, it joins the waiting list instead, unless it's larger than the whole capacity.
pub fn Planner.book(edit self, class: Int, amount: Int, may_wait: Bool = false) -> Booking
    fails RequestError {
  spec would_wait = may_wait and amount <= old @capacity

  claim fails == not (0 <= class < @values.size and amount >= 0)
  claim (fails :unknown_class) == not (0 <= class < @values.size)
  claim if fails { identical(self, old self) }
  claim if succeeds { result.number == @first_number + (old @requests).size }
  claim if succeeds {
    match (old self).decide(class, amount) {
      :accepted => result.answer == :accepted
      :declined(reason) => result.answer == if would_wait { :waiting } else { :declined(reason) }
    }
  }

  claim if succeeds {
    @requests
      == old @requests
        + [Request { class, amount, is_accepted: result.answer is :accepted, may_wait: would_wait }]
  }

  claim @cancellations == old @cancellations and @changes == old @changes

  can_wait = may_wait and amount <= @capacity
  answer: Answer = match @decide(class, amount) {
    :accepted => :accepted
    :declined(reason) => if can_wait { :waiting } else { :declined(reason) }
  }

  number = @first_number + @requests.size
  is_accepted = answer is :accepted
  if is_accepted {
    for edit allowance in @allowances[..class + 1] { allowance -= amount }
  }

  @requests.push(Request { class, amount, is_accepted, may_wait: can_wait })
  note_added(edit @smallest, @requests)
  proof only_what_was_asked_matters(
    first_asked(old @requests, @changes),
    first_asked(@requests, @changes)[..@requests.size - 1],
    @cancellations,
    @changes,
    @reserves,
    @capacity,
    @values.size,
  )
  Booking { number, answer }
}

// Returns how a request of the open period stands.
pub fn Planner.status(self, number: Int) -> Status fails NumberError {
  claim (fails :never_given) == not (1 <= number < @first_number + @requests.size)
  claim (fails :period_closed) == (1 <= number < @first_number)
  claim never fails :already_cancelled
  claim if succeeds {
    (result is :accepted) == @requests[number - @first_number].is_accepted
  }

  claim if succeeds {
    (result is :cancelled) == @requests[number - @first_number].is_cancelled
  }

  claim if succeeds {
    (result is :waiting) == @requests[number - @first_number].waits()
  }

  @requests[@position(number)].status()
}

// Returns the numbers that wait: the highest-ranked class first, and within a class the earliest.
pub fn Planner.waiting_list(self) -> List<Int> {
  claim lists_those_waiting(result, @requests, @first_number)

  waiting_numbers(@requests, @first_number)
}

// Cancels a request of the open period, and offers any room that it had to the waiting list.
// Returns the numbers that were accepted, in the list's order.
pub fn Planner.cancel(edit self, number: Int) -> List<Int> fails NumberError {
  claim (fails :never_given) == not (1 <= number < @first_number + @requests.size)
  claim (fails :period_closed) == (1 <= number < @first_number)
  claim (fails :already_cancelled)
    == ((old @requests).get(number - @first_number) is some(request) and request.is_cancelled)
  claim if fails { identical(self, old self) }

  // Only that request is cancelled, and then the list is gone through under the same reserves.
  claim if succeeds {
    freed = with_cancelled(old @requests, number - @first_number)
    @requests == offered(freed, @reserves, @capacity, @values.size)
      and lists_those_accepted(result, freed, @requests, @first_number)
  }

  claim @changes == old @changes
    and if succeeds {
      @cancellations
        == old @cancellations
          + [Cancellation { position: number - @first_number, after: @requests.size }]
    }

  position = @position(number)
  request = @requests[position]
  if request.is_cancelled { fail :already_cancelled }
  if request.is_accepted {
    for edit allowance in @allowances[..request.class + 1] { allowance += request.amount }
  }

  @requests[position] = Request { ..request, is_accepted: false, is_cancelled: true }
  note_changed(edit @smallest, @requests, position, proof_only(old @requests))

  @cancellations.push(Cancellation { position, after: @requests.size })
  accepted = offer_room(
    edit @requests,
    edit @allowances,
    edit @smallest,
    @first_number,
    proof_only(@reserves),
    proof_only(@capacity),
  )

  proof only_what_was_asked_matters(
    first_asked(old @requests, @changes),
    first_asked(@requests, @changes),
    old @cancellations,
    @changes,
    @reserves,
    @capacity,
    @values.size,
  )
  prove @cancellations[..@cancellations.size - 1] == old @cancellations
  accepted
}

// Changes the amount of an accepted request of the open period. It can grow by as much as
// `room_for` its class, and any room that it gives up is offered to the waiting list. Returns the
// numbers that were accepted, in the list's order.
pub fn Planner.change_amount(edit self, number: Int, amount: Int) -> List<Int> fails ChangeError {
  spec found = (old @requests).get(number - old @first_number)

  claim (fails :never_given) == not (1 <= number < @first_number + @requests.size)
  claim (fails :period_closed) == (1 <= number < @first_number)
  claim (fails :not_accepted) == (found is some(request) and not request.is_accepted)
  claim if found is some(request) and request.is_accepted {
    extra = amount - request.amount
    (fails :negative_amount) == (amount < 0)
      and succeeds == (amount >= 0 and (old self).has_room(request.class, extra))
      and (fails :no_room(:full)) == (accepted_from(old @requests, 0) + extra > @capacity)
  }

  claim if fails { identical(self, old self) }

  // Only that amount is changed, and then the list is gone through under the same reserves.
  claim if succeeds {
    changed = with_amount(old @requests, number - @first_number, amount)
    @requests == offered(changed, @reserves, @capacity, @values.size)
      and lists_those_accepted(result, changed, @requests, @first_number)
  }

  // That request stays accepted, in its place and its class. Nobody else loses any room.
  claim if succeeds {
    @requests.size == (old @requests).size and every at, before in old @requests {
      if at == number - @first_number {
        @requests[at] == Request { ..before, amount, is_accepted: true }
      } else {
        @requests[at] == before
          or (before.waits() and @requests[at] == Request { ..before, is_accepted: true })
      }
    }
  }

  claim @cancellations == old @cancellations
    and if succeeds and found is some(request) {
      @changes
        == old @changes + [
          Change {
            position: number - @first_number,
            after: @requests.size + @cancellations.size,
            from: request.amount,
            to: amount,
          },
        ]
    }

  position = @position(number) catch e {
    fail if e is :period_closed { :period_closed } else { :never_given }
  }

  request = @requests[position]
  if not request.is_accepted { fail :not_accepted }
  if amount < 0 { fail :negative_amount }
  extra = amount - request.amount
  if extra > 0 and (@decide(request.class, extra) catch _ { never }) is :declined(reason) {
    fail :no_room(reason)
  }

  for edit allowance in @allowances[..request.class + 1] { allowance -= extra }
  @requests[position] = Request { ..request, amount }
  note_changed(edit @smallest, @requests, position, proof_only(old @requests))

  after = @requests.size + @cancellations.size
  @changes.push(Change { position, after, from: request.amount, to: amount })
  accepted = offer_room(
    edit @requests,
    edit @allowances,
    edit @smallest,
    @first_number,
    proof_only(@reserves),
    proof_only(@capacity),
  )

  prove @changes[..@changes.size - 1] == old @changes
  proof only_what_was_asked_matters(
    first_asked(old @requests, old @changes),
    first_asked(@requests, @changes),
    @cancellations,
    old @changes,
    @reserves,
    @capacity,
    @values.size,
  )
  accepted
}

fn Planner.position(self, number: Int) -> Int fails NumberError {
  if not (1 <= number < @first_number + @requests.size) { fail :never_given }
  if number < @first_number { fail :period_closed }
  number - @first_number
}

// Ends the period. The waiting list is offered all that's unused, even if it was held, and the rest
// perishes. Then the reserves move, and the whole capacity is free again.
pub fn Planner.close_period(edit self) -> Report {
  spec next_number = old @first_number + (old @requests).size

  // The requests as they end, after the list has been gone through with no reserves.
  spec ended = offered(old @requests, [], old @capacity, (old @values).size)

  claim @capacity == old @capacity and @values == old @values and @requests.is_empty()
  claim @recent.size == min((old @recent).size + 1, min(2 * @steadiness, 500))
  claim @remembers(old @recent, old @requests)
  claim @first_number == if next_number <= max_first_number { next_number } else { 1 }
  claim result.reserves == @reserves
  claim result.earned == ended.sum(request => {
    if request.is_accepted { request.amount * @values[request.class] } else { 0 }
  })

  claim lists_those_accepted(result.accepted_at_close, old @requests, ended, old @first_number)
  claim lists_those_waiting(result.lapsed, ended, old @first_number)

  // The close takes nobody's room away and oversells nothing, and nobody lapses who'd still fit.
  claim only_accepts_waiting(old @requests, ended) and accepted_from(ended, 0) <= @capacity
  claim every request in ended {
    if request.waits() { accepted_from(ended, 0) + request.amount > @capacity }
  }

  claim result.lost.includes(best_choice(old @requests, @values, @capacity) - result.earned)
  claim match result.lost {
    :exactly(value) => value >= 0
    :between(low, high) => {
      0 <= low < high and @hindsight_steps < (old @requests).size * (@capacity + 1)
    }
  }

  // A reserve can only move toward the demand above it, and never past it.
  claim every i, reserve in @reserves {
    is_between(reserve, old @reserves[i], demand_above(old @requests, i, @capacity))
  }

  // Between two classes of the same value, it rises only as far as the reserve before it pushes it.
  claim every i, reserve in @reserves {
    if @values[i] == @values[i + 1] { reserve <= max(old @reserves[i], held_above(@reserves, i)) }
  }

  // The first reserve is never moved to where it holds room, but too little for any recent request.
  claim if @reserves.size > 0 and @reserves[0] != old @reserves[0] and @reserves[0] > 0 {
    any period in @recent { replay.has_fitting_top_request(period, @reserves[0]) }
  }

  // Reserves never stay put when it would pay to follow the period's demand.
  claim Evidence { ..(old self).evidence(), recent: @recent }.misses_no_move_to_demand(@reserves)

  @remember_period()
  reserves = @next_reserves()
  prove identical(@evidence(), Evidence { ..(old self).evidence(), recent: @recent })

  // Nobody else can come now, so nothing is held.
  for i, reserve in @reserves { @allowances[i + 1] += reserve }
  accepted_at_close = offer_room(
    edit @requests,
    edit @allowances,
    edit @smallest,
    @first_number,
    proof_only([]),
    proof_only(@capacity),
  )
  lapsed = waiting_numbers(@requests, @first_number)

  proof earnings_are_limited(@requests, @values)
  prove accepted_from(@requests, 0) * @values[0] <= @capacity * @values[0]
  earned = @requests.sum(request => {
    if request.is_accepted { request.amount * @values[request.class] } else { 0 }
  })

  proof no_choice_beats_the_best(@requests, @values, @capacity)
  proof accepting_leaves_the_best_choice(old @requests, @requests, @values, @capacity)
  lost = loss(@requests, @values, @capacity, earned, @hindsight_steps)
  @reserves = reserves
  @allowances = replay.full_allowances(@capacity, @reserves)
  next = @first_number + @requests.size
  @first_number = if next <= max_first_number { next } else { 1 }
  @requests.clear()
  @cancellations.clear()
  @changes.clear()
  @smallest.fill(Smallest())
  Report { reserves: @reserves, earned, lost, accepted_at_close, lapsed }
}

fn loss(requests: [Request], values: [Int], capacity: Int, earned: Int, steps: Int) -> Loss {
  proved require capacity >= 0 and every request in requests { request.class < values.size }
  proved require every value in values { value >= 1 and capacity * value <= max_int }
  proved require 0 <= earned <= best_choice(requests, values, capacity)

  claim result.includes(best_choice(requests, values, capacity) - earned)
  claim match result {
    :exactly(value) => value >= 0
    :between(low, high) => 0 <= low < high
  }

  claim result is :exactly(_) or steps < requests.size * (capacity + 1)

  usable = usable_requests(requests, capacity)
  items = usable.map(request => Item { amount: request.amount, unit_value: values[request.class] })

  proof only_usable_requests_count(requests, values, capacity, capacity)
  proof items_stand_for_requests(items, usable, values, capacity)
  best = hindsight.best_value(items, capacity, earned, steps)
  if best.low == best.high { return :exactly(best.low - earned) }
  :between(best.low - earned, best.high - earned)
}

fn Planner.remember_period(edit self) {
  claim identical(self, Planner { ..old self, recent: @recent })
  claim @recent.size == min((old @recent).size + 1, nudge.span(@steadiness))
  claim @remembers(old @recent, @requests)
  claim @remembers_top_demand()

  asks = usable_requests(@requests, @capacity)
    .map(request => Ask { class: request.class, amount: request.amount })
  prove asks == asks_in(@requests, @capacity)
  prove replay.top_demand(asks) == demand_above(@requests, 0, @capacity)
  if @recent.size == nudge.span(@steadiness) { _ = @recent.remove(0) }
  @recent.push(replay.record(asks, @capacity, @values.size))
}

fn usable_requests(requests: [Request], capacity: Int) -> List<Request> {
  requests.filter(request => not request.is_cancelled and 1 <= request.amount <= capacity)
}

fn Planner.next_reserves(self) -> List<Int> {
  proved require @remembers_top_demand()

  claim @evidence().misses_no_move_to_demand(result)
  claim result.size == @reserves.size and is_nested(result, @capacity)
  claim every i, reserve in result {
    is_between(reserve, @reserves[i], demand_above(@requests, i, @capacity))
  }

  claim every i, reserve in result {
    if @values[i] == @values[i + 1] { reserve <= max(@reserves[i], held_above(result, i)) }
  }

  claim if result.size > 0 and result[0] != @reserves[0] and result[0] > 0 {
    any period in @recent { replay.has_fitting_top_request(period, result[0]) }
  }

  @evidence().next_reserves()
}

fn Planner.evidence(self) -> Evidence {
  claim result.capacity == @capacity and result.values == @values and result.reserves == @reserves
  claim result.recent == @recent and result.span == min(2 * @steadiness, 500)
  claim result.is_trusted == @is_trusted and result.demands.size == @reserves.size
  claim every i, demand in result.demands { demand == @served(i) }

  Evidence {
    capacity: @capacity,
    values: @values,
    reserves: @reserves,
    demands: @demands(),
    recent: @recent,
    span: nudge.span(@steadiness),
    is_trusted: @is_trusted,
  }
}

// Returns the demand above each reserve, as far as the capacity.
fn Planner.demands(self) -> List<Int> {
  claim result.size == @reserves.size and is_nested(result, @capacity)
  claim every i, demand in result { demand == @served(i) }

  asked = @asked_by_class()
  var demands = List<Int>(), total = 0
  for i in 0..@reserves.size {
    invariant demands.size == i
      and total >= 0
      and total == @served(i - 1)
      and is_nested(demands, total)

    total += min(asked[i], @capacity - total)
    demands.push(total)
  }

  demands
}

// Adds up each class's demand, as far as the capacity. A request that's larger than the capacity
// is left out, since no reserve could have made room for it, and so is one that's cancelled.
fn Planner.asked_by_class(self) -> List<Int> {
  claim result.size == @values.size
  claim every class, total in result {
    total >= 0 and total == min(demand_of(@requests, class, @capacity), @capacity)
  }

  var asked = List.filled(@values.size, 0)
  for request in @requests {
    if not request.is_cancelled and request.amount <= @capacity {
      asked[request.class] += min(request.amount, @capacity - asked[request.class])
    }
  }

  asked
}

// A planner is saved as its settings, what it has learned and the open period's requests.
pub data Saved {
  capacity: Int,
  values: List<Int>,
  steadiness: Int,
  hindsight_steps: Int,
  reserves: List<Int>,
  is_trusted: Bool? = none,
  recent: List<List<Run>>? = none,
  requests: List<Request>,

  // Files from before requests had numbers lack these.
  first_number: Int = 1,
  cancellations: List<Cancellation> = [],

  // Files from before amounts could be changed lack this.
  changes: List<Change> = [],

  // Files in the first form have these in place of `is_trusted` and `recent`.
  carries: List<Carry>? = none,
  divisor: Int? = none,
}

pub Saved is Json { omits_defaults = true }

// The millionths of a unit that were rounded off a reserve.
pub type Carry = Int where -500_000 <= it < 500_000

// Returns this in today's form, or none if it's a damaged file in the first form. That form has no
// past periods, so its reserves are trusted, unless its divisor shows that it hadn't any yet.
fn Saved.upgraded(take self) -> Saved? {
  if @carries is none and @divisor is none { return self }
  divisor = try @divisor
  if (try @carries).size != @reserves.size or not (1 <= divisor <= @steadiness) { return none }
  Saved { ..self, is_trusted: divisor > 1, recent: [], carries: none, divisor: none }
}

pub Planner is Json

pub Planner is StandIn {
  fn stand_in(self) -> Saved {
    Saved {
      capacity: @capacity,
      values: @values,
      steadiness: @steadiness,
      hindsight_steps: @hindsight_steps,
      reserves: @reserves,
      is_trusted: @is_trusted,
      recent: @recent,
      requests: @requests,
      first_number: @first_number,
      cancellations: @cancellations,
      changes: @changes,
    }
  }

  rejection = "must be a planner whose settings, reserves and requests agree"

  // The requests are decided again, so a damaged file can't bring back a period that's oversold.
  fn from_stand_in(take file: Saved) -> Planner? {
    // Nothing is lost or made up, and whatever a planner saved is loaded as that same planner.
    claim if result is some(loaded) { loaded.stand_in() == file.upgraded() }
    claim every original: Planner {
      if original.stand_in() == file { result is some(loaded) and identical(loaded, original) }
    }

    // In either form, the reserves and the open period are the file's.
    claim if result is some(loaded) {
      loaded.reserves == file.reserves and loaded.requests == file.requests
    }

    saved = try file.upgraded()
    spec whole = saved
    options = Options {
      starting_reserves: saved.reserves,
      steadiness: saved.steadiness,
      hindsight_steps: saved.hindsight_steps,
    }

    fresh = Planner(saved.capacity, saved.values, options) catch _ { return none }
    recent = try saved.recent
    if recent.size > nudge.span(fresh.steadiness) { return none }
    if recent.any(period => period.any(run => run.class >= fresh.values.size)) { return none }
    first_number = saved.first_number
    if not (1 <= first_number <= max_first_number) { return none }
    var planner = Planner { ..fresh, is_trusted: try saved.is_trusted, recent, first_number }
    asked = try at_first_amounts(saved.requests, saved.changes)
    if not planner.redo(asked, saved.cancellations, saved.changes) { return none }
    if planner.requests != saved.requests or planner.changes != saved.changes { return none }
    planner
  }
}

// Undoes the changes, latest first. Returns none if one is to a request that isn't there.
fn at_first_amounts(requests: [Request], changes: [Change]) -> List<Request>? {
  claim (result is none) == any change in changes { change.position >= requests.size }
  claim if result is some(asked) { asked == first_asked(requests, changes) }

  var asked = copy requests
  for at, change in reverse changes {
    invariant first_asked(asked, changes[..at]) == first_asked(requests, changes)

    request = try asked.get(change.position)
    asked[change.position] = Request { ..request, amount: change.from }
  }

  asked
}

// Makes these requests, cancellations and changes in the order that they came. Returns false if
// they couldn't have been made.
fn Planner.redo(
  edit self,
  requests: [Request],
  cancellations: [Cancellation],
  changes: [Change],
) -> Bool {
  spec outcome =
    decided(requests, cancellations, changes, old @reserves, old @capacity, (old @values).size)
  spec is_possible = outcome is not none
    and could_be_made(requests, cancellations, changes, old @capacity)
    and every request in requests { request.class < (old @values).size }

  proved require @requests.is_empty() and @cancellations.is_empty() and @changes.is_empty()

  claim @stand_in() == Saved {
    ..(old self).stand_in(),
    requests: @requests,
    cancellations: @cancellations,
    changes: @changes,
  }

  claim if result { @cancellations == cancellations }
  claim if is_possible { result and outcome == @requests and @changes == changes }

  for step in 0..requests.size + cancellations.size + changes.size {
    invariant @requests.size + @cancellations.size + @changes.size == step
    invariant @requests.size <= requests.size and @changes.size <= changes.size
    invariant @cancellations.is_prefix_of(cancellations)
    invariant if is_possible { @changes.is_prefix_of(changes) }
    invariant if is_possible {
      came_first(@requests.size, @cancellations.size, @changes.size, cancellations, changes)
    }

    invariant if is_possible {
      decided(
        requests[..@requests.size],
        @cancellations,
        @changes,
        @reserves,
        @capacity,
        @values.size,
      ) == @requests
    }

    made = @requests.size + @cancellations.size
    if changes.get(@changes.size) is some(change) and change.after == made {
      proof earlier_calls_could_be_made(
        requests,
        cancellations,
        changes,
        @requests.size,
        @cancellations.size,
        @changes.size + 1,
        @reserves,
        @capacity,
        @values.size,
      )

      _ = @change_amount(@first_number + change.position, change.to) catch _ { return false }
    } else if cancellations.get(@cancellations.size) is some(next)
        and next.after == @requests.size {
      _ = @cancel(@first_number + next.position) catch _ { return false }
    } else {
      request = requests.get(@requests.size) else return false
      _ = @book(request.class, request.amount, request.may_wait) catch _ { return false }
    }
  }

  true
}

// A planner that's saved as JSON is loaded as the same planner.
pub proof fn saving_loses_nothing(planner: Planner) {
  claim json.try_decode<Planner>(json.encode(planner)) is some(loaded)
    and identical(loaded, planner)
}

// If a period is remembered as it came, then what any reserves are judged to earn in it is what a
// planner with those reserves earns from its requests.
pub proof fn a_replay_earns_what_a_planner_does(planner: Planner, period: List<Run>) {
  require planner.cancellations.is_empty() and planner.changes.is_empty()
  require every run in period { run.class < planner.values.size }
  require replay.spelled_out(period) == asks_in(planner.requests, planner.capacity)

  claim if replay.earned(
    period, planner.capacity, planner.reserves, planner.values,
  ) returns judged {
    judged == planner.requests.sum(request => {
      if request.is_accepted { request.amount * planner.values[request.class] } else { 0 }
    })
  }

  a_replay_decides_as_a_planner_does(
    planner.requests, planner.reserves, planner.capacity, planner.values,
  )
}

// If a request would be accepted, the same request from a more valuable class would be too.
pub proof fn better_class_is_accepted_too(planner: Planner, class: Int, better: Int, amount: Int) {
  require 0 <= class < planner.values.size and 0 <= better < planner.values.size and amount >= 0
  require better <= class or planner.values[better] > planner.values[class]

  claim if planner.decide(class, amount) is :accepted {
    planner.decide(better, amount) is :accepted
  }
}

// Whichever of the requests are marked as accepted, they earn no more than `best_choice` if they
// fit.
pub proof fn no_choice_beats_the_best(requests: [Request], values: [Int], room: Int) {
  require accepted_from(requests, 0) <= room
  require every request in requests { request.class < values.size }

  claim requests.sum(request => if request.is_accepted {
    request.amount * values[request.class]
  } else {
    0
  }) <= best_choice(requests, values, room)

  if requests.last() is some(last) {
    others = requests[..requests.size - 1]
    no_choice_beats_the_best(
      others,
      values,
      if last.is_accepted { room - last.amount } else { room },
    )
  }
}

// The claims above are written in terms of these definitions.

// Whether this amount fits in the capacity, and leaves each reserve above its class untouched.
pub spec fn Planner.has_room(self, class: Int, amount: Int) -> Bool {
  leaves_room(@requests, @reserves, @capacity, class, amount)
}

spec fn leaves_room(
  earlier: [Request],
  reserves: [Int],
  capacity: Int,
  class: Int,
  amount: Int,
) -> Bool {
  every upper in 0..class + 1 {
    accepted_from(earlier, upper) + amount <= capacity - held_above(reserves, upper)
  }
}

// How these requests would stand if they, the cancellations and the changes were made one by one,
// under these reserves, or none if a change would fail. It doesn't read how they stand now.
spec fn decided(
  requests: [Request],
  cancellations: [Cancellation],
  changes: [Change],
  reserves: [Int],
  capacity: Int,
  classes: Int,
) -> [Request]? {
  decreases requests.size + cancellations.size + changes.size

  if changes.last() is some(change) and change.after >= requests.size + cancellations.size {
    before =
      try decided(requests, cancellations, changes[..changes.size - 1], reserves, capacity, classes)
    if not could_change(before, change, reserves, capacity) { return none }
    return offered(with_amount(before, change.position, change.to), reserves, capacity, classes)
  }

  if cancellations.last() is some(latest) and latest.after >= requests.size {
    before = try decided(
      requests,
      cancellations[..cancellations.size - 1],
      changes,
      reserves,
      capacity,
      classes,
    )
    return offered(with_cancelled(before, latest.position), reserves, capacity, classes)
  }

  last = requests.last() else return requests
  earlier =
    try decided(requests[..requests.size - 1], cancellations, changes, reserves, capacity, classes)
  is_accepted = leaves_room(earlier, reserves, capacity, last.class, last.amount)
  earlier
    + [Request { class: last.class, amount: last.amount, is_accepted, may_wait: last.may_wait }]
}

spec fn could_change(requests: [Request], change: Change, reserves: [Int], capacity: Int) -> Bool {
  requests.get(change.position) is some(request)
    and request.is_accepted
    and request.amount == change.from
    and leaves_room(requests, reserves, capacity, request.class, change.to - change.from)
}

pub spec fn with_amount(requests: [Request], position: Int, amount: Int) -> [Request] {
  request = requests.get(position) else return requests
  if amount < 0 { return requests }
  requests.with_item_at(position, Request { ..request, amount })
}

// The requests at the amounts that they had before these changes.
spec fn first_asked(requests: [Request], changes: [Change]) -> [Request] {
  claim result.size == requests.size and every at, request in requests {
    result[at].class == request.class
      and result[at].may_wait == request.may_wait
      and result[at].amount == first_amount(changes, at, request.amount)
  }

  latest = changes.last() else return requests
  first_asked(with_amount(requests, latest.position, latest.from), changes[..changes.size - 1])
}

spec fn first_amount(changes: [Change], position: Int, amount: Int) -> Int {
  claim result == amount or any change in changes { change.position == position }

  latest = changes.last() else return amount
  before = if latest.position == position { latest.from } else { amount }
  first_amount(changes[..changes.size - 1], position, before)
}

// Whether nothing too large may wait, the cancellations are in order and have no repeats, and the
// changes are in order and are to these requests.
spec fn could_be_made(
  requests: [Request],
  cancellations: [Cancellation],
  changes: [Change],
  capacity: Int,
) -> Bool {
  (every request in requests { not request.may_wait or request.amount <= capacity })
    and (every i, later in cancellations {
      later.after <= requests.size and every j in 0..i {
        cancellations[j].after <= later.after and cancellations[j].position != later.position
      }
    })
    and every i, later in changes {
      later.position < requests.size
        and 0 <= later.after <= requests.size + cancellations.size
        and every j in 0..i { changes[j].after <= later.after }
    }
}

// Whether this many requests, cancellations and changes all came before the rest.
spec fn came_first(
  asked: Int,
  cancelled: Int,
  changed: Int,
  cancellations: [Cancellation],
  changes: [Change],
) -> Bool {
  (every i, cancellation in cancellations {
    if i < cancelled { cancellation.after <= asked } else { cancellation.after >= asked }
  })
    and every i, change in changes {
      if i < changed {
        change.after <= asked + cancelled
      } else {
        change.after >= asked + cancelled
      }
    }
}

spec fn asks_the_same(a: [Request], b: [Request]) -> Bool {
  a.size == b.size and every at, request in a {
    request.class == b[at].class
      and request.amount == b[at].amount
      and request.may_wait == b[at].may_wait
  }
}

// The total accepted from this class and those below it.
pub spec fn accepted_from(requests: [Request], class: Int) -> Int {
  requests.sum(request => if request.is_accepted and request.class >= class {
    request.amount
  } else {
    0
  })
}

// The most that whole requests could earn in this much room, by trying each one both in and out.
// Here and below, a cancelled request doesn't count.
pub spec fn best_choice(requests: [Request], values: [Int], room: Int) -> Int {
  last = requests.last() else return 0
  others = requests[..requests.size - 1]
  without = best_choice(others, values, room)
  if last.is_cancelled or last.amount > room { return without }
  value = last.amount * (values.get(last.class) else 0)
  max(without, best_choice(others, values, room - last.amount) + value)
}

// Whether the memory ends with these requests, just as they came unless they're over the limit, and
// before that has the latest of the earlier periods.
pub spec fn Planner.remembers(self, earlier: [List<Run>], requests: [Request]) -> Bool {
  latest = @recent.last() else return false
  asks = asks_in(requests, @capacity)
  earlier.ends_with(@recent[..@recent.size - 1])
    and if replay.run_count(asks) <= 1000 { replay.spelled_out(latest) == asks }
}

// Whether room for all of class 0's demand would hold one of its remembered requests.
spec fn Planner.remembers_top_demand(self) -> Bool {
  @served(0) == 0 or any period in @recent { replay.has_fitting_top_request(period, @served(0)) }
}

// The requests that some reserve could have made a difference to, in order.
spec fn asks_in(requests: [Request], capacity: Int) -> [Ask] {
  requests
    .filter(request => request.counts_in(capacity) and request.amount >= 1)
    .map(request => Ask { class: request.class, amount: request.amount })
}

pub spec fn Loss.includes(self, loss: Int) -> Bool {
  match self {
    :exactly(value) => loss == value
    :between(low, high) => low <= loss <= high
  }
}

// The total that classes 0 to `last` asked for, in requests that the capacity could hold.
pub spec fn demand_above(requests: [Request], last: Int, capacity: Int) -> Int {
  requests.sum(request => if request.class <= last and request.counts_in(capacity) {
    request.amount
  } else {
    0
  })
}

// How much of the demand from classes 0 to `last` the capacity could have served.
pub spec fn Planner.served(self, last: Int) -> Int {
  min(demand_above(@requests, last, @capacity), @capacity)
}

spec fn demand_of(requests: [Request], class: Int, capacity: Int) -> Int {
  requests.sum(request => if request.class == class and request.counts_in(capacity) {
    request.amount
  } else {
    0
  })
}

pub spec fn Request.counts_in(self, capacity: Int) -> Bool {
  not @is_cancelled and @amount <= capacity
}

spec fn is_between(x: Int, a: Int, b: Int) -> Bool { min(a, b) <= x <= max(a, b) }

spec fn held_above(reserves: [Int], class: Int) -> Int {
  if 1 <= class <= reserves.size { reserves[class - 1] } else { 0 }
}

spec fn is_ranked(values: [Int]) -> Bool {
  every i, value in values {
    value >= 1 and every j in 0..i { values[j] >= value }
  }
}

pub spec fn is_nested(reserves: [Int], capacity: Int) -> Bool {
  every i, reserve in reserves {
    0 <= reserve <= capacity and every j in 0..i { reserves[j] <= reserve }
  }
}
