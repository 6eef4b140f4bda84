// The calls that are made while a period is open.

part of latecomers

// Returns the largest amount that this class would be given now.
pub fn Planner.room_for(self, class: Int) -> Int fails RequestError {
  claim fails == not (0 <= class < @values.size)
  claim never fails :negative_amount
  claim if succeeds {
    result >= 0 and @has_room(class, result) and not @has_room(class, result + 1)
  }

  if not (0 <= class < @values.size) { fail :unknown_class }
  @ledger.room_for(class)
}

// Returns what `request` would answer now, without booking anything or counting it as demand.
pub fn Planner.decide(self, class: Int, amount: Int) -> Decision fails RequestError {
  claim fails == not (0 <= class < @values.size and amount >= 0)
  claim (fails :unknown_class) == not (0 <= class < @values.size)
  claim if succeeds { (result is :accepted) == @has_room(class, amount) }
  claim if succeeds {
    (result is :declined(:full)) == (accepted_from(@requests, 0) + amount > @capacity)
  }

  room = @room_for(class)
  if amount < 0 { fail :negative_amount }
  if amount <= room { return :accepted }
  :declined(if amount > @ledger.allowances[0] { :full } else { :reserved })
}

// Accepts the whole amount or declines it. Either way, it counts as this period's demand.
pub fn Planner.request(edit self, class: Int, amount: Int) -> Decision fails RequestError {
  claim fails == not (0 <= class < @values.size and amount >= 0)
  claim (fails :unknown_class) == not (0 <= class < @values.size)
  claim if fails { identical(self, old self) }
  claim if succeeds { result == (old self).decide(class, amount) }
  claim if succeeds {
    @requests == old @requests + [Request { class, amount, is_accepted: result is :accepted }]
  }

  match @book(class, amount).answer {
    :accepted => :accepted
    :declined(reason) => :declined(reason)
    :waiting => never
  }
}

// Makes a request as `request` does, and also returns its number. If it may wait and would be
// declined, it joins the waiting list instead, unless it's larger than the whole capacity.
pub fn Planner.book(edit self, class: Int, amount: Int, may_wait: Bool = false) -> Booking
    fails RequestError {
  spec would_wait = may_wait and amount <= old @capacity

  claim fails == not (0 <= class < @values.size and amount >= 0)
  claim (fails :unknown_class) == not (0 <= class < @values.size)
  claim if fails { identical(self, old self) }
  claim if succeeds { result.number == @first_number + (old @requests).size }
  claim if succeeds {
    match (old self).decide(class, amount) {
      :accepted => result.answer == :accepted
      :declined(reason) => result.answer == if would_wait { :waiting } else { :declined(reason) }
    }
  }

  claim if succeeds {
    @requests
      == old @requests
        + [Request { class, amount, is_accepted: result.answer is :accepted, may_wait: would_wait }]
  }

  claim @cancellations == old @cancellations and @changes == old @changes

  can_wait = may_wait and amount <= @capacity
  answer: Answer = match @decide(class, amount) {
    :accepted => :accepted
    :declined(reason) => if can_wait { :waiting } else { :declined(reason) }
  }

  number = @first_number + @requests.size
  is_accepted = answer is :accepted
  @ledger.add(edit @requests, Request { class, amount, is_accepted, may_wait: can_wait })
  proof only_what_was_asked_matters(
    first_asked(old @requests, @changes),
    first_asked(@requests, @changes)[..@requests.size - 1],
    @cancellations,
    @changes,
    @reserves,
    @capacity,
    @values.size,
  )
  Booking { number, answer }
}

// Returns how a request of the open period stands.
pub fn Planner.status(self, number: Int) -> Status fails NumberError {
  claim (fails :never_given) == not (1 <= number < @first_number + @requests.size)
  claim (fails :period_closed) == (1 <= number < @first_number)
  claim never fails :already_cancelled
  claim if succeeds {
    (result is :accepted) == @requests[number - @first_number].is_accepted
  }

  claim if succeeds {
    (result is :cancelled) == @requests[number - @first_number].is_cancelled
  }

  claim if succeeds {
    (result is :waiting) == @requests[number - @first_number].waits()
  }

  @requests[@position(number)].status()
}

// Returns the numbers that wait: the highest-ranked class first, and within a class the earliest.
pub fn Planner.waiting_list(self) -> List<Int> {
  claim lists_those_waiting(result, @requests, @first_number)

  waiting_numbers(@requests, @first_number)
}

// Cancels a request of the open period, and offers any room that it had to the waiting list.
// Returns the numbers that were accepted, in the list's order.
pub fn Planner.cancel(edit self, number: Int) -> List<Int> fails NumberError {
  claim (fails :never_given) == not (1 <= number < @first_number + @requests.size)
  claim (fails :period_closed) == (1 <= number < @first_number)
  claim (fails :already_cancelled)
    == ((old @requests).get(number - @first_number) is some(request) and request.is_cancelled)
  claim if fails { identical(self, old self) }

  // Only that request is cancelled, and then the list is gone through under the same reserves.
  claim if succeeds {
    freed = with_cancelled(old @requests, number - @first_number)
    @requests == offered(freed, @reserves, @capacity, @values.size)
      and lists_those_accepted(result, freed, @requests, @first_number)
  }

  claim @changes == old @changes
    and if succeeds {
      @cancellations
        == old @cancellations
          + [Cancellation { position: number - @first_number, after: @requests.size }]
    }

  position = @position(number)
  request = @requests[position]
  if request.is_cancelled { fail :already_cancelled }

  cancelled = Request { ..request, is_accepted: false, is_cancelled: true }
  @ledger.replace(edit @requests, position, cancelled)
  @cancellations.push(Cancellation { position, after: @requests.size })
  accepted = @ledger.offer_room(edit @requests, @first_number)

  proof only_what_was_asked_matters(
    first_asked(old @requests, @changes),
    first_asked(@requests, @changes),
    old @cancellations,
    @changes,
    @reserves,
    @capacity,
    @values.size,
  )
  prove @cancellations[..@cancellations.size - 1] == old @cancellations
  accepted
}

// Changes the amount of an accepted request of the open period. It can grow by as much as
// `room_for` its class, and any room that it gives up is offered to the waiting list. Returns the
// numbers that were accepted, in the list's order.
pub fn Planner.change_amount(edit self, number: Int, amount: Int) -> List<Int> fails ChangeError {
  spec found = (old @requests).get(number - old @first_number)

  claim (fails :never_given) == not (1 <= number < @first_number + @requests.size)
  claim (fails :period_closed) == (1 <= number < @first_number)
  claim (fails :not_accepted) == (found is some(request) and not request.is_accepted)
  claim if found is some(request) and request.is_accepted {
    extra = amount - request.amount
    (fails :negative_amount) == (amount < 0)
      and succeeds == (amount >= 0 and (old self).has_room(request.class, extra))
      and (fails :no_room(:full)) == (accepted_from(old @requests, 0) + extra > @capacity)
  }

  claim if fails { identical(self, old self) }

  // Only that amount is changed, and then the list is gone through under the same reserves.
  claim if succeeds {
    changed = with_amount(old @requests, number - @first_number, amount)
    @requests == offered(changed, @reserves, @capacity, @values.size)
      and lists_those_accepted(result, changed, @requests, @first_number)
  }

  // That request stays accepted, in its place and its class. Nobody else loses any room.
  claim if succeeds {
    @requests.size == (old @requests).size and every at, before in old @requests {
      if at == number - @first_number {
        @requests[at] == Request { ..before, amount, is_accepted: true }
      } else {
        @requests[at] == before
          or (before.waits() and @requests[at] == Request { ..before, is_accepted: true })
      }
    }
  }

  claim @cancellations == old @cancellations
    and if succeeds and found is some(request) {
      @changes
        == old @changes + [
          Change {
            position: number - @first_number,
            after: @requests.size + @cancellations.size,
            from: request.amount,
            to: amount,
          },
        ]
    }

  position = @position(number) catch e {
    match e {
      :never_given => fail :never_given
      :period_closed => fail :period_closed
      :already_cancelled => never
    }
  }

  request = @requests[position]
  if not request.is_accepted { fail :not_accepted }
  if amount < 0 { fail :negative_amount }
  extra = amount - request.amount
  if extra > 0 and (@decide(request.class, extra) catch _ { never }) is :declined(reason) {
    fail :no_room(reason)
  }

  after = @requests_and_cancellations()
  @ledger.replace(edit @requests, position, Request { ..request, amount })
  @changes.push(Change { position, after, from: request.amount, to: amount })
  accepted = @ledger.offer_room(edit @requests, @first_number)

  prove @changes[..@changes.size - 1] == old @changes
  proof only_what_was_asked_matters(
    first_asked(old @requests, old @changes),
    first_asked(@requests, @changes),
    @cancellations,
    old @changes,
    @reserves,
    @capacity,
    @values.size,
  )
  accepted
}

// Counts what a Change's `after` does.
fn Planner.requests_and_cancellations(self) -> Int { @requests.size + @cancellations.size }

// Returns where the request with this number is in `requests`.
fn Planner.position(self, number: Int) -> Int fails NumberError {
  if not (1 <= number < @first_number + @requests.size) { fail :never_given }
  if number < @first_number { fail :period_closed }
  number - @first_number
}
