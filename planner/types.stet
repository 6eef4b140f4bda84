// The values that a planner's calls take, return and fail with, and their texts.

part of latecomers

pub data Options {
  // The reserves for the first period. Without them, nothing is held back at first.
  starting_reserves: List<Int>? = none,

  // A planner remembers twice this many periods, up to 500. Lower follows a change in demand
  // sooner, and higher wanders less when there's none. Starting reserves are trusted, and stand in
  // for the periods that it hasn't seen yet.
  steadiness: Int = 50,

  // How many packings a close may look at to find the best choice in hindsight. If that isn't
  // enough, it reports the loss as a range. Decisions and reserves don't depend on it.
  hindsight_steps: Int = 5_000_000,
}

pub data Report {
  // The reserves for the next period.
  reserves: List<Int>,

  // The value of the requests that stood accepted at the end.
  earned: Int,

  // How much more the best choice of the period's requests would have earned.
  lost: Loss,

  // The numbers of the waiting requests that the close accepted, and of those that it didn't, each
  // in the list's order.
  accepted_at_close: List<Int> = [],
  lapsed: List<Int> = [],
}

// It's a range, including both ends, only if the search used up its `hindsight_steps`.
pub type Loss = exactly(Int) | between(Int, Int)

// Returns the loss, or the top of its range.
pub fn Loss.at_most(self) -> Int {
  claim every loss: Int {
    if @includes(loss) { loss <= result and @includes(result) }
  }

  match self {
    :exactly(value) => value
    :between(_, high) => high
  }
}

pub Loss is Shown {
  fn text(self) -> Text {
    match self {
      :exactly(value) => "{value}"
      :between(low, high) => "{low} to {high}"
    }
  }
}

pub type SetupError =
  | negative_capacity
  | no_classes
  | value_not_positive
  | values_not_ranked
  | total_value_too_large
  | wrong_reserve_count
  | reserves_not_nested
  | steadiness_not_positive
  | negative_hindsight_steps

SetupError is Shown {
  fn text(self) -> Text {
    match self {
      :negative_capacity => "the capacity can't be negative"
      :no_classes => "there has to be at least one class"
      :value_not_positive => "each class's value has to be at least 1"
      :values_not_ranked => "the classes have to be listed from most to least valuable"
      :total_value_too_large => "the capacity times the highest value has to fit in an Int"
      :wrong_reserve_count => "there has to be one reserve fewer than there are classes"
      :reserves_not_nested => "the reserves have to be in rising order, from 0 to the capacity"
      :steadiness_not_positive => "the steadiness has to be at least 1"
      :negative_hindsight_steps => "hindsight_steps can't be negative"
    }
  }
}

pub type RequestError = unknown_class | negative_amount

RequestError is Shown {
  fn text(self) -> Text {
    match self {
      :unknown_class => "there's no such class"
      :negative_amount => "an amount can't be negative"
    }
  }
}

pub type NumberError = never_given | period_closed | already_cancelled

NumberError is Shown {
  fn text(self) -> Text {
    match self {
      :never_given => "no request has been given that number"
      :period_closed => "that request's period has closed"
      :already_cancelled => "that request is already cancelled"
    }
  }
}

pub type ChangeError =
  | never_given
  | period_closed
  | not_accepted
  | negative_amount
  | no_room(Reason)

ChangeError is Shown {
  fn text(self) -> Text {
    match self {
      :never_given => "no request has been given that number"
      :period_closed => "that request's period has closed"
      :not_accepted => "only an accepted request can be changed"
      :negative_amount => "an amount can't be negative"
      :no_room(:full) => "there's no room for the larger amount"
      :no_room(:reserved) => "the larger amount needs room that's held for more valuable classes"
    }
  }
}

pub type Decision = accepted | declined(Reason)

// A request is declined as `reserved` if it fits, but the room is held for more valuable classes.
pub type Reason = full | reserved

// A request's number, and the answer that it got when it was made.
pub data Booking { number: Int, answer: Answer }

pub type Answer = accepted | waiting | declined(Reason)

// How a request of the open period stands now.
pub type Status = accepted | waiting | declined | cancelled

pub data Request {
  class: Size,
  amount: Int,

  // Whether it stands accepted now.
  is_accepted: Bool,
  is_cancelled: Bool = false,

  // Whether it was willing to wait, and no larger than the capacity.
  may_wait: Bool = false,
} where amount >= 0 and not (is_accepted and is_cancelled)

pub Request is Json { omits_defaults = true }

fn Request.status(self) -> Status {
  if @is_cancelled { return :cancelled }
  if @is_accepted { :accepted } else if @may_wait { :waiting } else { :declined }
}

// This is the code's test, and `waits` is the claims'. Code can't call a spec function, and if the
// claims called this one, they'd share any slip in `status`.
fn Request.is_waiting(self) -> Bool { @status() is :waiting }

// The period's request at this position was cancelled.
pub data Cancellation {
  position: Size,

  // How many of the period's requests came before it.
  after: Size,
} where position < after

// The amount of the period's request at this position was changed.
pub data Change {
  position: Size,

  // How many of the period's requests and cancellations came before it, added together. That's not
  // what a Cancellation's counts, but both saved files and importers' code use this name.
  after: Int,
  from: Int,
  to: Int,
} where from >= 0 and to >= 0

// Requests in a row from one class, each for the same amount, in a period that's remembered.
pub type Run = replay.Run
