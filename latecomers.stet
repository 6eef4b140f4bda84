// Holds back part of a perishable capacity for more valuable requests that arrive later.
//
// Classes are numbered from 0, the most valuable. Reserve i is the room that's held for classes 0
// to i together, so there's one reserve fewer than there are classes.

pub module

pub data Options {
  // The reserves for the first period. Without them, nothing is held back at first.
  starting_reserves: List<Int>? = none,
}

pub type SetupError =
  | negative_capacity
  | no_classes
  | value_not_positive
  | values_not_ranked
  | total_value_too_large
  | wrong_reserve_count
  | reserves_not_nested

SetupError is Shown {
  fn text(self) -> Text {
    match self {
      :negative_capacity => "the capacity can't be negative"
      :no_classes => "there has to be at least one class"
      :value_not_positive => "each class's value has to be at least 1"
      :values_not_ranked => "the classes have to be listed from most to least valuable"
      :total_value_too_large => "the capacity times the highest value has to fit in an Int"
      :wrong_reserve_count => "there has to be one reserve fewer than there are classes"
      :reserves_not_nested => "the reserves have to be in rising order, from 0 to the capacity"
    }
  }
}

pub type RequestError = unknown_class | negative_amount

RequestError is Shown {
  fn text(self) -> Text {
    match self {
      :unknown_class => "there's no such class"
      :negative_amount => "an amount can't be negative"
    }
  }
}

pub type Decision = accepted | declined(Reason)

// A request is declined as `reserved` if it fits, but the room is held for more valuable classes.
pub type Reason = full | reserved

pub data Request { class: Size, amount: Int, is_accepted: Bool } where amount >= 0

pub type Planner {
  pub readonly capacity: Int,

  // What one unit of capacity earns in each class.
  pub readonly values: List<Int>,
  pub readonly reserves: List<Int>,

  // This period's requests, in the order that they came.
  pub readonly requests: List<Request>,

  // For each class, how much more it and the classes below it may take between them.
  allowances: List<Int>,
}
  claim is_ranked(@values) and @reserves.size == @values.size - 1
  claim is_nested(@reserves, @capacity)
  claim every request in @requests { request.class < @values.size }

  // Accepted amounts never exceed the capacity, and never take what's held for better classes.
  claim accepted_from(@requests, 0) <= @capacity
  claim every i, reserve in @reserves { accepted_from(@requests, i + 1) <= @capacity - reserve }

  claim @allowances.size == @values.size
  claim every class, allowance in @allowances {
    allowance == @capacity - held_above(@reserves, class) - accepted_from(@requests, class)
  }

  // Reserves change only between periods.
  claim every pub method { @reserves == old @reserves }

// Makes a planner for classes with these values per unit, which go from highest to lowest.
pub fn Planner.new(capacity: Int, values: [Int], options: Options = Options {}) -> Planner
    fails SetupError {
  claim if succeeds {
    result.capacity == capacity and result.values == values and result.requests.is_empty()
  }

  if capacity < 0 { fail :negative_capacity }
  top_value = values.first() else fail :no_classes
  if values.any(value => value < 1) { fail :value_not_positive }
  for class in 1..values.size {
    if values[class] > values[class - 1] { fail :values_not_ranked }
  }

  if capacity.checked_mul(top_value) is none { fail :total_value_too_large }

  reserves = options.starting_reserves else List.filled(values.size - 1, 0)
  if reserves.size != values.size - 1 { fail :wrong_reserve_count }
  if not reserves.is_sorted() or reserves.any(reserve => not (0 <= reserve <= capacity)) {
    fail :reserves_not_nested
  }

  allowances = full_allowances(capacity, reserves)
  Planner { capacity, values: copy values, reserves, requests: [], allowances }
}

fn full_allowances(capacity: Int, reserves: [Int]) -> List<Int> {
  List.filled_by(reserves.size + 1, class => {
    if class == 0 { capacity } else { capacity - reserves[class - 1] }
  })
}

// Returns the largest amount that this class would be given now.
pub fn Planner.room_for(self, class: Int) -> Int fails RequestError {
  claim fails == not (0 <= class < @values.size)
  claim if succeeds {
    result >= 0 and @has_room(class, result) and not @has_room(class, result + 1)
  }

  if not (0 <= class < @values.size) { fail :unknown_class }
  @allowances[..class + 1].min() else never
}

// Returns what `request` would answer now, without booking anything or counting it as demand.
pub fn Planner.decide(self, class: Int, amount: Int) -> Decision fails RequestError {
  claim fails == not (0 <= class < @values.size and amount >= 0)
  claim if succeeds { (result is :accepted) == @has_room(class, amount) }
  claim if succeeds {
    (result is :declined(:full)) == (accepted_from(@requests, 0) + amount > @capacity)
  }

  room = @room_for(class)
  if amount < 0 { fail :negative_amount }
  if amount <= room { return :accepted }
  :declined(if amount > @allowances[0] { :full } else { :reserved })
}

// Accepts the whole amount or declines it. Either way, it counts as this period's demand.
pub fn Planner.request(edit self, class: Int, amount: Int) -> Decision fails RequestError {
  claim fails == not (0 <= class < @values.size and amount >= 0)
  claim if fails { identical(self, old self) }
  claim if succeeds { result == (old self).decide(class, amount) }
  claim if succeeds {
    @requests == old @requests + [Request { class, amount, is_accepted: result is :accepted }]
  }

  decision = @decide(class, amount)
  is_accepted = decision is :accepted
  if is_accepted {
    for edit allowance in @allowances[..class + 1] { allowance -= amount }
  }

  @requests.push(Request { class, amount, is_accepted })
  decision
}

// If a request would be accepted, the same request from a more valuable class would be too.
pub proof fn better_class_is_accepted_too(planner: Planner, class: Int, better: Int, amount: Int) {
  require 0 <= class < planner.values.size and 0 <= better < planner.values.size and amount >= 0
  require better <= class or planner.values[better] > planner.values[class]

  claim if planner.decide(class, amount) is :accepted {
    planner.decide(better, amount) is :accepted
  }
}

// The claims above are written in terms of these definitions.

// Whether this amount fits in the capacity, and leaves each reserve above its class untouched.
pub spec fn Planner.has_room(self, class: Int, amount: Int) -> Bool {
  every upper in 0..class + 1 {
    accepted_from(@requests, upper) + amount <= @capacity - held_above(@reserves, upper)
  }
}

// The total accepted from this class and those below it.
pub spec fn accepted_from(requests: [Request], class: Int) -> Int {
  requests.sum(request => if request.is_accepted and request.class >= class {
    request.amount
  } else {
    0
  })
}

spec fn held_above(reserves: [Int], class: Int) -> Int {
  if 1 <= class <= reserves.size { reserves[class - 1] } else { 0 }
}

spec fn is_ranked(values: [Int]) -> Bool {
  every i, value in values {
    value >= 1 and every j in 0..i { values[j] >= value }
  }
}

pub spec fn is_nested(reserves: [Int], capacity: Int) -> Bool {
  every i, reserve in reserves {
    0 <= reserve <= capacity and every j in 0..i { reserves[j] <= reserve }
  }
}
