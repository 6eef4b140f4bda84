// Keeps a record of a period's requests, to replay with other reserves.

part replay/summary, proofs/runs

import ./int_limits { max_int }

// A request that some reserve could have made room for.
pub data Ask { class: Size, amount: Int } where amount >= 1

// Requests in a row from one class, each for the same amount.
pub data Run { class: Size, amount: Int, count: Int } where amount >= 1 and count >= 1

pub type Period = List<Run>

// A period of up to this many runs is recorded just as it came.
pub const max_exact_runs = 1000

// Other claims use the name, so this holds them to the number that README.md promises.
claim max_exact_runs == 1000

// Returns the period as it came, or a summary if it's too long to keep.
pub fn record(asks: [Ask], capacity: Int, classes: Size) -> Period {
  proved require every ask in asks { ask.class < classes and ask.amount <= capacity }

  claim every run in result { run.class < classes }
  claim if run_count(asks) <= max_exact_runs { spelled_out(result) == asks }
  claim if class_0_demand(asks) > 0 {
    holds_class_0_request(result, min(class_0_demand(asks), capacity))
  }

  var period = Period()
  for at, ask in asks {
    invariant every run in period { run.class < classes and run.count <= at }
    invariant period.last()?.ask() == asks[..at].last()
    invariant if class_0_demand(asks[..at]) > 0 {
      holds_class_0_request(period, min(class_0_demand(asks[..at]), capacity))
    }

    invariant spelled_out(period) == asks[..at] and period.size == run_count(asks[..at])

    add(edit period, Run { class: ask.class, amount: ask.amount, count: 1 })
    if period.size > max_exact_runs {
      proof later_requests_take_no_run_away(asks, at + 1)
      return summary(asks, capacity, classes)
    }
  }

  period
}

// Adds a run to the end of a record, or lengthens the last one if it's of the same request.
fn add(edit period: Period, run: Run) {
  claim every room: Int {
    if holds_class_0_request(old period, room) or (run.class == 0 and run.amount <= room) {
      holds_class_0_request(period, room)
    }
  }

  if period.last() is some(last)
      and (last.class, last.amount) == (run.class, run.amount)
      and last.count.checked_add(run.count) is some(count) {
    period[period.size - 1] = Run { ..run, count }
  } else {
    period.push(run)
  }
}

// Returns what a planner with these reserves would have earned in the period.
pub fn earned(period: Period, capacity: Int, reserves: [Int], values: [Int]) -> Int {
  proved require capacity >= 0 and every reserve in reserves { 0 <= reserve <= capacity }
  proved require values.size == reserves.size + 1
  proved require every value in values { value >= 1 and capacity * value <= max_int }
  proved require every run in period { run.class < values.size }

  spec highest_value = values.max() else 0

  claim 0 <= result <= capacity * highest_value
  claim result == value_of(accepted(spelled_out(period), capacity, reserves), values)

  var allowances = full_allowances(capacity, reserves), total = 0
  for at, run in period {
    spec before = accepted(spelled_out(period[..at]), capacity, reserves)

    invariant total == value_of(before, values)
    invariant every class, left in allowances {
      left == allowance_after(before, class, capacity, reserves)
    }

    invariant allowances.size == values.size and allowances.all(left => 0 <= left <= capacity)
    invariant 0 <= total <= (capacity - allowances[0]) * highest_value

    proof a_run_is_accepted_until_it_fills_its_room(
      spelled_out(period[..at]),
      run,
      run.count,
      allowances[..run.class + 1].min() else 0,
      capacity,
      reserves,
      values,
    )
    sold = sell(edit allowances, run)
    prove sold * values[run.class] <= sold * highest_value <= capacity * highest_value
    total += sold * values[run.class]
  }

  total
}

// Returns how much of `room` the classes that share it could have done without. They're classes 0
// to `reserves.size`, and `reserves` still has to fit inside it.
pub fn spare(period: Period, room: Int, reserves: [Int]) -> Int {
  proved require room >= 0 and every reserve in reserves { 0 <= reserve <= room }

  claim 0 <= result <= room
  claim if reserves.is_empty() and result < room { holds_class_0_request(period, room - result) }

  var allowances = full_allowances(room, reserves)
  for run in period {
    invariant allowances.size == reserves.size + 1 and allowances.all(left => 0 <= left <= room)

    if run.class < allowances.size { _ = sell(edit allowances, run) }
  }

  allowances.min() else never
}

// For each class, how much it and the classes below it may take between them in a period.
pub fn full_allowances(capacity: Int, reserves: [Int]) -> List<Int> {
  proved require every reserve in reserves { 0 <= reserve <= capacity }

  List.filled_by(reserves.size + 1, class => {
    if class == 0 { capacity } else { capacity - reserves[class - 1] }
  })
}

// Accepts as many of the run's requests as there's room for, and returns their total.
fn sell(edit allowances: List<Int>, run: Run) -> Int {
  require run.class < allowances.size
  proved require every allowance in allowances { allowance >= 0 }

  claim result >= 0 and allowances.size == (old allowances).size
  claim allowances[0] == old allowances[0] - result and (result == 0 or result >= run.amount)
  claim every class, allowance in allowances { 0 <= allowance <= old allowances[class] }

  room = allowances[..run.class + 1].min() else never
  if run.amount > room { return 0 }
  sold = min(run.count, room / run.amount) * run.amount
  for edit allowance in allowances[..run.class + 1] { allowance -= sold }
  sold
}

// Whether class 0 made a request that this much room would hold.
pub spec fn holds_class_0_request(period: [Run], room: Int) -> Bool {
  any run in period { run.class == 0 and run.amount <= room }
}

// How much class 0 asked for.
pub spec fn class_0_demand(asks: [Ask]) -> Int {
  asks.sum(ask => if ask.class == 0 { ask.amount } else { 0 })
}

// The requests that a record stands for, one by one.
pub spec fn spelled_out(period: [Run]) -> [Ask] {
  last = period.last() else return []
  followed_by(spelled_out(period[..period.size - 1]), last.ask(), last.count)
}

spec fn followed_by(earlier: [Ask], ask: Ask, count: Int) -> [Ask] {
  if count <= 0 { earlier } else { followed_by(earlier, ask, count - 1) + [ask] }
}

spec fn Run.ask(self) -> Ask { Ask { class: @class, amount: @amount } }

// How many requests there are, if equal ones in a row count as one.
pub spec fn run_count(asks: [Ask]) -> Int {
  last = asks.last() else return 0
  earlier = asks[..asks.size - 1]
  run_count(earlier) + if earlier.last() == last { 0 } else { 1 }
}

// The requests that these reserves would let in, if each were decided as it came.
pub spec fn accepted(asks: [Ask], capacity: Int, reserves: [Int]) -> [Ask] {
  last = asks.last() else return []
  before = accepted(asks[..asks.size - 1], capacity, reserves)
  fits = every class in 0..last.class + 1 {
    last.amount <= allowance_after(before, class, capacity, reserves)
  }

  if fits { before + [last] } else { before }
}

// How much more this class and those below it may take between them.
pub spec fn allowance_after(sold: [Ask], class: Int, capacity: Int, reserves: [Int]) -> Int {
  held = reserves.get(class - 1) else 0
  capacity - held - sold.sum(ask => if ask.class >= class { ask.amount } else { 0 })
}

pub spec fn value_of(sold: [Ask], values: [Int]) -> Int {
  sold.sum(ask => ask.amount * (values.get(ask.class) else 0))
}
