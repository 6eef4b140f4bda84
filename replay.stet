// Keeps a short record of a period's requests, to replay with other reserves.

// A request that some reserve could have made room for.
pub data Ask { class: Size, amount: Int } where amount >= 1

// Requests in a row from one class, each for the same amount.
pub data Run { class: Size, amount: Int, count: Int } where amount >= 1 and count >= 1

pub type Period = List<Run>

// A request for more than a grain is large. Finer grains make records longer, and replays slower.
const grains_per_capacity = 50

// Returns a record whose size is limited by the number of classes, however many requests there are.
// Large requests keep their sizes and their order. The small ones between them are taken a grain at
// a time, and evened out.
pub fn record(asks: [Ask], capacity: Int, classes: Size) -> Period {
  proved require every ask in asks { ask.class < classes }

  claim every run in result { run.class < classes }

  grain = max(capacity / grains_per_capacity, 1)
  var period = Period(), tallies = List.filled(classes, Tally {}), left = grain
  for ask in earliest(asks, capacity, grain) {
    if ask.amount > left {
      add_evenly(edit period, tallies)
      tallies.fill(Tally {})
      left = grain
    }

    tally = tallies[ask.class]
    tallies[ask.class] = Tally { total: tally.total + ask.amount, count: tally.count + 1 }
    left -= ask.amount
  }

  add_evenly(edit period, tallies)
  period
}

// Keeps each class's small requests until they could fill the capacity, and likewise its large
// ones. A large one only counts as a grain, since the next may fit where it didn't.
fn earliest(asks: [Ask], capacity: Int, grain: Int) -> List<Ask> {
  require grain >= 1

  var kept = List<Ask>(), budgets = Map<(Int, Bool), Int>()
  for ask in asks {
    edit budget = budgets.get_or_insert((ask.class, ask.amount > grain), capacity)
    if budget > 0 {
      budget -= min(ask.amount, grain)
      kept.push(ask)
    }
  }

  kept
}

// What one class asked for within a grain.
data Tally { total: Int = 0, count: Int = 0 } where 0 <= count <= total

// Adds as many requests as each class made, with the same total, starting with the cheapest class.
fn add_evenly(edit period: Period, tallies: [Tally]) {
  for class, tally in reverse tallies {
    if tally.count == 0 { continue }
    amount = tally.total / tally.count
    larger = tally.total % tally.count
    if larger > 0 {
      add(edit period, Run { class, amount: amount + 1, count: larger })
    }

    add(edit period, Run { class, amount, count: tally.count - larger })
  }
}

fn add(edit period: Period, run: Run) {
  if period.last() is some(last)
      and (last.class, last.amount) == (run.class, run.amount)
      and last.count.checked_add(run.count) is some(count) {
    period[period.size - 1] = Run { ..run, count }
  } else {
    period.push(run)
  }
}

// Returns what a planner with these reserves would have earned in the period.
pub fn earned(period: Period, capacity: Int, reserves: [Int], values: [Int]) -> Int {
  var allowances = full_allowances(capacity, reserves), total = 0
  for run in period { total += sell(edit allowances, run) * values[run.class] }
  total
}

// Returns how much of `room` the classes that share it could have done without. They're classes 0
// to `reserves.size`, and `reserves` still has to fit inside it.
pub fn spare(period: Period, room: Int, reserves: [Int]) -> Int {
  var allowances = full_allowances(room, reserves)
  for run in period {
    if run.class < allowances.size { _ = sell(edit allowances, run) }
  }

  allowances.min() else never
}

// For each class, how much it and the classes below it may take between them in a period.
pub fn full_allowances(capacity: Int, reserves: [Int]) -> List<Int> {
  proved require every reserve in reserves { 0 <= reserve <= capacity }

  List.filled_by(reserves.size + 1, class => {
    if class == 0 { capacity } else { capacity - reserves[class - 1] }
  })
}

// Accepts as many of the run's requests as there's room for, and returns their total.
fn sell(edit allowances: List<Int>, run: Run) -> Int {
  require run.class < allowances.size

  room = allowances[..run.class + 1].min() else never
  if run.amount > room { return 0 }
  sold = min(run.count, room / run.amount) * run.amount
  for edit allowance in allowances[..run.class + 1] { allowance -= sold }
  sold
}
