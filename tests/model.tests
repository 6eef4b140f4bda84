// Compares the planner, as a user sees it, with a slow model written from the rules in NOTES.md.
import latecomers { Options, Planner }
import random

type Class = Int where 0 <= it <= 3
type Amount = Int where 0 <= it <= 14
type Gap = Int where 0 <= it <= 6
type Step = request(Class, Amount) | close

data Asked { class: Int, amount: Int, is_accepted: Bool }

// Whether a set of sales fits, and leaves every reserve to the classes that it's held for.
fn is_allowed(sales: [Asked], capacity: Int, reserves: [Int]) -> Bool {
  for i, reserve in reserves {
    if sales.filter(sale => sale.class > i).sum(sale => sale.amount) + reserve > capacity {
      return false
    }
  }

  sales.sum(sale => sale.amount) <= capacity
}

// Works out the most that can be earned with each amount of room, one request at a time.
fn best_choice(period: [Asked], capacity: Int, values: [Int]) -> Int {
  var best = List.filled(capacity + 1, 0)
  for asked in period {
    for room in reverse asked.amount..capacity + 1 {
      best[room] = max(best[room], best[room - asked.amount] + asked.amount * values[asked.class])
    }
  }

  best[capacity]
}

fn check_request(edit planner: Planner, edit period: List<Asked>, class: Int, amount: Int) {
  reserves = copy planner.reserves
  sales = period.filter(asked => asked.is_accepted) + [Asked { class, amount, is_accepted: true }]
  is_accepted = is_allowed(sales, planner.capacity, reserves)
  if is_accepted {
    for better in 0..class { expect planner.decide(better, amount) == :accepted }
  }

  expect (planner.request(class, amount) == :accepted) == is_accepted
  expect planner.reserves == reserves
  period.push(Asked { class, amount, is_accepted })
}

fn check_close(edit planner: Planner, period: [Asked]) {
  before = copy planner.reserves
  report = planner.close_period()
  earned = period
    .filter(asked => asked.is_accepted)
    .sum(asked => asked.amount * planner.values[asked.class])
  expect report.earned == earned
  expect report.lost == :exactly(best_choice(period, planner.capacity, planner.values) - earned)
  expect report.reserves.is_sorted()
  for i, reserve in report.reserves {
    above = period.filter(asked => asked.class <= i and asked.amount <= planner.capacity)
    expect 0 <= reserve <= planner.capacity
    expect if above.sum(asked => asked.amount) >= before[i] {
      reserve >= before[i]
    } else {
      reserve <= before[i]
    }
  }
}

test "the planner agrees with the model" (capacity: Amount, gaps: [Gap; 4], steps: List<Step>) {
  values = List.filled_by(4, class => 1 + gaps[class..].sum())
  var planner = Planner(capacity, values, Options { steadiness: 4 }), period = List<Asked>()
  for step in steps + [Step.close] {
    match step {
      :request(class, amount) => check_request(edit planner, edit period, class, amount)
      :close => {
        check_close(edit planner, period)
        period.clear()
      }
    }
  }
}

// Generated periods are short, so this one is written out. The best requests come last.
test "it agrees with the model in periods of many thousands of requests" {
  capacity = 300
  var rng = random.new(3), planner = Planner(capacity, [9, 5, 2, 1])
  for _ in 0..2 {
    var period = List<Asked>()
    for class in reverse 0..4 {
      for _ in 0..if class == 0 { 20 } else { 2500 } {
        check_request(edit planner, edit period, class, rng.between(1, 14))
      }
    }

    check_close(edit planner, period)
    expect planner.capacity == capacity
  }
}
