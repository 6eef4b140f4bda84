// Compares the planner, as a user sees it, with a slow model written from the rules in NOTES.md.
import json
import latecomers { ChangeError, Options, Planner, Status }
import random

type Class = Int where 0 <= it <= 3
type Amount = Int where 0 <= it <= 14
type Gap = Int where 0 <= it <= 6
type NewAmount = Int where -1 <= it <= 15

// A cancellation or a change says how many requests back to go.
type Step =
  | request(Class, Amount)
  | wait(Class, Amount)
  | cancel(Gap)
  | change(Gap, NewAmount)
  | reload
  | close

data Asked { number: Int, class: Int, amount: Int, status: Status }

// `plain` is never told of cancelled requests, or that anybody would wait. It hears of a changed
// request once, at its latest amount.
data Model { plain: Planner, period: List<Asked> = [], last_number: Int = 0 }

// Whether a set of sales fits, and leaves every reserve to the classes that it's held for.
fn is_allowed(sales: [Asked], capacity: Int, reserves: [Int]) -> Bool {
  for i, reserve in reserves {
    if sales.filter(sale => sale.class > i).sum(sale => sale.amount) + reserve > capacity {
      return false
    }
  }

  sales.sum(sale => sale.amount) <= capacity
}

// Works out the most that can be earned with each amount of room, one request at a time.
fn best_choice(period: [Asked], capacity: Int, values: [Int]) -> Int {
  var best = List.filled(capacity + 1, 0)
  for asked in period {
    for room in reverse asked.amount..capacity + 1 {
      best[room] = max(best[room], best[room - asked.amount] + asked.amount * values[asked.class])
    }
  }

  best[capacity]
}

fn Model.with_status(self, status: Status) -> List<Asked> {
  @period.filter(asked => asked.status == status)
}

fn Model.has_room(self, asked: Asked, reserves: [Int]) -> Bool {
  is_allowed(@with_status(:accepted) + [asked], @plain.capacity, reserves)
}

fn Model.waiting_list(self) -> List<Int> {
  @with_status(:waiting).sorted_by(asked => (asked.class, asked.number)).map(asked => asked.number)
}

fn Model.go_through_list(edit self, reserves: [Int]) -> List<Int> {
  var accepted = List<Int>()
  for number in @waiting_list() {
    at = number - @period[0].number
    if @has_room(@period[at], reserves) {
      @period[at].status = :accepted
      accepted.push(number)
    }
  }

  accepted
}

fn check_request(
  edit planner: Planner,
  edit model: Model,
  class: Int,
  amount: Int,
  may_wait: Bool = false,
) {
  model.last_number += 1
  var asked = Asked { number: model.last_number, class, amount, status: :declined }
  if model.has_room(asked, model.plain.reserves) {
    asked.status = :accepted
    for better in 0..class { expect planner.decide(better, amount) == :accepted }
  } else if may_wait and amount <= planner.capacity {
    asked.status = :waiting
  }

  if may_wait {
    booking = planner.book(class, amount, may_wait)
    expect booking.number == asked.number
    expect (booking.answer == :accepted) == (asked.status == :accepted)
    expect (booking.answer == :waiting) == (asked.status == :waiting)
  } else {
    expect (planner.request(class, amount) == :accepted) == (asked.status == :accepted)
  }

  expect planner.reserves == model.plain.reserves
  model.period.push(asked)
}

fn check_cancel(edit planner: Planner, edit model: Model, number: Int) {
  if not (1 <= number <= model.last_number) {
    expect planner.cancel(number) fails :never_given
    return
  }

  at = model.period.find_where(asked => asked.number == number) else {
    expect planner.cancel(number) fails :period_closed
    return
  }

  if model.period[at].status == :cancelled {
    expect planner.cancel(number) fails :already_cancelled
    return
  }

  model.period[at].status = :cancelled
  expect planner.cancel(number) == model.go_through_list(planner.reserves)
}

// Makes a change if all that's accepted would then be allowed, or else returns why it can't.
fn Model.change(edit self, number: Int, amount: Int) -> ChangeError? {
  if not (1 <= number <= @last_number) { return :never_given }
  at = @period.find_where(asked => asked.number == number) else return :period_closed
  if @period[at].status != :accepted { return :not_accepted }
  if amount < 0 { return :negative_amount }
  others = @with_status(:accepted).filter(asked => asked.number != number)
  sales = others + [Asked { ..@period[at], amount }]
  if not is_allowed(sales, @plain.capacity, []) { return :no_room(:full) }
  if not is_allowed(sales, @plain.capacity, @plain.reserves) { return :no_room(:reserved) }
  @period[at].amount = amount
  none
}

fn check_change(edit planner: Planner, edit model: Model, number: Int, amount: Int) {
  saved = json.encode(planner)
  error = model.change(number, amount)
  accepted = planner.change_amount(number, amount) catch e {
    expect e == error and json.encode(planner) == saved
    return
  }

  expect error is none and accepted == model.go_through_list(planner.reserves)
}

fn check_standing(planner: Planner, model: Model) {
  expect planner.waiting_list() == model.waiting_list()
  for asked in model.period { expect planner.status(asked.number) == asked.status }
}

fn check_close(edit planner: Planner, edit model: Model) {
  before = copy planner.reserves
  report = planner.close_period()
  expect report.accepted_at_close == model.go_through_list([])
  expect report.lapsed == model.waiting_list()
  earned = model.with_status(:accepted).sum(asked => asked.amount * planner.values[asked.class])
  expect report.earned == earned

  period = model.period.filter(asked => asked.status != :cancelled)
  model.period.clear()
  expect report.lost == :exactly(best_choice(period, planner.capacity, planner.values) - earned)
  for asked in period { _ = model.plain.request(asked.class, asked.amount) }
  expect report.reserves == model.plain.close_period().reserves
  expect report.reserves.is_sorted()
  for i, reserve in report.reserves {
    above = period.filter(asked => asked.class <= i and asked.amount <= planner.capacity)
    expect 0 <= reserve <= planner.capacity
    expect if above.sum(asked => asked.amount) >= before[i] {
      reserve >= before[i]
    } else {
      reserve <= before[i]
    }
  }
}

fn check_step(edit planner: Planner, edit model: Model, step: Step) {
  match step {
    :request(class, amount) => check_request(edit planner, edit model, class, amount)
    :wait(class, amount) => check_request(edit planner, edit model, class, amount, may_wait: true)
    :cancel(back) => check_cancel(edit planner, edit model, model.last_number + 1 - back)
    :change(back, amount) =>
      check_change(edit planner, edit model, model.last_number + 1 - back, amount)
    :reload => planner = json.decode<Planner>(json.encode(planner))
    :close => check_close(edit planner, edit model)
  }

  check_standing(planner, model)
}

test "the planner agrees with the model" (capacity: Amount, gaps: [Gap; 4], steps: List<Step>) {
  values = List.filled_by(4, class => 1 + gaps[class..].sum())
  var planner = Planner(capacity, values, Options { steadiness: 4 })
  var model = Model { plain: planner }
  for step in steps + [Step.close] { check_step(edit planner, edit model, step) }
}

// Runs six periods of this many calls, each drawn and checked by `check_call`.
fn check_busy_periods(
  seed: Int,
  calls: Int,
  check_call: fn(edit Planner, edit Model, edit random.Rng),
) {
  var rng = random.new(seed)
  starting_reserves = [rng.below(30), rng.below(30), rng.below(30)].sorted()
  var planner = Planner(40, [30, 9, 9, 2], Options { starting_reserves, steadiness: 1 })
  var model = Model { plain: planner }
  for _ in 0..6 {
    for _ in 0..calls {
      check_call(edit planner, edit model, edit rng)
      check_standing(planner, model)
    }

    check_close(edit planner, edit model)
  }
}

// A number of the open period, or one that's just outside it.
fn Model.drawn_number(self, edit rng: random.Rng) -> Int {
  @last_number + 1 - rng.below(@period.size + 3)
}

fn check_drawn_request(edit planner: Planner, edit model: Model, edit rng: random.Rng) {
  check_request(edit planner, edit model, rng.below(4), rng.below(15), rng.below(4) > 0)
}

test "the planner agrees with the model in busy periods, where many wait and cancel" {
  check_busy_periods(each(0..40), 50, (edit planner, edit model, edit rng) => {
    match rng.below(10) {
      0 => check_step(edit planner, edit model, :reload)
      1..=3 => check_cancel(edit planner, edit model, model.drawn_number(edit rng))
      else => check_drawn_request(edit planner, edit model, edit rng)
    }
  })
}

test "the planner agrees with the model in busy periods, where many amounts are changed" {
  check_busy_periods(each(0..40), 70, (edit planner, edit model, edit rng) => {
    any_number = model.drawn_number(edit rng)
    accepted_number = rng.choice(model.with_status(:accepted))?.number else any_number
    number = if rng.below(4) == 0 { any_number } else { accepted_number }
    match rng.below(10) {
      0 => check_step(edit planner, edit model, :reload)
      1 => check_cancel(edit planner, edit model, number)
      2..=5 => check_change(edit planner, edit model, number, rng.between(-1, 15))
      else => check_drawn_request(edit planner, edit model, edit rng)
    }
  })
}

// Generated periods are short, so this one is written out. The best requests come last.
test "the planner agrees with the model in periods of many thousands of requests" {
  capacity = 300
  var rng = random.new(3), planner = Planner(capacity, [9, 5, 2, 1])
  var model = Model { plain: planner }
  for _ in 0..2 {
    for class in reverse 0..4 {
      for _ in 0..if class == 0 { 20 } else { 2500 } {
        check_request(edit planner, edit model, class, rng.between(1, 14))
      }
    }

    check_close(edit planner, edit model)
    expect planner.capacity == capacity
  }
}

// The list is long, and only a few of those on it are small enough for the room that's freed.
test "the planner agrees with the model when thousands wait" {
  var rng = random.new(each(0..3))
  var planner = Planner(600, [9, 5, 2], Options { starting_reserves: [50, 150] })
  var model = Model { plain: planner }
  for at in 0..2000 {
    amount = if at < 100 or rng.below(40) == 0 { rng.between(1, 14) } else { rng.between(30, 90) }
    check_request(edit planner, edit model, rng.below(3), amount, may_wait: true)
    if at > 500 and at % 20 == 0 {
      asked =
        rng.choice(model.with_status(if at % 60 == 0 { :waiting } else { :accepted })) else never
      check_cancel(edit planner, edit model, asked.number)
    }
  }

  check_step(edit planner, edit model, :reload)
  check_close(edit planner, edit model)
}
