// Worked cases of numbers, cancellations and the waiting list.
import latecomers { Booking, Options, Planner }

fn holding_four() -> Planner { Planner(10, [90, 20], Options { starting_reserves: [4] }) }

test "requests are numbered across periods, and a call that fails uses no number" {
  var planner = holding_four()
  expect planner.book(1, 6) == Booking { number: 1, answer: :accepted }
  expect planner.request(1, 3) == :declined(:reserved)
  expect planner.book(1, -1) fails :negative_amount
  expect planner.book(0, 5) == Booking { number: 3, answer: :declined(:full) }
  _ = planner.close_period()
  _ = planner.close_period()
  expect planner.book(7, 1) fails :unknown_class
  expect planner.book(1, 1).number == 4
}

test "only a request of the open period can be asked about" {
  var planner = holding_four()
  _ = planner.request(0, 1)
  _ = planner.close_period()
  for _ in 0..2 { _ = planner.request(1, 6) }
  expect planner.status(2) == :accepted and planner.status(3) == :declined
  expect planner.status(1) fails :period_closed
  expect planner.status(each(Int.min_value(), 0, 4, Int.max_value())) fails :never_given
}
