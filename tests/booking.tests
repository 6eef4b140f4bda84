// Worked cases of numbers, cancellations and the waiting list.
import latecomers { Booking, Options, Planner, Report }

fn holding_four() -> Planner { Planner(10, [90, 20], Options { starting_reserves: [4] }) }

test "requests are numbered across periods, and a call that fails uses no number" {
  var planner = holding_four()
  expect planner.book(1, 6) == Booking { number: 1, answer: :accepted }
  expect planner.request(1, 3) == :declined(:reserved)
  expect planner.book(1, -1) fails :negative_amount
  expect planner.book(0, 5) == Booking { number: 3, answer: :declined(:full) }
  _ = planner.close_period()
  _ = planner.close_period()
  expect planner.book(7, 1) fails :unknown_class
  expect planner.book(1, 1).number == 4
}

test "only a request of the open period can be asked about" {
  var planner = holding_four()
  _ = planner.request(0, 1)
  _ = planner.close_period()
  for _ in 0..2 { _ = planner.request(1, 6) }
  expect planner.status(2) == :accepted and planner.status(3) == :declined
  expect planner.status(1) fails :period_closed
  expect planner.status(each(Int.min_value(), 0, 4, Int.max_value())) fails :never_given
}

test "a cancellation frees room under the same reserves, and fails if its number is bad" {
  var planner = holding_four()
  expect planner.book(1, 6) == Booking { number: 1, answer: :accepted }
  expect planner.book(1, 3) == Booking { number: 2, answer: :declined(:reserved) }
  planner.cancel(1)
  expect planner.room_for(1) == 6
  expect planner.status(1) == :cancelled and planner.status(2) == :declined
  expect planner.cancel(1) fails :already_cancelled
  for number in [0, 3] { expect planner.cancel(number) fails :never_given }
  expect planner.close_period() == Report { reserves: [4], earned: 0, lost: :exactly(60) }
  expect planner.book(7, 1) fails :unknown_class
  expect planner.book(1, 1).number == 3
  expect planner.cancel(2) fails :period_closed
  expect planner.status(3) == :accepted
}

test "a declined request that's cancelled counts neither in hindsight nor as demand" {
  var planner = Planner(10, [90, 20])
  for (class, amount) in [(1, 5), (1, 4), (0, 4)] { _ = planner.request(class, amount) }
  planner.cancel(3)
  expect planner.room_for(0) == 1
  expect planner.close_period() == Report { reserves: [0], earned: 180, lost: :exactly(0) }
}
