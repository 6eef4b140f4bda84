// Worked cases of numbers, cancellations and the waiting list.
import json
import latecomers { Booking, Options, Planner, Report }
import ./helpers { holding_four, reload_if }

test "requests are numbered across periods, and a call that fails uses no number" {
  var planner = holding_four()
  expect planner.book(1, 6) == Booking { number: 1, answer: :accepted }
  expect planner.request(1, 3) == :declined(:reserved)
  expect planner.book(1, -1) fails :negative_amount
  expect planner.book(0, 5) == Booking { number: 3, answer: :declined(:full) }
  _ = planner.close_period()
  _ = planner.close_period()
  expect planner.book(7, 1) fails :unknown_class
  expect planner.book(1, 1).number == 4
}

test "only a request of the open period can be asked about" {
  var planner = holding_four()
  _ = planner.request(0, 1)
  _ = planner.close_period()
  for _ in 0..2 { _ = planner.request(1, 6) }
  expect planner.status(2) == :accepted and planner.status(3) == :declined
  expect planner.status(1) fails :period_closed
  expect planner.status(each(Int.min_value(), 0, 4, Int.max_value())) fails :never_given
}

test "a cancellation frees room under the same reserves, and fails if its number is bad" {
  var planner = holding_four()
  expect planner.book(1, 6) == Booking { number: 1, answer: :accepted }
  expect planner.book(1, 3) == Booking { number: 2, answer: :declined(:reserved) }
  expect planner.cancel(1).is_empty()
  expect planner.room_for(1) == 6
  expect planner.status(1) == :cancelled and planner.status(2) == :declined
  expect planner.cancel(1) fails :already_cancelled
  for number in [0, 3] { expect planner.cancel(number) fails :never_given }
  expect planner.close_period() == Report { reserves: [4], earned: 0, lost: :exactly(60) }
  expect planner.book(7, 1) fails :unknown_class
  expect planner.book(1, 1).number == 3
  expect planner.cancel(2) fails :period_closed
  expect planner.status(3) == :accepted
}

test "a declined request that's cancelled counts neither in hindsight nor as demand" {
  var planner = Planner(10, [90, 20])
  for (class, amount) in [(1, 5), (1, 4), (0, 4)] { _ = planner.request(class, amount) }
  expect planner.cancel(3).is_empty()
  expect planner.room_for(0) == 1
  expect planner.close_period() == Report { reserves: [0], earned: 180, lost: :exactly(0) }
}

test "freed room goes to the list by class and then by arrival, passing over what doesn't fit" {
  is_saved = each(false, true)
  var planner = Planner(10, [90, 50, 20])
  expect planner.book(2, 10) == Booking { number: 1, answer: :accepted }
  for at, (class, amount) in [(2, 2), (1, 5), (1, 4), (0, 3)] {
    reload_if(is_saved, edit planner)
    expect planner.book(class, amount, may_wait: true)
      == Booking { number: 2 + at, answer: :waiting }
  }

  reload_if(is_saved, edit planner)
  expect planner.waiting_list() == [5, 3, 4, 2]
  expect planner.cancel(1) == [5, 3, 2]
  reload_if(is_saved, edit planner)
  expect planner.waiting_list() == [4] and planner.status(4) == :waiting
  report = planner.close_period()
  expect report.accepted_at_close.is_empty() and report.lapsed == [4]
  expect report.earned == 560 and report.lost == :exactly(0)
  reload_if(is_saved, edit planner)
  expect planner.waiting_list().is_empty() and planner.book(0, 1).number == 6
}

test "held room goes to the list only at the close" {
  var planner = holding_four()
  expect planner.request(1, 6) == :accepted and planner.request(0, 4) == :accepted
  for amount in [3, 2, 1] {
    expect planner.book(1, amount, may_wait: true).answer == :waiting
  }

  expect planner.cancel(2).is_empty()
  expect planner.room_for(0) == 4 and planner.room_for(1) == 0
  expect planner.close_period() == Report {
    reserves: [4],
    earned: 200,
    lost: :exactly(0),
    accepted_at_close: [3, 5],
    lapsed: [4],
  }
}

test "a request takes no room while it waits, and one that could never fit doesn't wait" {
  var planner = holding_four()
  expect planner.book(1, 5, may_wait: true).answer == :accepted
  expect planner.book(1, 5, may_wait: true).answer == :waiting
  expect planner.book(1, 1, may_wait: true).answer == :accepted
  expect planner.book(0, 11, may_wait: true).answer == :declined(:full)
  expect planner.status(4) == :declined
  expect planner.close_period()
    == Report { reserves: [4], earned: 120, lost: :exactly(80), lapsed: [2] }
}

fn with_a_latecomer_waiting() -> Planner {
  var planner = Planner(10, [90, 20])
  expect planner.request(1, 5) == :accepted and planner.request(1, 4) == :accepted
  expect planner.book(0, 4, may_wait: true) == Booking { number: 3, answer: :waiting }
  planner
}

test "a request that lapses counts as demand" {
  var planner = with_a_latecomer_waiting()
  expect planner.close_period()
    == Report { reserves: [4], earned: 180, lost: :exactly(280), lapsed: [3] }
}

test "a waiting request that's cancelled counts nowhere" {
  var planner = with_a_latecomer_waiting()
  expect planner.cancel(3).is_empty()
  expect planner.close_period() == Report { reserves: [0], earned: 180, lost: :exactly(0) }
}

test "nothing is learned from being crowded out by a request that's then cancelled" {
  var planner = with_a_latecomer_waiting()
  expect planner.cancel(2) == [3]
  expect planner.close_period() == Report { reserves: [0], earned: 460, lost: :exactly(0) }
}
