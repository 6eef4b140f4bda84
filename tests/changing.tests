// Worked cases of changing an accepted request's amount.
import json
import latecomers { Booking, Options, Planner, Report, Request }
import ./helpers { holding_four, reload_if }

test "a lowered request keeps its number and frees room, and the change uses no number" {
  var planner = Planner(10, [90, 20])
  expect planner.book(1, 6).number == 1
  expect planner.change_amount(1, 4).is_empty()
  expect planner.status(1) == :accepted and planner.room_for(1) == 6
  expect planner.requests == [Request { class: 1, amount: 4, is_accepted: true }]
  expect planner.book(1, 6) == Booking { number: 2, answer: :accepted }
  expect planner.close_period() == Report { reserves: [0], earned: 200, lost: :exactly(0) }
}

test "a raised request takes more room" {
  var planner = holding_four()
  expect planner.request(1, 3) == :accepted and planner.request(0, 2) == :accepted
  expect planner.change_amount(1, 5).is_empty() and planner.change_amount(2, 4).is_empty()
  expect planner.room_for(0) == 1 and planner.room_for(1) == 1
  expect planner.close_period() == Report { reserves: [4], earned: 460, lost: :exactly(0) }
}

test "nothing is learned from being crowded out by a request that's then lowered" {
  var planner = Planner(10, [90, 20])
  expect planner.request(1, 5) == :accepted and planner.request(1, 4) == :accepted
  expect planner.book(0, 4) == Booking { number: 3, answer: :declined(:full) }
  expect planner.change_amount(2, 1).is_empty()
  expect planner.room_for(0) == 4 and planner.status(3) == :declined
  expect planner.close_period() == Report { reserves: [0], earned: 120, lost: :exactly(360) }
}

test "being crowded out by a raised request is learned from" {
  var planner = Planner(10, [90, 20])
  for amount in [2, 4] { _ = planner.request(1, amount) }
  expect planner.change_amount(1, 5).is_empty()
  expect planner.request(0, 4) == :declined(:full)
  expect planner.close_period() == Report { reserves: [4], earned: 180, lost: :exactly(280) }
}

test "a request can be changed many times, even to 0 or the same, and then cancelled" {
  var planner = Planner(10, [90, 20])
  _ = planner.request(1, 6)
  for (amount, room) in [(6, 4), (0, 10), (7, 3)] {
    expect planner.change_amount(1, amount).is_empty()
    expect planner.status(1) == :accepted and planner.room_for(1) == room
  }

  expect planner.cancel(1).is_empty() and planner.room_for(1) == 10
  expect planner.change_amount(1, 2) fails :not_accepted
  expect planner.close_period() == Report { reserves: [0], earned: 0, lost: :exactly(0) }
}

test "a change that can't be made says why, and leaves the planner as it was" {
  var planner = Planner(10, [90, 20])
  expect planner.book(1, 8).answer == :accepted
  expect planner.book(1, 5, may_wait: true).answer == :waiting
  expect planner.book(1, 3).answer == :declined(:full)
  saved = json.encode(planner)
  for number in [2, 3] { expect planner.change_amount(number, 1) fails :not_accepted }
  for number in [0, 4, Int.min_value(), Int.max_value()] {
    expect planner.change_amount(number, 1) fails :never_given
  }

  for amount in [-1, Int.min_value()] {
    expect planner.change_amount(1, amount) fails :negative_amount
  }

  expect json.encode(planner) == saved
  expect planner.cancel(1) == [2] and planner.change_amount(2, 7).is_empty()
  report = planner.close_period()
  expect report.earned == 140 and report.lost == :exactly(60)
  expect planner.change_amount(2, 1) fails :period_closed
}

test "a raise can't oversell, or take room that's held for a better class" {
  var planner = holding_four()
  expect planner.request(1, 5) == :accepted and planner.request(0, 2) == :accepted
  saved = json.encode(planner)
  for amount in [7, 8] {
    expect planner.change_amount(1, amount) fails :no_room(:reserved)
  }

  for amount in [9, 11, Int.max_value()] {
    expect planner.change_amount(1, amount) fails :no_room(:full)
  }

  expect planner.change_amount(2, 6) fails :no_room(:full)
  expect json.encode(planner) == saved
  expect planner.change_amount(1, 6).is_empty() and planner.change_amount(2, 4).is_empty()
  expect planner.room_for(0) == 0
}

test "room that a change frees goes to the list, under the same reserves" {
  var planner = holding_four()
  expect planner.request(1, 6) == :accepted
  for amount in [5, 3, 1, 1] {
    expect planner.book(1, amount, may_wait: true).answer == :waiting
  }

  expect planner.change_amount(1, 2) == [3, 4]
  expect planner.waiting_list() == [2, 5]
  expect planner.change_amount(1, 6) fails :no_room(:reserved)
}

test "a change to or from the largest capacity doesn't overflow" {
  var planner = Planner(Int.max_value(), [1, 1])
  _ = planner.request(1, 0)
  for amount in [Int.max_value(), 0, Int.max_value()] {
    expect planner.change_amount(1, amount).is_empty()
    expect planner.room_for(0) == Int.max_value() - amount
  }

  expect planner.close_period().earned == Int.max_value()
}

test "a request that was declined before a change stays so, even if the planner is saved" {
  is_saved = each(false, true)
  var planner = Planner(10, [90, 20])
  expect planner.book(1, 8) == Booking { number: 1, answer: :accepted }
  reload_if(is_saved, edit planner)
  expect planner.book(1, 3) == Booking { number: 2, answer: :declined(:full) }
  reload_if(is_saved, edit planner)
  expect planner.change_amount(1, 5).is_empty()
  reload_if(is_saved, edit planner)
  expect planner.book(1, 3) == Booking { number: 3, answer: :accepted }
  reload_if(is_saved, edit planner)
  expect planner.room_for(1) == 2 and planner.status(2) == :declined
  expect planner.close_period() == Report { reserves: [0], earned: 160, lost: :exactly(0) }
  reload_if(is_saved, edit planner)
  expect planner.reserves == [0] and planner.room_for(1) == 10
}
