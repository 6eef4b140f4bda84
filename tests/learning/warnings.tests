// README.md's examples of losing money to raises and late cancellations.
import latecomers { Options, Planner, Report }
import ../helpers { asks }

// Class 0 books 1, cheap requests take what they may, and on two days in three it's raised to 4.
fn day_with_raise(edit planner: Planner, day: Int, passes_extra_in: Bool) -> Report {
  number = planner.book(0, 1).number
  for (class, amount) in asks(1, 10, 1) { _ = planner.request(class, amount) }
  if day % 3 != 0 {
    _ = planner.change_amount(number, 4) catch :no_room(_) {
      if passes_extra_in { _ = planner.request(0, 3) }
    }
  }

  planner.close_period()
}

test "room that raises rely on is given up, and the loss then shows as 0" {
  var planner = Planner(10, [90, 20], Options { starting_reserves: [4] }), earned = 0
  for day in 1..=200 {
    report = day_with_raise(edit planner, day, passes_extra_in: false)
    if day <= 3 { earned += report.earned }
    if day > 100 {
      expect report == Report { reserves: [1], earned: 270, lost: :exactly(0) }
    }
  }

  expect earned == 3 * 390
}

// It's short of 390 because the room is given up again whenever the raises have been granted a
// while.
test "a refused extra that's passed in as a new request counts as demand, and wins the room back" {
  var planner = Planner(10, [90, 20], Options { starting_reserves: [4] }), earned = 0
  for day in 1..=600 {
    earned += day_with_raise(edit planner, day, passes_extra_in: true).earned
  }

  expect earned / 600 == 372
}

test "no room is held against cheap bookings that are given up after crowding a request out" {
  is_cancelled = each(true, false)
  var planner = Planner(10, [90, 20])
  for _ in 0..200 {
    _ = planner.request(1, 6)
    number = planner.book(1, 4).number
    expect planner.request(0, 4) == :declined(:full)
    _ = if is_cancelled { planner.cancel(number) } else { planner.change_amount(number, 0) }
    expect planner.close_period() == Report { reserves: [0], earned: 120, lost: :exactly(360) }
  }
}
