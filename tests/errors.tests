// Which error a call fails with when several things are wrong, and the text that it's shown as.
import latecomers { Options, Planner }

test "a change fails for its number first, and then for a request that isn't accepted" {
  var planner = Planner(10, [90, 20])
  _ = planner.request(1, 1)
  _ = planner.close_period()
  _ = planner.request(1, 8)
  _ = planner.book(1, 5, may_wait: true)
  expect planner.change_amount(1, -1) fails :period_closed
  expect planner.change_amount(3, each(-1, 11)) fails :not_accepted
  expect planner.change_amount(4, -1) fails :never_given
}

test "a request fails for its class before its amount" {
  var planner = Planner(10, [90, 20])
  expect planner.request(7, -1) fails :unknown_class
}

test "a setup fails for its capacity first, and for a value below 1 before the values' order" {
  expect Planner(-1, []) fails :negative_capacity
  expect Planner(10, [0, 3]) fails :value_not_positive
}

test "each kind of error is shown in words" {
  var planner = Planner(10, [90, 20], Options { starting_reserves: [4] }), shown = List<Text>()
  _ = planner.request(1, 5)
  for amount in [7, 11] {
    _ = planner.change_amount(1, amount) catch e { shown.push("{e}") }
  }

  _ = planner.cancel(1)
  _ = planner.cancel(1) catch e { shown.push("{e}") }
  _ = planner.request(7, 1) catch e { shown.push("{e}") }
  _ = Planner(10, [20, 90]) catch e { shown.push("{e}") }
  expect shown == [
    "the larger amount needs room that's held for more valuable classes",
    "there's no room for the larger amount",
    "that request is already cancelled",
    "there's no such class",
    "the classes have to be listed from most to least valuable",
  ]
}
