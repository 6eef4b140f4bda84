// The errors of a bad setup or request, which error comes first, and how each is shown.
import latecomers { Options, Planner }
import ./helpers { three_classes }

test "a bad setup is refused" {
  expect Planner(-1, [1]) fails :negative_capacity
  expect Planner(10, []) fails :no_classes
  expect Planner(10, [3, 0]) fails :value_not_positive
  expect Planner(10, [3, 1, 2]) fails :values_not_ranked
  expect Planner(1 << 62, [2, 1]) fails :total_value_too_large
  expect Planner(10, [3, 2, 1], Options { starting_reserves: [1] }) fails :wrong_reserve_count
  expect Planner(10, [2, 1], Options { steadiness: 0 }) fails :steadiness_not_positive
  expect Planner(10, [2, 1], Options { hindsight_steps: -1 }) fails :negative_hindsight_steps
}

test "starting reserves have to be nested" {
  starting_reserves: List<Int> = each([5, 4], [-1, 4], [4, 11])
  expect Planner(10, [3, 2, 1], Options { starting_reserves }) fails :reserves_not_nested
}

test "a setup fails for its capacity first, and for a value below 1 before the values' order" {
  expect Planner(-1, []) fails :negative_capacity
  expect Planner(10, [0, 3]) fails :value_not_positive
}

test "a malformed request isn't recorded" {
  var planner = three_classes()
  expect planner.request(each(-1, 3), 1) fails :unknown_class
  expect planner.request(0, -1) fails :negative_amount
  expect planner.requests.is_empty()
}

test "a request fails for its class before its amount" {
  var planner = Planner(10, [90, 20])
  expect planner.request(7, -1) fails :unknown_class
}

test "a change fails for its number first, and then for a request that isn't accepted" {
  var planner = Planner(10, [90, 20])
  _ = planner.request(1, 1)
  _ = planner.close_period()
  _ = planner.request(1, 8)
  _ = planner.book(1, 5, may_wait: true)
  expect planner.change_amount(1, -1) fails :period_closed
  expect planner.change_amount(3, each(-1, 11)) fails :not_accepted
  expect planner.change_amount(4, -1) fails :never_given
}

test "each kind of error is shown in words" {
  var planner = Planner(10, [90, 20], Options { starting_reserves: [4] }), shown = List<Text>()
  _ = planner.request(1, 5)
  for amount in [7, 11] {
    _ = planner.change_amount(1, amount) catch e { shown.push("{e}") }
  }

  _ = planner.cancel(1)
  _ = planner.cancel(1) catch e { shown.push("{e}") }
  _ = planner.request(7, 1) catch e { shown.push("{e}") }
  _ = Planner(10, [20, 90]) catch e { shown.push("{e}") }
  expect shown == [
    "the larger amount needs room that's held for more valuable classes",
    "there's no room for the larger amount",
    "that request is already cancelled",
    "there's no such class",
    "the classes have to be listed from most to least valuable",
  ]
}
