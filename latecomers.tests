// Ten units, of which 2 are held for class 0, and 5 for classes 0 and 1 together.
fn three_classes() -> Planner {
  Planner(10, [9, 5, 2], Options { starting_reserves: [2, 5] })
}

test "cheap requests leave room for latecomers" {
  var planner = three_classes()
  expect planner.request(2, 6) == :declined(:reserved)
  expect planner.request(2, 5) == :accepted
  expect planner.request(1, 4) == :declined(:reserved)
  expect planner.request(1, 3) == :accepted
  expect planner.request(0, 3) == :declined(:full)
  expect planner.request(0, 2) == :accepted
  expect planner.room_for(each(0..3)) == 0
}

test "the best class may take everything" {
  var planner = three_classes()
  expect planner.request(0, 10) == :accepted
  expect planner.request(2, 1) == :declined(:full)
}

test "room isn't held again for a latecomer who came early" {
  var planner = three_classes()
  expect planner.request(0, 5) == :accepted
  expect planner.request(2, 5) == :accepted
}

test "without starting reserves, it's first come, first served" {
  expect Planner(10, [9, 5, 2]).room_for(2) == 10
}

test "an amount of 0 always fits, and the largest amount doesn't overflow" {
  var planner = Planner(each(0, 10), [1])
  expect planner.request(0, 0) == :accepted
  expect planner.request(0, Int.max_value()) == :declined(:full)
}

test "a malformed request isn't recorded" {
  var planner = three_classes()
  expect planner.request(each(-1, 3), 1) fails :unknown_class
  expect planner.request(0, -1) fails :negative_amount
  expect planner.requests.is_empty()
}

test "a bad setup is refused" {
  expect Planner(-1, [1]) fails :negative_capacity
  expect Planner(10, []) fails :no_classes
  expect Planner(10, [3, 0]) fails :value_not_positive
  expect Planner(10, [3, 1, 2]) fails :values_not_ranked
  expect Planner(1 << 62, [2, 1]) fails :total_value_too_large
  expect Planner(10, [3, 2, 1], Options { starting_reserves: [1] }) fails :wrong_reserve_count
}

test "starting reserves have to be nested" {
  starting_reserves: List<Int> = each([5, 4], [-1, 4], [4, 11])
  expect Planner(10, [3, 2, 1], Options { starting_reserves }) fails :reserves_not_nested
}
