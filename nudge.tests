const tenths = Pace { capacity: 100, divisor: 10 }
const at_20 = Level { reserve: 20, carry: 0 }

fn demand_at(unit_value: Int, amount: Int) -> Demand {
  Demand { amount, value: amount * unit_value }
}

test "a reserve that was reached rises by the gain, and one that wasn't falls by the cost" {
  expect toward(at_20, demand_at(10, 50), 10, 3, tenths) == Level { reserve: 27, carry: 0 }
  expect toward(at_20, demand_at(10, 0), 10, 3, tenths) == Level { reserve: 17, carry: 0 }
}

test "it rises further if the demand came from a class that's better still" {
  expect toward(at_20, demand_at(20, 50), 10, 3, tenths).reserve == 37
}

test "it stops at the demand" {
  amount = each(18..=26)
  expect toward(at_20, demand_at(10, amount), 10, 3, tenths) == Level { reserve: amount, carry: 0 }
}

test "nudges of less than a unit add up" {
  var level = at_20, reserves = List<Int>()
  for _ in 0..8 {
    level = toward(level, demand_at(50, 0), 50, 1, tenths)
    reserves.push(level.reserve)
  }

  expect reserves == [20, 20, 19, 19, 19, 19, 19, 18]
}

test "the smallest cost still moves it" {
  expect toward(at_20, demand_at(1, 0), 1 << 50, 1, tenths).carry == -1
}
