import random

const plenty = 1_000_000

fn item(amount: Int, unit_value: Int) -> Item { Item { amount, unit_value } }

fn exactly(value: Int) -> Bounds { Bounds { low: value, high: value } }

// The textbook knapsack table, with an entry for each amount of room.
fn plain_best(items: [Item], capacity: Int) -> Int {
  var best = List.filled(capacity + 1, 0)
  for item in items {
    for room in reverse item.amount..capacity + 1 {
      best[room] = max(best[room], best[room - item.amount] + item.amount * item.unit_value)
    }
  }

  best[capacity]
}

expect best_value([], 10, 0, plenty) == exactly(0)

test "an item isn't split" {
  expect best_value([item(6, 3), item(6, 3)], 10, 0, plenty) == exactly(18)
}

test "cheaper items that fill the room can beat a better one that doesn't" {
  expect best_value([item(6, 3), item(5, 2), item(5, 2)], 10, 0, plenty) == exactly(20)
}

test "a search that runs out of steps gives a range" {
  expect best_value([item(6, 3), item(5, 2), item(5, 2)], 10, 0, 0) == Bounds { low: 18, high: 26 }
}

test "each packing that's looked at costs a step" {
  // No three of these fit. The search looks at 25 packings before it's sure of the two largest.
  items = [item(34, 1), item(35, 1), item(37, 1), item(41, 1), item(49, 1)]
  expect best_value(items, 100, 0, 24) == Bounds { low: 90, high: 100 }
  expect best_value(items, 100, 0, 25) == exactly(90)
}

test "even amounts in an odd capacity need no search" {
  expect best_value(List.filled(100, item(2, 1)), 101, 0, 0) == exactly(100)
}

test "even amounts that all differ, in an odd capacity, need no search" {
  expect best_value(List.filled_by(100, i => item(2 + 2 * i, 1)), 1001, 0, 0) == exactly(1000)
}

test "the items at the margin are decided first, so the others cost no steps" {
  better = List.filled_by(1000, i => item(1 + i, 900))
  marginal = [item(600, 5), item(500, 5), item(450, 5)]
  capacity = 500_500 + 1000
  expect best_value(better + marginal, capacity, 0, 20) == exactly(900 * 500_500 + 5 * 950)
}

test "many slots of a few sizes need few steps, even if they can't fill the capacity" {
  var items = List.filled_by(20_000, i => item(60 * (1 + i % 4), 5))
  items.push(item(7, 9))
  expect best_value(items, 1_000_000, 0, plenty) == exactly(7 * 9 + 999_960 * 5)
}

test "bundles can make up any number of identical items" {
  count = each(1..=20)
  bundles = bundled(List.filled(count, item(3, 1)), 50)
  for wanted in 0..=16 {
    expect plain_best(bundles, 3 * wanted) == 3 * min(wanted, count)
  }
}

test "an overfull packing may be worth more than an Int holds" {
  capacity = Int.max_value()
  items = [item(capacity - 1, 1), item(capacity - 2, 1), item(capacity - 3, 1), item(3, 1)]
  expect best_value(items, capacity, 0, plenty) == exactly(capacity)
}

test "the search agrees with the textbook table, and a range holds the true answer" (seed: u32) {
  var rng = random.new(seed)
  capacity = rng.between(1, 200)
  largest = rng.between(1, capacity)
  smallest = rng.between(1, largest)
  top_value = rng.between(1, 12)
  var items = List<Item>()
  for _ in 0..rng.below(30) {
    items.push(item(rng.between(smallest, largest), rng.between(1, top_value)))
  }

  best = plain_best(items, capacity)
  known = plain_best(items.first_items(rng.below(30)), capacity)
  expect best_value(items, capacity, known, plenty) == exactly(best)

  bounds = best_value(items, capacity, known, rng.below(20))
  expect bounds.low <= best <= bounds.high <= capacity * top_value
}

test "more steps never widen a range" (seed: u32) {
  var rng = random.new(seed), items = List<Item>()
  for _ in 0..40 {
    items.push(item(rng.between(100_000, 200_000), rng.between(1, 3)))
  }

  var before = best_value(items, 1_000_000, 0, 0)
  for max_steps in [1, 10, 100, 1000, 10_000] {
    bounds = best_value(items, 1_000_000, 0, max_steps)
    expect before.low <= bounds.low and bounds.high <= before.high
    before = bounds
  }
}
