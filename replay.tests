import random
import ./tests/helpers { earned_with }

const values: List<Int> = [9, 5, 2]

fn recorded(requests: [(Int, Int)], capacity: Int) -> Period {
  record(requests.map(((class, amount)) => Ask { class, amount }), capacity, values.size)
}

fn summarized(requests: [(Int, Int)], capacity: Int) -> Period {
  summary(requests.map(((class, amount)) => Ask { class, amount }), capacity, values.size)
}

fn runs(requests: [(Int, Int)], capacity: Int) -> List<(Int, Int, Int)> {
  summarized(requests, capacity).map(run => (Int(run.class), run.amount, run.count))
}

test "1,000 runs are kept as they came, however long each is, and one more makes it a summary" {
  kept = List.filled_by(1000, at => Run { class: at % 3, amount: 1 + at % 7, count: 1 + at % 5 })
  period = kept.flat_map(run => List.filled(run.count, (Int(run.class), run.amount)))
  expect recorded(period, 1000) == kept

  longer = period + [(2, 9)]
  expect recorded(longer, 1000) == summarized(longer, 1000)
}

test "in a summary, large requests keep their sizes and their order, and repeats are counted" {
  expect runs([(0, 21), (1, 3), (0, 800), (0, 800), (1, 22)], 1000)
    == [(0, 21, 1), (1, 3, 1), (0, 800, 2), (1, 22, 1)]
}

test "a summary evens out small requests within a grain, and keeps their number and their total" {
  expect runs([(0, 2), (1, 1), (0, 4), (1, 8), (1, 5), (1, 1)], 1000)
    == [(1, 5, 2), (1, 4, 1), (0, 3, 2), (1, 1, 1)]
}

test "in a summary, a flood of requests doesn't hide those of another class or size" {
  flood = List.filled(5000, (1, 900)) + List.filled(5000, (1, 1)) + List.filled(5000, (0, 2))
  expect runs(flood + [(0, 800)], 1000) == [(1, 900, 50), (1, 1, 1000), (0, 2, 500), (0, 800, 1)]
}

test "a record is short, however many requests there were" {
  var rng = random.new(1), requests = List<(Int, Int)>()
  for _ in 0..30_000 {
    requests.push((rng.below(3), rng.between(1, 1 << rng.below(10))))
  }

  expect recorded(requests, each(512, 5000, 500_000, 1 << 40)).size <= 1500
}

type Class = Int where 0 <= it <= 2
type Amount = Int where 1 <= it <= 30
type Level = Int where 0 <= it <= 50

test "with a capacity of up to 50, a summary's replay earns just what a planner does" (
  levels: [Level; 3],
  requests: List<(Class, Amount)>,
) {
  [inner, outer, capacity] = levels.sorted() else panic("there are three")
  period = requests.first_items(capacity).map(((class, amount)) => (Int(class), Int(amount)))
  expect earned(summarized(period, capacity), capacity, [inner, outer], values)
    == earned_with([inner, outer], capacity, values, period)
}

test "in up to 1,000 runs of any amounts, a replay earns just what a planner does" {
  var rng = random.new(each(0..60)), period = List<(Int, Int)>()
  capacity = rng.between(1, 4 << rng.below(24))
  for _ in 0..each(4, 40, 1000) {
    request = (rng.below(3), rng.between(1, max(capacity >> rng.below(12), 1)))
    period += List.filled(if rng.below(10) == 0 { rng.between(2, 60) } else { 1 }, request)
  }

  reserves = [rng.between(0, capacity), rng.between(0, capacity)].sorted()
  expect earned(recorded(period, capacity), capacity, reserves, values)
    == earned_with(reserves, capacity, values, period)
}

test "with many small requests, a summary's replay is within a grain's worth of a planner" {
  var rng = random.new(each(0..40)), period = List<(Int, Int)>()
  for _ in 0..rng.below(1000) { period.push((rng.below(3), rng.between(1, 40))) }
  reserves = [rng.below(5001), rng.below(5001)].sorted()
  replayed = earned(summarized(period, 5000), 5000, reserves, values)
  expect (replayed - earned_with(reserves, 5000, values, period)).abs() <= 100 * values[0]
}

test "room is spare if no whole request could use it, and no better class has it held" {
  period = recorded([(2, 1), (1, 6), (1, 6), (0, 1)], 20)
  expect spare(period, 10, []) == 9
  expect spare(period, 10, [0]) == 3
  expect spare(period, 10, [3]) == 1
  expect spare(period, 10, [5]) == 5
}
