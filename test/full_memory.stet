// Times a period of a million small requests in three classes, once the planner's memory is full of
// periods that are as long as a record gets.
import latecomers { Planner }
import random

data TooSlow { took: Duration }

fn run_drawn_period(edit planner: Planner, edit rng: random.Rng, requests: Int) {
  // The mix changes from one period to the next, so that there's always a long way to search.
  percent = rng.between(2, 30)
  for _ in 0..requests {
    _ = planner.request(min(rng.below(100) / percent, 2), rng.between(1, 9))
  }

  _ = planner.close_period()
}

fn main() {
  var rng = random.new(1), planner = Planner(100_000, [9, 5, 2])
  for _ in 0..100 { run_drawn_period(edit planner, edit rng, 100_000) }

  start = Clock.monotonic()
  run_drawn_period(edit planner, edit rng, 1_000_000)
  took = Clock.monotonic() - start
  Console.print("{took}")
  if took > 2s { fail TooSlow { took } }
}
