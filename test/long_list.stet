// Times cancellations while a long list waits, and checks every answer.
import json
import latecomers { Planner }
import ./checks { check }

// Requests for 1 fill the capacity, and half as many then wait. A tenth of the first are cancelled.
// The first `too_large` that wait never fit, so each cancellation has to get past them.
fn cancel_a_tenth(capacity: Int, too_large: Int, is_reloaded: Bool) -> Duration {
  start = Clock.monotonic()
  var planner = Planner(capacity, [90, 20])
  for _ in 0..capacity { _ = planner.request(1, 1) }
  for at in 0..capacity / 2 {
    _ = planner.book(1, if at < too_large { 3 } else { 2 }, may_wait: true)
  }

  for number in 1..=capacity / 10 {
    expected: List<Int> = if number % 2 == 1 { [] } else { [capacity + too_large + number / 2] }
    check(planner.cancel(number) == expected, "who was accepted")
  }

  if is_reloaded { planner = json.decode<Planner>(json.encode(planner)) }
  report = planner.close_period()
  check(report.accepted_at_close.is_empty(), "who was accepted at the close")
  check(report.lapsed.size == capacity / 2 - capacity / 20, "how many lapsed")
  check(report.earned == 20 * capacity and report.lost == :exactly(0), "the totals")
  took = Clock.monotonic() - start
  Console.print("{took}")
  took
}

fn main() {
  check(cancel_a_tenth(100_000, 0, is_reloaded: false) <= 2s, "the time")
  check(cancel_a_tenth(100_000, 40_000, is_reloaded: true) <= 2s, "the time, past large requests")
}
