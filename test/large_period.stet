// Runs the period of a million requests that README.md mentions, and checks each of its totals.
import latecomers { Options, Planner }
import ./checks { check }

fn main() {
  var planner = Planner(1_000_000, [9, 5, 2], Options { starting_reserves: [100_000, 400_000] })
  var sold = List.filled(3, 0)
  for (class, count, amount) in [(2, 700_000, 1), (1, 200_000, 2), (0, 100_000, 3)] {
    for _ in 0..count {
      if planner.request(class, amount) is :accepted { sold[class] += amount }
    }
  }

  check(sold == [99_999, 300_000, 600_000], "the amounts sold")
  report = planner.close_period()
  check(report.earned == 9 * 99_999 + 5 * 300_000 + 2 * 600_000, "the value earned")
  best = 9 * 300_000 + 5 * 400_000 + 2 * 300_000
  check(report.lost == :exactly(best - report.earned), "the value lost")

  // One period isn't enough to overturn starting reserves.
  check(report.reserves == [100_000, 400_000], "the reserves")
}
