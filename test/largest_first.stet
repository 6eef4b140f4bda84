// Runs periods of 951 cheap requests, all different and largest first, and then a valuable one. It
// checks what's learned, and times each close.
import latecomers { Planner, Report }

data WrongReport { period: Int, report: Report }
data TooSlow { period: Int, took: Duration }

fn main() {
  var planner = Planner(24_000, [90, 20])
  for period in 1..=120 {
    for at in 0..951 { _ = planner.request(1, 10_000 - 10 * at) }
    _ = planner.request(0, 3000)

    start = Clock.monotonic()
    report = planner.close_period()
    took = Clock.monotonic() - start
    if took > 1s { fail TooSlow { period, took } }
    if report.reserves != [3000] or (period >= 2 and report.earned != 690_000) {
      fail WrongReport { period, report }
    }
  }
}
