// Changes amounts in a period of a million requests while a long list waits, and checks every
// answer.
import json
import latecomers { Planner }
import ./checks { check }

// Requests for 4 fill the capacity, and half as many then wait for 2. Each of the first `changed`
// is lowered to 1, which lets one in from the list, and then raised into the unit that's left.
fn change_many(count: Int, changed: Int) {
  var planner = Planner(4 * count, [90, 20])
  for _ in 0..count { _ = planner.request(1, 4) }
  for _ in 0..count / 2 { _ = planner.book(1, 2, may_wait: true) }
  for number in 1..=changed {
    check(planner.change_amount(number, 1) == [count + number], "who was accepted")
    check(planner.change_amount(number, 2).is_empty(), "who was accepted after a raise")
  }

  planner = json.decode<Planner>(json.encode(planner))
  check(planner.room_for(0) == 0, "the room")
  report = planner.close_period()
  check(report.lapsed.size == count / 2 - changed, "how many lapsed")
  check(report.earned == 20 * 4 * count and report.lost == :exactly(0), "the totals")
}

fn main() { change_many(700_000, 50_000) }
