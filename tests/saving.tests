// Saving and loading. The four saved forms are listed above `Saved`, in planner/saving.stet. Users
// have files in each, so later versions have to go on reading the samples here.
import json
import latecomers { Booking, Options, Planner, Report }
import random
import ./helpers { asks, drawn_asks, run_period }

type Class = Int where 0 <= it <= 2
type Amount = Int where 0 <= it <= 12
type Step = request(Class, Amount) | close

test "a planner that's saved and loaded at every step acts as one that never was" (
  steps: List<Step>,
) {
  var kept = Planner(10, [9, 5, 2], Options { steadiness: 7, hindsight_steps: 2 })
  var saved = json.encode(kept)
  for step in steps.first_items(60) {
    var loaded = json.decode<Planner>(saved)
    match step {
      :request(class, amount) => expect loaded.request(class, amount) == kept.request(class, amount)
      :close => expect loaded.close_period() == kept.close_period()
    }

    saved = json.encode(loaded)
    expect saved == json.encode(kept)
  }
}

// Form 1 has `carries` and `divisor`, and no past periods.
const form_1 = `{"capacity":10,"values":[9,2],"steadiness":50,"hindsight_steps":1000,`
  + `"reserves":[4],"carries":[-250000],"divisor":3,`
  + `"requests":[{"class":1,"amount":5,"is_accepted":true}]}`

test "a period in form 1 carries on from where it was saved" {
  planner = json.decode<Planner>(form_1)
  expect planner.room_for(0) == 5 and planner.room_for(1) == 1
  expect json.encode(planner)
    == form_1.replace(`"carries":[-250000],"divisor":3`, `"is_trusted":true,"recent":[]`)
}

test "a planner in form 1 finishes its period" {
  text = `{"capacity":10,"values":[90,20],"steadiness":50,"hindsight_steps":5000000,`
    + `"reserves":[4],"carries":[0],"divisor":2,"requests":[`
    + `{"class":1,"amount":5,"is_accepted":true},{"class":1,"amount":4,"is_accepted":false}]}`
  var planner = json.decode<Planner>(text)
  expect planner.room_for(1) == 1 and planner.room_for(0) == 5
  expect planner.request(0, 4) == :accepted
  expect planner.close_period() == Report { reserves: [4], earned: 460, lost: :exactly(0) }
}

test "a damaged file in form 1 is refused" {
  (good, bad) = each(
    (`"amount":5`, `"amount":7`),
    (`"amount":5`, `"amount":-5`),
    (`"class":1`, `"class":2`),
    (`true`, `false`),
    (`[4]`, `[11]`),
    (`[9,2]`, `[2,9]`),
    (`[-250000]`, `[]`),
    (`[-250000]`, `[500000]`),
    (`"divisor":3`, `"divisor":0`),
  )

  expect json.decode<Planner>(form_1.replace(good, bad)) fails json.Error { .. }
}

test "reserves in form 1 are trusted, unless that planner was new" {
  divisor = each(1, 2, 50)
  var planner = json.decode<Planner>(form_1.replace(`"divisor":3`, `"divisor":` + "{divisor}"))
  _ = run_period(edit planner, asks(1, 5, 1))
  expect planner.reserves == [if divisor == 1 { 0 } else { 4 }]
}

// Form 2 has `is_trusted` and `recent` in place of `carries` and `divisor`.
const form_2 = `{"capacity":10,"values":[9,2],"steadiness":1,"hindsight_steps":1000,`
  + `"reserves":[4],"is_trusted":false,"recent":[[],`
  + `[{"class":1,"amount":5,"count":2},{"class":0,"amount":4,"count":1}]],"requests":[]}`

test "a planner is saved with the periods that it remembers" {
  var planner = Planner(10, [9, 2], Options { steadiness: 1, hindsight_steps: 1000 })
  _ = planner.close_period()
  _ = run_period(edit planner, asks(1, 2, 5) + asks(0, 1, 4))
  expect json.encode(planner) == form_2.replace(`"requests":[]`, `"requests":[],"first_number":4`)
  expect json.encode(json.decode<Planner>(form_2)) == form_2
}

test "a file in form 2 with a damaged memory is refused" {
  (good, bad) = each(
    (`"class":1`, `"class":2`),
    (`"amount":5`, `"amount":0`),
    (`"count":2`, `"count":0`),
    (`[[],`, `[[],[],`),
    (`"recent"`, `"other"`),
    (`"is_trusted"`, `"other"`),
  )

  expect json.decode<Planner>(form_2.replace(good, bad)) fails json.Error { .. }
}

test "a planner that's saved every period learns the same, long after its memory is full" {
  starting_reserves: List<Int>? = each(none, [100, 500])
  var kept = Planner(1000, [9, 5, 2], Options { steadiness: 5, starting_reserves })
  var rng = random.new(5), loaded = copy kept
  for _ in 0..60 {
    period = drawn_asks(edit rng, 2, 60, 1, 30)
      + drawn_asks(edit rng, 1, 3, 1, 300)
      + drawn_asks(edit rng, 0, 1, 0, 600)
    loaded = json.decode<Planner>(json.encode(loaded))
    expect run_period(edit loaded, period).earned == run_period(edit kept, period).earned
    expect loaded.reserves == kept.reserves
  }
}

test "a saved planner stops growing, but for the count's digits, whatever its steadiness" {
  (steadiness, periods) = each((1, 2), (50, 100), (Int.max_value(), 500))
  var planner = Planner(10, [9, 2], Options { steadiness }), sizes = List<Int>()
  for _ in 0..3 {
    for _ in 0..periods { _ = run_period(edit planner, asks(1, 10, 1) + asks(0, 1, 4)) }
    sizes.push(json.encode(planner).size - "{planner.first_number}".size)
  }

  expect sizes.min() == sizes.max()
}

fn starting_at(first_number: Int) -> Text {
  form_2.replace(`"requests":[]`, `"requests":[],"first_number":` + "{first_number}")
}

test "in forms 1 and 2, the open period's requests are numbered from 1" {
  var planner = json.decode<Planner>(form_1)
  expect planner.status(1) == :accepted
  expect planner.book(0, 1).number == 2
  planner = json.decode<Planner>(form_2)
  expect planner.book(0, 1).number == 1
}

test "a first number that no planner could have is refused" {
  expect json.decode<Planner>(starting_at(each(-1, 0, Int.max_value()))) fails json.Error { .. }
}

test "when the numbers run out, a close starts them again" {
  last_start = Int.max_value() - (1 << 56)
  var planner = json.decode<Planner>(starting_at(last_start - 1))
  for number in [last_start - 1, last_start, 1] {
    expect planner.book(0, 1).number == number
    _ = planner.close_period()
  }
}

test "a period in form 2 can have its requests cancelled" {
  text = `{"capacity":10,"values":[90,20],"steadiness":50,"hindsight_steps":5000000,`
    + `"reserves":[4],"is_trusted":false,"recent":[[{"class":1,"amount":5,"count":1},`
    + `{"class":1,"amount":4,"count":1},{"class":0,"amount":4,"count":1}]],"requests":[`
    + `{"class":1,"amount":5,"is_accepted":true},{"class":1,"amount":4,"is_accepted":false}]}`
  var planner = json.decode<Planner>(text)
  expect planner.status(1) == :accepted and planner.status(2) == :declined
  expect planner.waiting_list().is_empty()
  expect planner.cancel(1).is_empty()
  expect planner.book(1, 6) == Booking { number: 3, answer: :accepted }
}

// Form 3 adds `first_number`, `cancellations`, and a request's `is_cancelled` and `may_wait`.
const form_3 = `{"capacity":10,"values":[9,2],"steadiness":50,"hindsight_steps":1000,`
  + `"reserves":[0],"is_trusted":false,"recent":[],"requests":[`
  + `{"class":1,"amount":8,"is_accepted":false,"is_cancelled":true},`
  + `{"class":1,"amount":3,"is_accepted":false},{"class":1,"amount":4,"is_accepted":true}],`
  + `"cancellations":[{"position":0,"after":2}]}`

test "a planner is saved with its cancellations" {
  var planner = Planner(10, [9, 2], Options { hindsight_steps: 1000 })
  for amount in [8, 3] { _ = planner.request(1, amount) }
  _ = planner.cancel(1)
  _ = planner.request(1, 4)
  expect json.encode(planner) == form_3
  expect json.encode(json.decode<Planner>(form_3)) == form_3
}

test "decisions that don't follow from the cancellations are refused" {
  (good, bad) = each(
    (`"after":2`, `"after":1`),
    (`"after":2`, `"after":3`),
    (`"after":2`, `"after":4`),
    (`"position":0`, `"position":1`),
    (`"position":0`, `"position":2`),
    (`"after":2}`, `"after":2},{"position":0,"after":3}`),
    (`"cancellations"`, `"other"`),
    (`"is_cancelled"`, `"other"`),
    (`false,"is_cancelled"`, `true,"is_cancelled"`),
    (`3,"is_accepted":false`, `3,"is_accepted":true`),
  )

  expect json.decode<Planner>(form_3.replace(good, bad)) fails json.Error { .. }
}

test "a planner is saved with its list, and refused if somebody waits who shouldn't" {
  text =
    form_3.replace(`true}],`, `true},{"class":0,"amount":7,"is_accepted":false,"may_wait":true}],`)
  planner = json.decode<Planner>(text)
  expect planner.waiting_list() == [4] and json.encode(planner) == text
  for amount in [6, 11] {
    expect json.decode<Planner>(
      text.replace(`"amount":7`, `"amount":` + "{amount}")
    ) fails json.Error { .. }
  }
}

// Form 4 adds `changes`. Here number 2 was declined before number 1 was lowered, and number 3 was
// raised into room that a cancellation had just freed.
const form_4 = `{"capacity":10,"values":[9,2],"steadiness":50,"hindsight_steps":1000,`
  + `"reserves":[0],"is_trusted":false,"recent":[],"requests":[`
  + `{"class":1,"amount":5,"is_accepted":false,"is_cancelled":true},`
  + `{"class":1,"amount":3,"is_accepted":false},{"class":1,"amount":9,"is_accepted":true}],`
  + `"cancellations":[{"position":0,"after":3}],"changes":[`
  + `{"position":0,"after":2,"from":8,"to":5},{"position":2,"after":4,"from":4,"to":10},`
  + `{"position":2,"after":4,"from":10,"to":9}]}`

test "a planner is saved with its changes, until the period closes" {
  var planner = Planner(10, [9, 2], Options { hindsight_steps: 1000 })
  for amount in [8, 3] { _ = planner.request(1, amount) }
  _ = planner.change_amount(1, 5)
  _ = planner.request(1, 4)
  _ = planner.cancel(1)
  for amount in [10, 9] { _ = planner.change_amount(3, amount) }
  expect json.encode(planner) == form_4
  expect json.encode(json.decode<Planner>(form_4)) == form_4
  _ = planner.close_period()
  expect not json.encode(planner).contains("changes")
}

test "decisions that don't follow from the changes, or changes that would fail, are refused" {
  (good, bad) = each(
    (`"after":2`, `"after":-1`),
    (`"after":2`, `"after":1`),
    (`"after":2`, `"after":3`),
    (`"after":4,"from":4`, `"after":3,"from":4`),
    (`"after":4,"from":10`, `"after":5,"from":10`),
    (`"position":0,"after":2`, `"position":1,"after":2`),
    (`"position":0,"after":2`, `"position":3,"after":2`),
    (`"from":8`, `"from":7`),
    (`"from":8`, `"from":-1`),
    (`"from":10`, `"from":9`),
    (`"to":5`, `"to":4`),
    (`"amount":9`, `"amount":10`),
    (`10},{"position":2,"after":4,"from":10`, `11},{"position":2,"after":4,"from":11`),
    (`"changes"`, `"other"`),
  )

  expect json.decode<Planner>(form_4.replace(good, bad)) fails json.Error { .. }
}

test "a period in form 1 or 3 can have its amounts changed" {
  (text, number, room) = each((form_1, 1, 4), (form_3, 3, 8))
  var planner = json.decode<Planner>(text)
  expect planner.change_amount(number, 2).is_empty()
  expect json.decode<Planner>(json.encode(planner)).room_for(1) == room
}

test "an earlier version's summary of a short period loads, and is used until it's forgotten" {
  text = `{"capacity":1000,"values":[9000,20],"steadiness":1,"hindsight_steps":5000000,`
    + `"reserves":[10],"is_trusted":false,"recent":[[{"class":1,"amount":990,"count":1},`
    + `{"class":1,"amount":10,"count":1},{"class":0,"amount":10,"count":1}]],"requests":[],`
    + `"first_number":4}`
  var planner = json.decode<Planner>(text)
  expect json.encode(planner) == text
  for (reserve, earned) in [(10, 0), (0, 0), (0, 20_000)] {
    report = run_period(edit planner, [(1, 1000)])
    expect report.reserves == [reserve] and report.earned == earned
  }
}
