import json
import latecomers { Options, Planner, Report }

type Class = Int where 0 <= it <= 2
type Amount = Int where 0 <= it <= 12
type Step = request(Class, Amount) | close

test "a planner that's saved and loaded at every step acts as one that never was" (
  steps: List<Step>,
) {
  var kept = Planner(10, [9, 5, 2], Options { steadiness: 7, hindsight_steps: 2 })
  var saved = json.encode(kept)
  for step in steps.first_items(60) {
    var loaded = json.decode<Planner>(saved)
    match step {
      :request(class, amount) => expect loaded.request(class, amount) == kept.request(class, amount)
      :close => expect loaded.close_period() == kept.close_period()
    }

    saved = json.encode(loaded)
    expect saved == json.encode(kept)
  }
}

// Users have files in this form, so later versions have to go on reading it.
const saved_planner = `{"capacity":10,"values":[9,2],"steadiness":50,"hindsight_steps":1000,`
  + `"reserves":[4],"carries":[-250000],"divisor":3,`
  + `"requests":[{"class":1,"amount":5,"is_accepted":true}]}`

test "a period carries on from where it was saved" {
  planner = json.decode<Planner>(saved_planner)
  expect planner.room_for(0) == 5 and planner.room_for(1) == 1
  expect json.encode(planner)
    == saved_planner.replace(`"carries":[-250000],"divisor":3`, `"is_trusted":true,"recent":[]`)
}

test "a planner from the first form finishes its period" {
  text = `{"capacity":10,"values":[90,20],"steadiness":50,"hindsight_steps":5000000,`
    + `"reserves":[4],"carries":[0],"divisor":2,"requests":[`
    + `{"class":1,"amount":5,"is_accepted":true},{"class":1,"amount":4,"is_accepted":false}]}`
  var planner = json.decode<Planner>(text)
  expect planner.room_for(1) == 1 and planner.room_for(0) == 5
  expect planner.request(0, 4) == :accepted
  expect planner.close_period() == Report { reserves: [4], earned: 460, lost: :exactly(0) }
}

test "a damaged planner is refused" {
  (good, bad) = each(
    (`"amount":5`, `"amount":7`),
    (`"amount":5`, `"amount":-5`),
    (`"class":1`, `"class":2`),
    (`true`, `false`),
    (`[4]`, `[11]`),
    (`[9,2]`, `[2,9]`),
    (`[-250000]`, `[]`),
    (`[-250000]`, `[500000]`),
    (`"divisor":3`, `"divisor":0`),
  )

  expect json.decode<Planner>(saved_planner.replace(good, bad)) fails json.Error { .. }
}
