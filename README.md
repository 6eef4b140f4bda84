# Room for latecomers
Freight space, workshop hours and computing time can fill with cheap early requests before the
valuable ones arrive. This Stet package learns how much to hold back. Pass it each request and the
close of each period, and it tells you what to accept, the new reserves and the value that was lost
compared with hindsight. It needs no forecast, and reads no files, clock or network.

Add it with `stet add PATH/TO/THIS/FOLDER local/latecomers`, and then:

```stet
import local/latecomers { Planner }

fn main() {
  // 10 hours a day. Class 0 pays 90 an hour, and class 1 pays 20.
  var planner = Planner(10, [90, 20])
  for day in 1..=2 {
    for (class, hours) in [(1, 5), (1, 4), (0, 4)] {
      decision = planner.request(class, hours)
      Console.print("class {class} asks for {hours}: {decision}")
    }

    report = planner.close_period()
    Console.print("day {day}: earned {report.earned}, lost {report.lost}, hold {report.reserves}")
  }
}
```
```text
class 1 asks for 5: accepted
class 1 asks for 4: accepted
class 0 asks for 4: declined(full)
day 1: earned 180, lost 280, hold [4]
class 1 asks for 5: accepted
class 1 asks for 4: declined(reserved)
class 0 asks for 4: accepted
day 2: earned 460, lost 0, hold [4]
```
[demo/main.stet](demo/main.stet) is a longer example, with three classes of freight and a peak
season. Run it with `stet run demo/main.stet`.

| Call | What it does |
|-|-|
| `Planner(capacity, values, options)` | Makes a planner. `values` has what a unit earns in each class, highest first. `options` may be left out. |
| `request(class, amount)` | Accepts the whole amount or declines it. Class 0 is the most valuable. |
| `decide(class, amount)` | Says what `request` would answer, and records nothing. |
| `room_for(class)` | Returns the largest amount that the class would be given now. |
| `close_period()` | Returns `reserves`, `earned` and `lost`, and starts the next period. |
| `json.encode(planner)`, `json.decode<Planner>(text)` | Saves and loads it, even in the middle of a period. |

A bad setup fails with a `SetupError`, and an unknown class or a negative amount with a
`RequestError`. Pass in every request once, even when you know that it will be declined, since
that's the demand that the planner learns from.

## How it learns
`reserves[i]` is held for classes 0 to `i` together, so the classes below them may take at most
`capacity - reserves[i]` between them. At each close, a reserve moves up if the demand above it went
beyond it, and down if that fell short, but never past that demand. The more that demand is worth
compared with the next class, the further it moves up. It moves down by less if the class just above
is worth much more than the next. A request that's larger than the capacity doesn't count as demand.

It can settle on the wrong amount, so keep an eye on `lost`. These are the worst cases found:
- **A few large requests.** Reserves count units, and one that's just short of a request is no use
  to it. With one valuable request for 10% of the capacity in half of the periods, the planner
  earned 73% of what a fixed reserve would have. With one for 80%, it earned 49%.
- **Steady demand from a much better class, above one whose demand comes and goes.** Too much is
  held for the second. With values of 900, 20 and 19, it earned 86%.

| In `Options` | Default | What it sets |
|-|-|-|
| `starting_reserves` | all 0 | The first period's reserves. If you give them, nudges start at their smallest scale. |
| `steadiness` | 50 | Nudges shrink from the scale of the whole capacity to 1/`steadiness` of it. Lower follows change sooner, and higher wanders less. Demand from a much better class can still raise a reserve a long way at once. |
| `hindsight_steps` | 5,000,000 | How long a close may search for the best choice in hindsight. |

`lost` compares what was earned with the best choice of whole requests. It's `:exactly(value)`, or
`:between(low, high)` if the search ran out of steps, and `lost.at_most()` gives one number either
way. Expect a range when many amounts are different and can't quite fill the capacity, as with 100
amounts in the millions, or 10,000 loads of 8,001 to 11,000 kg for a truck that takes 24,000. The
default search took up to about half a second and 200 MB, and a period of a million small requests
took about 0.1 s in all.

## What's proved
**Decisions**
- The amounts accepted in a period never exceed the capacity, or take what's held for better
  classes.
- A request is declined only if it would do one of those.
- If a request would be accepted, the same request from a more valuable class would be too.
- The capacity, the values and the options stay as they were given. A request adds to the period's
  record, and leaves the reserves and the rest of what was learned alone.

**Reserves**
- They're whole numbers from 0 to the capacity, and stay nested in class order.
- They change only when a period closes, and never move away from the demand above or past it.
- They do move. One that the demand above went beyond rises, unless it's already the whole capacity
  or the classes on either side of it have the same value. One that the demand fell short of falls,
  unless the reserve before it holds it up.
- One between two classes of the same value rises only as far as the reserve before it pushes it.
- Each nudge has the size that [nudge.stet](nudge.stet) defines. Nudges are counted in millionths of
  a unit, so the whole number may take several periods to change.

**Reports**
- `earned` is the value of the accepted requests.
- `lost` is what the best choice of whole requests would have earned, less `earned`, in a period of
  any length. If it's a range, the true loss is inside it, and `lost.at_most()` is its top. It's
  never negative.
- It's one number whenever `hindsight_steps` is at least the number of requests times
  (the capacity + 1). Far fewer steps are usually enough.

**Saving and running**
- A setup or a request fails only if it's bad, and the error names something that's wrong with it.
- A planner that's saved as JSON is loaded as the same planner. Any planner that loads keeps the
  rules above, even if its file was edited.
- No call panics or loops forever, with numbers of any size, so a program that says `must not panic`
  can use it. The proofs don't cover running out of memory, or how long a call takes.

## What's only tested
- That the reserves settle at good levels. In three simulations, with three classes and a uniformly
  random number of one-unit requests from each, the planner earns at least 98% of what the best
  fixed reserves would have. Other demand can do much worse, as described above.
- That the search stops after `hindsight_steps`, and that it needs few steps in some common cases.
  No proof says how narrow a range is, or that more steps never widen it.
- The defaults in `Options`, and the text that a loss is shown as.
- That a file in today's saved form still loads.

The times, the memory and the percentages in "How it learns" were measured by hand.
