# Room for latecomers
Freight space, workshop hours and computing time can fill with cheap early requests before the
valuable ones arrive. This Stet package learns how much to hold back. Pass it each request and the
close of each period, and it tells you what to accept, the new reserves and the value that was lost
compared with hindsight. It needs no forecast, and reads no files, clock or network.

Add it with `stet add PATH/TO/THIS/FOLDER local/latecomers`, and then:

```stet
import local/latecomers { Planner }

fn main() {
  // 10 hours a day. Class 0 pays 90 an hour, and class 1 pays 20.
  var planner = Planner(10, [90, 20])
  for day in 1..=2 {
    for (class, hours) in [(1, 5), (1, 4), (0, 4)] {
      decision = planner.request(class, hours)
      Console.print("class {class} asks for {hours}: {decision}")
    }

    report = planner.close_period()
    Console.print("day {day}: earned {report.earned}, lost {report.lost}, hold {report.reserves}")
  }
}
```
```text
class 1 asks for 5: accepted
class 1 asks for 4: accepted
class 0 asks for 4: declined(full)
day 1: earned 180, lost 280, hold [4]
class 1 asks for 5: accepted
class 1 asks for 4: declined(reserved)
class 0 asks for 4: accepted
day 2: earned 460, lost 0, hold [4]
```
[demo/main.stet](demo/main.stet) is a longer example, with three classes of freight and a peak
season. Run it with `stet run demo/main.stet`.

| Call | What it does |
|-|-|
| `Planner(capacity, values, options)` | Makes a planner. `values` has what a unit earns in each class, highest first. `options` may be left out. |
| `request(class, amount)` | Accepts the whole amount or declines it. Class 0 is the most valuable. |
| `decide(class, amount)` | Says what `request` would answer, and records nothing. |
| `room_for(class)` | Returns the largest amount that the class would be given now. |
| `close_period()` | Returns `reserves`, `earned` and `lost`, and starts the next period. |
| `json.encode(planner)`, `json.decode<Planner>(text)` | Saves and loads it, even in the middle of a period. |

A bad setup fails with a `SetupError`, and an unknown class or a negative amount with a
`RequestError`. Pass in every request once, even when you know that it will be declined, since
that's the demand that the planner learns from.

## How it learns
`reserves[i]` is held for classes 0 to `i` together, so the classes below them may take at most
`capacity - reserves[i]` between them. The planner remembers the last 100 periods. At each close it
replays them, request by request, and **moves each reserve to the level that would have earned the
most, between where it is and that period's demand above it. If no level pays, it stays.**

- The latest period counts 100 times, the one before it 99 times, and so on.
- A move pays if it comes out ahead, even after the period that it loses most in is counted once
  more, as if it came next.
- The levels are 17 evenly spaced ones, each rounded down to the most of it that whole requests from
  above would have needed in any of those periods. So a load of 800 gets 800 or nothing.
- Reserves are tried in order, each both alone and with the later ones moving along. One between
  classes of the same value rises only if it's pushed.

A request that's larger than the capacity doesn't count as demand. Periods are remembered in short,
as [NOTES.md](NOTES.md) describes, so a replay of many requests is approximate.

On 300 drawn mixes of sizes, chances and values, the planner earned 99.7% of what the best fixed
reserves on a grid did, on average, and 92% at worst. But it can't foresee demand, so keep an eye on
`lost`. These are the worst cases found, each with a capacity of 1,000 and plenty of cheap requests:
- **Demand that pays, but comes less often than the planner remembers.** Room is held for 100
  periods, and given up just before it's needed. With values of 4,000 and 20, and 800 units asked
  for in every 110th period, it earned 17% of what a fixed 800 would have, and 27% of what holding
  nothing would. At the extreme it earns next to nothing. Set `steadiness` to at least half the
  longest gap that you expect.
- **Short seasons that about break even.** It holds room late in one, and gives it up before the
  next. With values of 90 and 20, and a load of 800 in four periods running out of every 18, it
  earned 67% of what holding nothing would have.

| In `Options` | Default | What it sets |
|-|-|-|
| `starting_reserves` | all 0 | The first period's reserves. If you give them, they're trusted: each period that the memory still lacks counts against a move, as if the room would have been sold to the class that it's taken from. |
| `steadiness` | 50 | Half the number of periods that are remembered. Lower follows change sooner, and higher wanders less. Anything above 250 acts as 250, so that the memory has a limit. |
| `hindsight_steps` | 5,000,000 | How long a close may search for the best choice in hindsight. |

`lost` compares what was earned with the best choice of whole requests. It's `:exactly(value)`, or
`:between(low, high)` if the search ran out of steps, and `lost.at_most()` gives one number either
way. Expect a range when many amounts are different and can't quite fill the capacity, as with 100
amounts in the millions, or 10,000 loads of 8,001 to 11,000 kg for a truck that takes 24,000. The
default search took up to about half a second and 200 MB.

A period of a million small requests in three classes took about 0.1 s in all, with the memory full.
The saved planner was then up to 3 MB, or 14 MB at the highest steadiness. More classes cost more:
a close of 300 requests took 0.1 s with 10 classes, and 0.5 s with 30.

## What's proved
**Decisions**
- The amounts accepted in a period never exceed the capacity, or take what's held for better
  classes.
- A request is declined only if it would do one of those.
- If a request would be accepted, the same request from a more valuable class would be too.
- The capacity, the values and the options stay as they were given. A request adds to the period's
  record, and leaves the reserves and the rest of what was learned alone.

**Reserves**
- They're whole numbers from 0 to the capacity, and stay nested in class order.
- They change only when a period closes, and never move away from the demand above or past it.
- One between two classes of the same value rises only as far as the reserve before it pushes it.
- They move only if the planner's own count says that it pays. That count is only tested.
- The first reserve is only ever moved to 0, or to a level that would hold a remembered request from
  class 0. So if those are all for 800, it's never moved to 796.

**Reports**
- `earned` is the value of the accepted requests.
- `lost` is what the best choice of whole requests would have earned, less `earned`, in a period of
  any length. If it's a range, the true loss is inside it, and `lost.at_most()` is its top. It's
  never negative.
- It's one number whenever `hindsight_steps` is at least the number of requests times
  (the capacity + 1). Far fewer steps are usually enough.

**Saving and running**
- A setup or a request fails only if it's bad, and the error names something that's wrong with it.
- A planner that's saved as JSON is loaded as the same planner. Any planner that loads keeps the
  rules above, even if its file was edited.
- It remembers at most twice `steadiness` periods, and never more than 500.
- No call panics or loops forever, with numbers of any size, so a program that says `must not panic`
  can use it. The proofs don't cover running out of memory, or how long a call takes.

## What's only tested
- That reserves do move, up and down, by the rule above. It's compared with a slow model, in full
  for two classes and in part for three.
- That a replay earns what a planner would have, or close to it for a shortened period.
- That a regular load that pays for its room isn't declined, and that a lower `steadiness` follows
  change sooner and a higher one wanders less.
- That the reserves settle at good levels. In three simulations, with three classes and a uniformly
  random number of one-unit requests from each, the planner earns at least 98% of what the best
  fixed reserves would have. With large loads of drawn sizes, chances and values, it earns at least
  95% of the better of holding for them and not. Other demand can do much worse, as described above.
- That the search stops after `hindsight_steps`, and that it needs few steps in some common cases.
  No proof says how narrow a range is, or that more steps never widen it.
- The defaults in `Options`, and the text that a loss is shown as.
- That files in today's saved form and the one before it still load.
- That a remembered period is short, and that a period of a million requests takes at most 2 s.

The times, the memory and the percentages in "How it learns" were measured by hand.
