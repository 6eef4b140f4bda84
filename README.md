# Room for latecomers
Freight space, workshop hours and computing time can fill with cheap early requests before the
valuable ones arrive. This Stet package learns how much to hold back. Pass it each request and the
close of each period, and it tells you what to accept, the new reserves and the value that was lost
compared with hindsight. It needs no forecast, and reads no files, clock or network.

Add it with `stet add PATH/TO/THIS/FOLDER local/latecomers`, and then:

```stet
import local/latecomers { Planner }

fn main() {
  // 10 hours a day. Class 0 pays 90 an hour, and class 1 pays 20.
  var planner = Planner(10, [90, 20])
  for day in 1..=2 {
    for (class, hours) in [(1, 5), (1, 4), (0, 4)] {
      decision = planner.request(class, hours)
      Console.print("class {class} asks for {hours}: {decision}")
    }

    report = planner.close_period()
    Console.print("day {day}: earned {report.earned}, lost {report.lost}, hold {report.reserves}")
  }
}
```
```text
class 1 asks for 5: accepted
class 1 asks for 4: accepted
class 0 asks for 4: declined(full)
day 1: earned 180, lost 280, hold [4]
class 1 asks for 5: accepted
class 1 asks for 4: declined(reserved)
class 0 asks for 4: accepted
day 2: earned 460, lost 0, hold [4]
```
[demo/main.stet](demo/main.stet) is a longer example, with three classes of freight and a peak
season. Run it with `stet run demo/main.stet`.

| Call | What it does |
|-|-|
| `Planner(capacity, values, options)` | Makes a planner. `values` has what a unit earns in each class, highest first. `options` may be left out. |
| `request(class, amount)` | Accepts the whole amount or declines it. Class 0 is the most valuable. |
| `book(class, amount, may_wait)` | Makes a request too, and returns its `number` and `answer`. `may_wait` is false if it's left out. |
| `cancel(number)` | Cancels a request of the open period. Returns the waiting numbers that were then accepted. |
| `change_amount(number, amount)` | Changes the amount of an accepted request of the open period. Returns the waiting numbers that were then accepted. |
| `status(number)` | Says whether a request of the open period is accepted, waiting, declined or cancelled. |
| `waiting_list()` | Returns the numbers that wait, in the list's order. |
| `decide(class, amount)` | Says what `request` would answer, and records nothing. |
| `room_for(class)` | Returns the largest amount that the class would be given now. |
| `close_period()` | Returns `reserves`, `earned`, `lost`, `accepted_at_close` and `lapsed`, and starts the next period. |
| `json.encode(planner)`, `json.decode<Planner>(text)` | Saves and loads it, even in the middle of a period. |

A bad setup fails with a `SetupError`, and an unknown class or a negative amount with a
`RequestError`. Pass in every request once, even when you know that it will be declined, since
that's the demand that the planner learns from.

## Cancelling and waiting
```stet
import local/latecomers { Options, Planner }

fn main() {
  // 4 of the 10 hours are held for class 0.
  var planner = Planner(10, [90, 20], Options { starting_reserves: [4] })
  first = planner.book(1, 6)
  for hours in [5, 4, 3] {
    booking = planner.book(1, hours, may_wait: true)
    Console.print("number {booking.number} asks for {hours}: {booking.answer}")
  }

  accepted = planner.cancel(first.number)
  Console.print("cancelling {first.number} accepts {accepted}, and {planner.waiting_list()} wait")

  report = planner.close_period()
  Console.print("the close accepts {report.accepted_at_close}, and {report.lapsed} lapse")
}
```
```text
number 2 asks for 5: waiting
number 3 asks for 4: waiting
number 4 asks for 3: waiting
cancelling 1 accepts [2], and [3, 4] wait
the close accepts [3], and [4] lapse
```
- **Numbers** count from 1 and go on across periods. Each `request` or `book` uses one, unless it
  fails.
- **A request that may wait** joins the list if it would be declined, unless it's larger than the
  capacity. It takes no room there. The list has the highest-ranked class first, and within a class
  the earliest request.
- **A cancellation** frees its room at once, under the same reserves. The list is then gone through,
  and each request is accepted if a new one like it would be. The others keep their places. A
  declined request is never accepted later.
- **The close** goes through the list once more, with the capacity as the only limit. Whoever still
  doesn't fit lapses.

`cancel` and `status` fail with a `NumberError`: `:never_given`, `:period_closed`, or for `cancel`,
`:already_cancelled`. A cancelled request counts in neither earnings, hindsight nor demand.

**The learning doesn't allow for the list.** Reserves move exactly as if the cancelled requests had
never been made, and nobody had been willing to wait. So held room that nobody came for counts as
wasted, even if the close sold it to the list, and a valuable request that was crowded out counts as
lost, even if it waited and got in.

**Late cancellations can lose money for good.** If cheap bookings crowd out a valuable request and
are then cancelled or lowered, the planner never learns to hold room against them. Take a capacity
of 10 and values of 90 and 20. Each day class 1 books 6 and 4, class 0 is declined 4, and the cheap
4 is then cancelled. It holds nothing, earns 120 and reports 360 lost, where a reserve of 4 would
earn 480.

With 150,000 requests, a third of them waiting, 10,000 cancellations took 0.02 s in all. With a
million requests, 100,000 took 0.5 s. Loading makes the open period's requests and cancellations
again, so it takes at least as long as they did.

## Changing an amount
```stet
import local/latecomers { Planner }

fn main() {
  var planner = Planner(10, [90, 20])
  job = planner.book(1, 8)
  _ = planner.book(1, 4, may_wait: true)
  for hours in [5, 6, 7] {
    accepted = planner.change_amount(job.number, hours) catch e {
      Console.print("number {job.number} can't have {hours}: {e}")
      continue
    }

    Console.print("number {job.number} now has {hours}, which accepts {accepted}")
  }

  Console.print("earned {planner.close_period().earned}")
}
```
```text
number 1 now has 5, which accepts [2]
number 1 now has 6, which accepts []
number 1 can't have 7: there's no room for the larger amount
earned 200
```
- **The request keeps its number and its class,** and stays accepted. It can be changed any number
  of times, even to 0 or to what it has, and can still be cancelled. A change uses no number.
- **A raise** needs room for the extra, so it can be by at most `room_for` the request's class.
- **Room that's given up** is offered to the waiting list at once, as after a cancellation. So it
  may not be there to take back.
- **It counts once,** where it first came and at its latest amount, in earnings, hindsight and
  demand. Reserves move exactly as if it had asked for that amount from the start.

A change that fails leaves the planner as it was, so a refused raise neither waits nor counts as
demand. The `ChangeError` is `:never_given`, `:period_closed`, `:not_accepted` (the request is
waiting, declined or cancelled), `:negative_amount`, `:no_room(:full)` or `:no_room(:reserved)`.

**Room that valuable raises rely on is given up, and the loss then shows as 0.** A raise that's
granted counts as if it had come with its booking, ahead of later cheap requests, so the reserve
looks needless. One that's refused counts nowhere. Take a capacity of 10, values of 90 and 20, and a
reserve of 4. Each day class 0 books 1 and cheap requests take what they may, and on two days in
three the booking is then raised to 4. That earns 390 a day, until the reserve falls to 1. It then
earns 270, and reports 0 lost.

**A program can pass a refused extra in as a new request,** with `request(class, extra)`, so that it
counts as demand and in `lost`. The room is still given up now and then, but it's soon won back, and
that example earns about 370 a day. Lowering a cheap booking late has the same risk as cancelling
it.

With a million requests, 100,000 changes took 0.3 s. Each change is kept until the close, and is
saved, and made again on loading.

## How it learns
`reserves[i]` is held for classes 0 to `i` together, so the classes below them may take at most
`capacity - reserves[i]` between them. The planner remembers the last 100 periods. At each close it
replays them, request by request, and **moves each reserve to the level that would have earned the
most, between where it is and that period's demand above it. If no level pays, it stays.**

- The latest period counts 100 times, the one before it 99 times, and so on.
- A move pays if it comes out ahead, even after the period that it loses most in is counted once
  more, as if it came next.
- The levels are 17 evenly spaced ones, each rounded down to the most of it that whole requests from
  above would have needed in any of those periods. So a load of 800 gets 800 or nothing.
- Reserves are tried in order, each both alone and with the later ones moving along. One between
  classes of the same value rises only if it's pushed.
- Two moves of all the reserves at once are tried last, with no rounding, and taken if they pay
  more. One takes each as far toward its demand as it may go. The other lowers to their demand just
  those that are above it.

A request that's larger than the capacity doesn't count as demand.

**A period of up to 1,000 requests is replayed exactly as it came.** Equal requests in a row from
one class count as one toward that limit. Those that are cancelled, for 0 or larger than the
capacity don't count.

**A longer period is judged roughly, so the wrong reserve can be learned and kept for good.** It's
remembered as a summary, which evens out and reorders small requests, and drops each class's later
ones (see [NOTES.md](NOTES.md)). So the planner may never hold room that always pays, or hold room
that never does. Take a capacity of 24,000 and values of 90 and 20, where class 1 asks for 10,000,
9,995 and so on down to 500, and class 0 then asks for 3,000. It holds nothing and earns 480,000,
where 3,000 would earn 690,000. A file from an earlier version may have summaries of short periods
too, which are used until they're forgotten.

On 300 drawn mixes of sizes, chances and values, the planner earned 99.7% of what the best fixed
reserves on a grid did, on average, and 92% at worst. But it can't foresee demand, so keep an eye on
`lost`. These are the worst cases found, each with a capacity of 1,000 and plenty of cheap requests:
- **Demand that pays, but comes less often than the planner remembers.** Room is held for 100
  periods, and given up just before it's needed. With values of 4,000 and 20, and 800 units asked
  for in every 110th period, it earned 17% of what a fixed 800 would have, and 27% of what holding
  nothing would. At the extreme it earns next to nothing. Set `steadiness` to at least half the
  longest gap that you expect.
- **Short seasons that about break even.** It holds room late in one, and gives it up before the
  next. With values of 90 and 20, and a load of 800 in four periods running out of every 18, it
  earned 67% of what holding nothing would have.

| In `Options` | Default | What it sets |
|-|-|-|
| `starting_reserves` | all 0 | The first period's reserves. If you give them, they're trusted: each period that the memory still lacks counts against a move, as if the room would have been sold to the class that it's taken from. |
| `steadiness` | 50 | Half the number of periods that are remembered. Lower follows change sooner, and higher wanders less. Anything above 250 acts as 250, so that the memory has a limit. |
| `hindsight_steps` | 5,000,000 | How long a close may search for the best choice in hindsight. |

`lost` compares what was earned with the best choice of whole requests. It's `:exactly(value)`, or
`:between(low, high)` if the search ran out of steps, and `lost.at_most()` gives one number either
way. Expect a range when many amounts are different and can't quite fill the capacity, as with 100
amounts in the millions, or 10,000 loads of 8,001 to 11,000 kg for a truck that takes 24,000. The
default search took up to about half a second and 200 MB.

A period of a million small requests in three classes took about 0.1 s in all, with the memory full.
The saved planner was then up to 3 MB, or 14 MB at the highest steadiness. Periods of 1,000
different requests save at about that size too. More classes cost more: a close of 300 requests took
0.1 s with 10 classes, and 0.5 s with 30. One of 1,000 requests took 5 s with 100 classes.

## What's proved
**Decisions**
- The requests that stand accepted never exceed the capacity. Until the close, they never take
  what's held for better classes.
- A request is declined, or made to wait, only if it doesn't fit or would take such room.
- If a request would be accepted, the same request from a more valuable class would be too.
- Each request is added to the open period's `requests`, even if it's declined.
- The capacity, the values and the options stay as they were given. Only a close changes the
  reserves, or the rest of what was learned.

**Cancelling and waiting**
- Numbers count on from 1, across periods, until they near the largest Int (see
  [NOTES.md](NOTES.md)).
- A request waits exactly when it may wait, would be declined, and is no larger than the capacity.
- `waiting_list()` has all that wait, in the order above, and `status` says how a request stands.
- A cancellation cancels only that request.
- A cancellation, a change and the close each go through the list in order, accept each request that
  there's then room for, and report those in that order. The close reports the rest as lapsed.
- Nobody is left waiting whom the planner would accept as a new request, and nobody lapses who fits
  in what the close leaves unused.
- An accepted request stays accepted unless it's cancelled. A cancelled or declined one is never
  accepted later.

**Changing an amount**
- A change is made exactly when the request is of the open period and stands accepted, the amount
  isn't negative, and any extra fits without taking what's held for better classes.
- The request keeps its number, its class and its place, stays accepted and has the new amount. No
  number is used.
- No other request changes, except that waiting ones may be accepted.
- `earned`, `lost` and the demand that limits a reserve's move count the request once, at its latest
  amount.

**Reserves**
- They're whole numbers from 0 to the capacity, and stay nested in class order.
- A reserve never moves away from the demand above it, or past it. That demand is what the classes
  that it's held for asked for in the period, leaving out requests that were cancelled or are larger
  than the capacity.
- A reserve between two classes of the same value rises only to keep up with the reserve before it.
- The search for new reserves picks a move only if its own estimate says that the move pays.
- With any number of classes, a close never leaves the reserves as they are if, by that estimate,
  one of the two moves of all at once would pay. The move that it makes pays at least as well.
- The first reserve is only ever moved to 0, or to a level that would hold the smallest remembered
  request from class 0. So if those are all for 800, it's never moved to 796. If one is for 5, this
  doesn't protect the others.
- A close remembers a period within the limit just as it came, and changes no earlier one that it
  keeps. A replay of it, with any reserves, earns exactly what a planner with those reserves does
  from the same requests, with no cancellations, changes or waiting.

It's only tested that the estimate weighs the replays as "How it learns" says, and that a close
moves only when the search says to. No proof says that a move will pay in the periods to come, or
that it's the best of all those allowed.

**Reports**
- `earned` is the value of the requests that stand accepted after the close.
- `lost` is what the best choice of whole requests would have earned, less `earned`, in a period of
  any length. That choice leaves out cancelled requests. If it's a range, the true loss is inside
  it, and `lost.at_most()` is its top. It's never negative.
- `lost` is one number whenever `hindsight_steps` is at least the number of requests times
  (the capacity + 1). Far fewer steps are usually enough.

**Saving and running**
- A call fails only if something is wrong with it, and its error says what. A call that fails
  changes nothing.
- A planner that's saved as JSON is loaded as the same planner, with its numbers, its list, its
  cancellations and its changes.
- Any planner that loads keeps the rules above from then on, even if its file was edited. But not
  every edit is noticed: a file that has lost its `first_number` gives out old numbers again.
- A planner remembers at most twice `steadiness` periods, and never more than 500.
- No call panics or loops forever, with numbers of any size, so a program that says `must not panic`
  can use it. The proofs don't cover running out of memory, or how long a call takes.

## What's only tested
- That reserves do move, up and down, by the rule above. It's compared with a slow model, in full
  for two classes and in part for three, four and seven. Worked cases check that each of six
  reserves rises, and is rounded down to whole requests, and that reserves fall after a peak season.
- That reserves move exactly as if cancelled requests had never been made, nobody had waited, and
  changed requests had asked for their latest amounts from the start. They're compared with those
  of a second planner, which is told just that.
- That a replay of a summary earns close to what a planner would have, in some periods of many small
  requests.
- That a regular load that pays for its room isn't declined, and that a lower `steadiness` follows
  change sooner and a higher one wanders less.
- That the reserves settle at good levels. In three simulations, with three classes and a uniformly
  random number of one-unit requests from each, the planner earns at least 98% of what the best
  fixed reserves would have. With large loads of drawn sizes, chances and values, it earns at least
  95% of the better of holding for them and not. Other demand can do much worse, as described above.
- The examples above of money that's lost to late cancellations and refused raises.
- That the search stops after `hindsight_steps`, and that it needs few steps in some common cases.
  No proof says how narrow a range is, or that more steps never widen it.
- The defaults in `Options`, and the text that a loss is shown as.
- That files in today's saved form and the three before it still load.
- That a remembered period is short, and that a period of a million requests takes at most 2 s.
  So does one with 50,000 waiting and 10,000 cancellations. With two classes and 952 different
  requests in every period, a close takes at most 1 s.

The other times, the memory and the percentages above were measured by hand.
