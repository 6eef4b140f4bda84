# Room for latecomers
Freight space, workshop hours and computing time can fill with cheap early requests before the
valuable ones arrive. This Stet package learns how much to hold back. Pass it each request and the
close of each period, and it tells you what to accept, the new reserves and the value that was lost
compared with hindsight. It needs no forecast, and reads no files, clock or network.

## Running a period
Start a program with `stet new DIR tool empty`, and in that folder run
`stet add PATH/TO/THIS/FOLDER local/latecomers`. This src/main.stet runs one day of a workshop, and
saves the planner for the next.

```stet
import io
import json
import local/latecomers { Planner }

fn load_planner() -> Planner {
  saved = io.read_text("planner.json") catch io.Error { reason: :missing, .. } {
    // There are 10 hours a day. Class 0 pays 90 an hour, and class 1 pays 20.
    return Planner(10, [90, 20])
  }

  json.decode<Planner>(saved)
}

fn main() {
  var planner = load_planner()
  for (class, hours) in [(1, 5), (1, 4), (0, 4)] {
    decision = planner.request(class, hours)
    Console.print("class {class} asks for {hours}: {decision}")
  }

  report = planner.close_period()
  io.save("planner.json", json.encode(planner))
  Console.print("earned {report.earned}, lost {report.lost}, hold {report.reserves}")
}
```
Run `stet needs src/main.stet --fix` once, to let the program write that file. On the first day,
cheap work crowds out class 0. On the second, the planner holds 4 hours for it.
```text
$ stet run src/main.stet
class 1 asks for 5: accepted
class 1 asks for 4: accepted
class 0 asks for 4: declined(full)
earned 180, lost 280, hold [4]
$ stet run src/main.stet
class 1 asks for 5: accepted
class 1 asks for 4: declined(reserved)
class 0 asks for 4: accepted
earned 460, lost 0, hold [4]
```
Pass in every request once, even when you know that it will be declined, since that's the demand
that the planner learns from. A planner can be saved in the middle of a period too. For a longer
example, with three classes of freight and a peak season, run `stet run demo/main.stet` here.

## The calls
| Call | What it does |
|-|-|
| `Planner(capacity, values, options)` | Makes a planner. `values` has what a unit earns in each class, highest first. `options` may be left out. |
| `request(class, amount)` | Accepts the whole amount or declines it. Class 0 is the most valuable. |
| `book(class, amount, may_wait)` | Makes a request too, and returns its `number` and `answer`. `may_wait` is false if it's left out. |
| `cancel(number)` | Cancels a request of the open period. Returns the waiting numbers that were then accepted. |
| `change_amount(number, amount)` | Changes an accepted request of the open period, and returns the same as `cancel`. It can grow by at most `room_for` its class. |
| `status(number)` | Says whether a request of the open period is accepted, waiting, declined or cancelled. |
| `waiting_list()` | Returns the numbers that wait: the highest-ranked class first, and within a class the earliest. |
| `decide(class, amount)` | Says what `request` would answer, and records nothing. |
| `room_for(class)` | Returns the largest amount that the class would be given now. |
| `close_period()` | Returns `reserves`, `earned`, `lost`, `accepted_at_close` and `lapsed`, and starts the next period. |

A call that's wrong fails with a `SetupError`, `RequestError`, `NumberError` or `ChangeError`, whose
cases are in [planner/types.stet](planner/types.stet). [NOTES.md](NOTES.md) has the finer rules.

A request that may wait joins the list if it would be declined, unless it's larger than the
capacity. It takes no room there. Room that a cancellation or a change frees is offered to the list
at once, under the same reserves, so it may not be there to take back. The close offers the list all
that's unused, even if it was held, and whoever still doesn't fit whole lapses.

`lost` compares what was earned with the best choice of whole requests. It's `:exactly(value)`, or
`:between(low, high)` if the search ran out of steps. `lost.at_most()` gives one number either way.

| In `Options` | Default | What it sets |
|-|-|-|
| `starting_reserves` | all 0 | These are the first period's reserves. If you give them, they're trusted, so they move only once enough periods have been seen. |
| `steadiness` | 50 | Twice this many periods are remembered, up to 500. Lower follows change sooner, and higher wanders less. |
| `hindsight_steps` | 5,000,000 | This limits how long a close searches for the best choice in hindsight. |

## How it learns
`reserves[i]` is held for classes 0 to `i` together, so the classes below them may take at most
`capacity - reserves[i]` between them. By default the planner remembers the last 100 periods. At
each close it replays them, and **moves each reserve to the level that would have earned the most,
of those that it tries between where it is and that period's demand above it. If none pays, it
stays.** The latest period counts 100 times, the one before it 99 times, and so on. A move pays if
it comes out ahead even after the period that it loses most in is counted again, as if it came next.

It also tries two moves of all the reserves at once. One takes each as far toward its demand as it
may go, and the other lowers to their demand just those that are above it.

## Where it can lose money
On 300 drawn mixes of demand, the planner earned 99.7% of what the best fixed reserves on a grid
did, on average, and 92% at worst. But it can't foresee demand, so keep an eye on `lost`. In the
examples below, the values are 90 and 20 unless others are given.

**A period of more than 1,000 requests is judged roughly, so the wrong reserve can be learned and
kept for good.** Equal requests in a row from one class count as one toward that limit, and those
that are cancelled, for 0 or larger than the capacity don't count. A longer period is remembered as
a summary, so the planner may never hold room that always pays, or hold room that never does. In a
capacity of 24,000, say that class 1 asks for 10,000, 9,995 and so on down to 500, and class 0 then
for 3,000. It holds nothing and earns 480,000, where 3,000 would earn 690,000. A file from an
earlier version may have summaries of short periods too, which are used until they're forgotten.

**Late cancellations can lose money for good.** If cheap bookings crowd out a valuable request and
are then cancelled or lowered, the planner never learns to hold room against them. In a capacity of
10, say that each day class 1 books 6 and 4, class 0 is declined 4, and the cheap 4 is then
cancelled. It holds nothing, earns 120 and reports 360 lost, where a reserve of 4 would earn 480.

**Room that valuable raises rely on is given up, and the loss then shows as 0.** A raise that's
granted counts as if it had come with its booking, so the reserve looks needless, and one that's
refused counts nowhere. With 4 of 10 held, say that each day class 0 books 1, cheap requests take
what they may, and on two days in three the booking is then raised to 4. That earns 390 a day until
the reserve falls to 1, and then earns 270. Pass a refused extra in with `request(class, extra)`, so
that it counts as demand and in `lost`. The room is still given up now and then, but it's soon won
back, and that example earns about 370 a day.

**The learning doesn't allow for the waiting list.** Held room that nobody came for counts as
wasted, even if the close sold it to the list. A valuable request that was crowded out counts as
lost, even if it waited and got in.

**Demand that pays, but comes less often than the planner remembers, is missed.** Room is held for
100 periods, and given up just before it's needed. Take a capacity of 1,000, values of 4,000 and 20,
plenty of cheap requests, and 800 units asked for in every 110th period. It earned 17% of what a
fixed 800 would have, and 27% of what holding nothing would. At the extreme it earns next to
nothing. Set `steadiness` to at least half the longest gap that you expect.

**Short seasons that about break even can earn less than holding nothing.** Room is held late in one
season, and given up before the next. Take a capacity of 1,000, plenty of cheap requests, and a load
of 800 in four periods running out of every 18. It earned 67% of what holding nothing would have.

## What's proved
**Decisions**
- The requests that stand accepted never exceed the capacity. Until the close, they never take
  what's held for better classes.
- A request is declined, or made to wait, only if it doesn't fit or would take such room.
- If a request would be accepted, the same request from a more valuable class would be too.
- Each request is added to the open period's `requests`, even if it's declined. Numbers count on
  from 1, across periods, until they near the largest Int.
- The capacity, the values and the options stay as they were given. Only a close changes the
  reserves, or the rest of what was learned.

**Waiting, cancelling and changing**
- A request waits exactly when it may wait, would be declined, and is no larger than the capacity.
  `waiting_list()` has all that wait, in the order above, and `status` says how a request stands.
- A cancellation, a change and the close each go through the list in order, accept each request that
  there's then room for, and report those in that order. The close reports the rest as lapsed.
- Nobody is left waiting whom the planner would accept as a new request, and nobody lapses who fits
  in what the close leaves unused.
- An accepted request stays accepted unless it's cancelled. A cancelled or declined one is never
  accepted later.
- A change is made exactly when the request is of the open period and stands accepted, the amount
  isn't negative, and any extra fits without taking what's held for better classes. The request
  keeps its number, its class and its place, and has the new amount. No number is used.
- A cancellation or a change alters no other request, except that waiting ones may be accepted.

**Reserves**
- Reserves are whole numbers from 0 to the capacity, and stay nested in class order.
- A reserve never moves away from the demand above it, or past it. That demand is what the classes
  that it's held for asked for in the period, at their latest amounts, leaving out requests that
  were cancelled or are larger than the capacity.
- A reserve between two classes of the same value rises only to keep up with the reserve before it.
- The search for new reserves picks a move only if its own estimate says that the move pays.
- A close never leaves the reserves as they are if, by that estimate, one of the two moves of all at
  once would pay. The move that it makes pays at least as well.
- The first reserve is only ever moved to 0, or to a level that would hold the smallest remembered
  request from class 0. So if those are all for 800, it's never moved to 796. If one is for 5, this
  doesn't protect the others.
- A close remembers a period within the limit of 1,000 just as it came, and changes no earlier one
  that it keeps. A replay of it, with any reserves, earns exactly what a planner with those reserves
  does from the same requests, with no cancellations, changes or waiting.

No proof says that a move will pay in the periods to come, or that it's the best of those allowed.

**Reports**
- `earned` is the value of the requests that stand accepted after the close. Here and in `lost`, a
  changed request counts once, at its latest amount, and a cancelled one doesn't count.
- `lost` is what the best choice of whole requests would have earned, less `earned`, in a period of
  any length. It's never negative. If it's a range, the true loss is inside it, and `lost.at_most()`
  is its top. It's one number whenever `hindsight_steps` is at least the number of requests times
  (the capacity + 1), though far fewer steps are usually enough.

**Saving and running**
- A call fails only if something is wrong with it, and its error says what. A call that fails
  changes nothing.
- A planner that's saved as JSON is loaded as the same planner.
- Any planner that loads keeps the rules above from then on, even if its file was edited. But not
  every edit is noticed: a file that has lost its `first_number` gives out old numbers again.
- A planner remembers at most twice `steadiness` periods, and never more than 500.
- No call panics or loops forever, with numbers of any size. The proofs don't cover running out of
  memory, or how long a call takes.

## What's only tested
- A program that says `must not panic` can import the package. slow/importer.sh checks that, and
  it's run by hand.
- Reserves do move, up and down, by the rule in "How it learns": the estimate weighs the replays as
  it says, and a close moves only when the search says to. They're compared with a slow model, in
  full for two classes and in part for three, four and seven, and there are worked cases.
- Reserves move exactly as if cancelled requests had never been made, nobody had waited, and changed
  requests had asked for their latest amounts from the start.
- A replay of a summary earns close to what a planner would have, in some periods of many small
  requests.
- A regular load that pays for its room isn't declined. A lower `steadiness` follows change sooner,
  and a higher one wanders less.
- Reserves settle at good levels. With three classes and uniformly random numbers of one-unit
  requests, the planner earns at least 98% of what the best fixed reserves would have. With drawn
  large loads, it earns at least 95% of the better of holding room for them and not.
- Late cancellations and refused raises lose money as in the examples above.
- The search in hindsight stops after `hindsight_steps`, and needs few steps in some common cases.
  No proof says how narrow a range is, or that more steps never widen it.
- The defaults in `Options` are as above, and a loss and some errors are shown as the right text.
- Files in today's saved form and the three before it still load.
- A remembered period is short. A period of a million requests takes at most 2 s, and so does one
  with 50,000 waiting and 10,000 cancellations. With two classes and 952 different requests in every
  period, a close takes at most 1 s.

The other figures on this page were measured by hand.

## Time and memory
A period of a million small requests in three classes took about 0.1 s, with the memory full. In one
that long, 100,000 cancellations took 0.5 s, and 100,000 changes 0.3 s. Loading makes the open
period's calls again, so it takes at least as long as they did. More classes cost more: a close of
300 requests took 0.1 s with 10 classes and 0.5 s with 30, and one of 1,000 took 5 s with 100.

With its memory full of long periods, a planner with three classes saved as about 3 MB. At the
highest steadiness, periods of 1,000 different requests saved as 17 MB.

The default search in hindsight took up to about half a second and 200 MB. Expect a range when many
amounts are different and can't quite fill the capacity, as with 100 amounts in the millions, or
10,000 loads of 8,001 to 11,000 kg for a truck that takes 24,000.
