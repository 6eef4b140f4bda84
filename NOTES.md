# Notes

## Rules that must always hold
1. The requests that stand accepted never add up to more than the capacity.
2. Reserves are whole numbers from 0 to the capacity, and each includes the one before it.
3. If a request would be accepted, the same request from a more valuable class would be too.
4. Reserves, and the rest of what was learned, change only when a period closes. The capacity, the
   values and the options never change.
5. Until the close, cheaper classes never have room that's held for better ones. A request is
   declined, made to wait or refused a larger amount only if it would take such room or doesn't fit.
6. Nobody is left waiting whom the planner would accept as a new request, and nobody lapses who fits
   in what the close leaves unused.
7. An accepted request stays accepted unless it's cancelled. A cancelled or declined one is never
   accepted later. Only an accepted request's amount can be changed, and it keeps its class.
8. Requests are numbered from 1, across periods, and keep their numbers, so a late cancellation
   can't hit somebody else's booking. A call that fails changes nothing, and uses no number.
9. In earnings, hindsight and demand, a cancelled request counts nowhere, and a changed one counts
   once, where it first came, at its latest amount. Reserves move exactly as if the cancelled ones
   had never been made, the changed ones had asked for those amounts from the start, and nobody had
   been willing to wait.
10. A reserve never falls when the demand above it reached it, never rises when it didn't, and never
    moves past that demand. Between two classes of the same value, it rises only as far as the
    reserve before it pushes it.
11. Reserves move only if that pays in the periods that are remembered, by the rule in README.md. So
    room that has been paying for a large request isn't whittled away until that request no longer
    fits. They never stay put when it would pay to move them all as far toward the period's demand
    as rule 10 allows, or to lower to that demand just those that are above it. The move that's made
    pays at least as well as both.
12. In a period of up to 1,000 requests, what any reserves are judged to earn is exactly what a
    planner with those reserves would have earned. Equal requests in a row from one class count as
    one.
13. The value reported as lost is what the best choice of that period's requests would have earned,
    less what was earned. If it's a range, the true loss is inside it.
14. A planner that's saved is loaded as the same planner, with its numbers, list, cancellations and
    changes. The size of its memory has a limit, and every earlier saved form still loads.
15. No call panics or loops forever.

## Other rules
**Setting up and asking**
- Values are whole numbers of at least 1, and the capacity times the highest has to fit in an Int.
  Two classes may have the same value, and then the one that's listed first ranks higher.
- A request for 0 is accepted.
- Each `request` or `book` that succeeds uses one number, even if it's declined.
- A request can be changed any number of times, even to 0 or to what it has, and can still be
  cancelled. A refused raise doesn't wait.
- A cancelled request stays in `requests`, marked as cancelled, until the period closes.
- A change that's wrong in several ways fails for the first of these: its number, a request that
  isn't accepted, a negative amount, and no room.
- Once about 9.15 x 10^18 numbers have been given, the next close starts again from 1.
- A later version may add fields with defaults to a public record, so a pattern on one needs a `..`.

**Learning**
- Reserves are tried in order, each both alone and with the later ones moving along. Each is tried
  at 17 evenly spaced levels, rounded down to the most that whole requests from above would have
  needed in any remembered period. So a load of 800 gets 800 or nothing. Rule 11's two moves are
  tried last, with no rounding.
- With starting reserves, each period that the memory still lacks counts against a move, as if the
  room would have been sold to the class that it's taken from.
- Demand reaches a reserve even if it can't use it. With two valuable requests for 6 in every period
  and a capacity of 10, a new planner holds 6, but one that starts at 10 stays at 10.
- If several levels would pay equally well, a reserve that moves takes the highest that was tried.
- If the search's rounded move pays just as well as one of rule 11's two moves, it's kept. So for
  one cheap request for 5 and two valuable ones for 6, in a capacity of 10, the planner holds 6 and
  not 10. If the two moves pay more, and tie with each other, all reserves go toward the demand.
- A period with no requests is remembered like any other, so don't close one for a day off.
- A period that's over rule 12's limit is summarized. Small requests that come together, up to 1/50
  of the capacity in all, are evened out within each class and replayed cheapest first. A class's
  small requests are kept until they could fill the capacity, and so are its larger ones, each
  counted as that 1/50. In a capacity under 100, that share is one unit.

**Loading**
- Saved form 1 has `carries` and `divisor`, and no past periods. Its reserves are trusted like
  starting ones, unless its `divisor` is 1, as a new planner's was.
- Forms 1 and 2 are from before requests had numbers, so their open period's are numbered from 1.
- Loading refuses a saved planner whose decisions don't follow from its reserves, its requests, its
  cancellations and its changes, in the order that they came.
