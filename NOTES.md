# Notes

## Open questions
- **Should reserves allow for whole requests?** They follow the total of the demand above, as the
  spec says, and that does badly with a few large requests. Take a capacity of 1,000, values of 90
  and 20, plenty of one-unit cheap requests, and one valuable request for 800 in half of the
  periods. Each period without it lowers the reserve a little, so the next one is declined while
  nearly 800 units go unused. That earns 49% of what a fixed reserve of 800 does. In the other
  direction, two valuable requests for 6 in each period hold all of a capacity of 10, though only
  one can fit. The alternative is to move a reserve by what whole requests would have earned, which
  changes rule 6.
- **May a reserve move by what its last unit would have earned?** It rises by the mean value of all
  the demand above, including demand that the reserve before it already covers. Take a capacity of
  100 and values of 900, 20 and 19, where the classes ask for 3 units always, 97 in 60% of periods,
  and 100 always. It holds nearly everything, and earns 86% of what reserves of 3 and 3 do. In a
  model, going by the last unit did better on every kind of demand that was tried. But a reserve
  would sometimes rise although the demand above hadn't reached it, against the spec and rule 6. The
  changes that were tried within rule 6 each made some other kind of demand worse.
- **May hindsight split a request?** I took it that it may not, since the planner can't. That makes
  it a knapsack problem, so a search that runs out of steps reports a range and not one number.
- **Does an early valuable request use up its reserve?** I took it that it does. Otherwise room
  would still be held for a latecomer who has already come.
- **Can capacity differ between periods?** I took it to be fixed. For a new capacity, make a new
  planner and give it starting reserves.

## Rules that must always hold
1. The amounts accepted in a period never add up to more than the capacity.
2. Reserves are whole numbers from 0 to the capacity, and each includes the one before it.
3. If a request would be accepted, the same request from a more valuable class would be too.
4. Reserves, and the rest of what was learned, change only when a period closes. The capacity, the
   values and the options never change.
5. Cheaper classes never take room that's held for better ones, and a request is declined only if
   it would do that or doesn't fit.
6. A reserve never falls when the demand above it reached it, and never rises when it didn't.
   It does move toward that demand, unless the reserve before it is in the way. But between two
   classes of the same value, it rises only as far as the reserve before it pushes it.
7. The value reported as lost is what the best choice of that period's requests would have earned,
   less what was earned. If it's a range, the true loss is inside it.
8. A planner that's saved is loaded as the same planner.
9. No call panics or loops forever.

## Other rules
- A request that's larger than the whole capacity is declined, and counts neither as demand nor in
  hindsight, since no reserve could have made room for it.
- A request for 0 is accepted.
- Values are whole numbers of at least 1, and the capacity times the highest has to fit in an Int.
  Two classes may have the same value, and then the one that's listed first ranks higher.
- Demand that equals a reserve leaves it where it is.
- Nudges of less than a unit add up from one period to the next, so a reserve may not move at once.
- A reserve that's overtaken by the one before it takes that one's place, part of a unit included.
  If the two are only the same whole number, each keeps its own part.
- A period with no requests lowers the reserves like any other, so don't close one for a day off.
- Loading refuses a saved planner whose decisions don't follow from its reserves and requests.
