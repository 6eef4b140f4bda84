# Notes

## Open questions
- **May a reserve fall when the demand above reaches it, but can't use it?** I kept the spec's rule
  that it may not. So with two valuable requests for 6 in every period and a capacity of 10, a new
  planner holds 6, but one that starts at 10, or was saved there, stays at 10. Counting only the
  requests that fit together as demand would free it.
- **How long does "has been paying" last?** I took it to mean the periods that are remembered. Room
  for demand that comes less often than that is given up, as if the demand had stopped.
- **May `steadiness` stop mattering above 250?** I took it that it may, since a saved planner would
  otherwise grow for as long as a huge steadiness let it.

## Rules that must always hold
1. The amounts accepted in a period never add up to more than the capacity.
2. Reserves are whole numbers from 0 to the capacity, and each includes the one before it.
3. If a request would be accepted, the same request from a more valuable class would be too.
4. Reserves, and the rest of what was learned, change only when a period closes. The capacity, the
   values and the options never change.
5. Cheaper classes never take room that's held for better ones, and a request is declined only if
   it would do that or doesn't fit.
6. A reserve never falls when the demand above it reached it, never rises when it didn't, and never
   moves past that demand. Between two classes of the same value, it rises only as far as the
   reserve before it pushes it.
7. The value reported as lost is what the best choice of that period's requests would have earned,
   less what was earned. If it's a range, the true loss is inside it.
8. A planner that's saved is loaded as the same planner.
9. No call panics or loops forever.
10. Reserves move only if that pays, by the rule in README.md. So room that has been paying for a
    large request isn't whittled away until that request no longer fits.

## Other rules
- A request that's larger than the whole capacity is declined, and counts neither as demand nor in
  hindsight, since no reserve could have made room for it.
- A request for 0 is accepted.
- Values are whole numbers of at least 1, and the capacity times the highest has to fit in an Int.
  Two classes may have the same value, and then the one that's listed first ranks higher.
- Demand that equals a reserve leaves it where it is.
- If several levels would pay equally well, a reserve that moves takes the highest that was tried.
- A period with no requests is remembered like any other, so don't close one for a day off.
- A period is remembered in short. Small requests that come together, up to 1/50 of the capacity in
  all, are evened out within each class and replayed cheapest first. A class's small requests are
  kept until they could fill the capacity, and so are its larger ones, each counted as that 1/50.
  In a capacity under 100, that share is one unit.
- A planner that was saved without any past periods, in the form with `carries` and `divisor`, has
  its reserves trusted like starting ones, unless its `divisor` is 1, as a new planner's was.
- Loading refuses a saved planner whose decisions don't follow from its reserves and requests.
