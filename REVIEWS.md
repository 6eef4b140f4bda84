# Reviews

## 2027-01-09, of 7a0d25f
One bug was found, in the learning. None was found in decisions, changes, reports or saving.

### Bug: after many requests from one class, it learns the wrong reserve and keeps it
Each planner is new, with the default options, and values of 90 and 20 unless they're given.
Requests come in the order written, and nothing is cancelled, changed or willing to wait.

**It never holds room for a load that's crowded out in every period.** The capacity is 10. In every
period, class 1 makes ten requests for 6 and one for 4, and then class 0 asks for 4.
- Right: a reserve of [4], and 480 earned in each period after the first. That level pays in every
  period, so SPEC.md and README.md's rule both have the reserve move there. With nine requests for 6
  in place of ten, it does. The tenth is declined whatever the reserve, so it shouldn't matter.
- Seen: period 300 still reports reserves of [0], 200 earned and 280 lost.

The same happens with these, each run for 300 periods:

| Capacity | Every period | Right | Seen |
|-|-|-|-|
| 24,000 | Class 1 makes 200 requests, drawn evenly from 500 to 10,000 and passed in largest first. Class 0 asks for 3,000. | [3000], and about 689,000. It learns that reserve if they aren't sorted. | [0], and about 479,000 |
| 1,000 | Class 1 makes ten requests for 100. Class 0 makes 50 for 600, and one for 400. | [1000] and 90,000, as with 49 requests | [600] and 62,000 |
| 1,000, with values of 9,000 and 20 | Class 1 makes 143 requests for 7, and six for 1. Class 0 asks for 5. | [5] and 64,900, as with 142 requests | [0] and 20,000 |

**It also holds room that doesn't pay.** The capacity is 1,000. In every period, class 1 makes fifty
requests for 600 and one for 400. In every sixth, class 0 then asks for 1,000.
- Right: [0], and 20,000 a period, as with 49 requests for 600. Rule 10 in NOTES.md says that
  reserves move only if that pays.
- Seen: the sixth close moves the reserve to [1000], and it's still there after 720 periods. That
  earns 15,000 a period, a quarter less than holding nothing.

NOTES.md says that periods are remembered in short, and README.md that a replay is "approximate".
But here the same demand comes round again and again, and the error is 25% to 69% of the earnings.

### For the owner to decide
These follow from rules that are written down, but could hurt a user. The capacity is 10 and the
values are 90 and 20, unless they're given.
1. **A reserve that valuable raises rely on is given up, and `lost` hides it.** Start with a reserve
   of 4. Each day class 0 books 1, and class 1 makes ten requests for 1. On two days in three, class
   0 then raises its booking to 4. That earns 390 a day. The raise counts as if it had come first,
   so the reserve looks needless, and close 75 lowers it to 1. Every raise is then refused, and
   isn't demand, so day 200 still reports [1], 270 earned and 0 lost. A new planner never learns to
   hold room for raises either. Should a refused raise count? This bears on NOTES.md's first open
   question.
2. **Cheap bookings that are given up late crowd out valuable ones for good.** Each day class 1
   books 6 and 4, class 0 is declined 4, and the cheap 4 is then cancelled or changed to 0. Day 200
   reports [0], 120 earned and 360 lost. A reserve of 4 would earn 480.
3. **The learning ignores the waiting list.** Each day class 1 makes ten requests for 1 that may
   wait, and every sixth day class 0 then asks for 8. It holds nothing, and earns 200 a day. Holding
   8 would earn 293, since the close sells unused room to the list.
4. **A starting reserve that's too high can stay for good.** With ten cheap requests for 1 and then
   two valuable ones for 6, a planner that starts at 10 earns 540 a day, and a new one 620.
5. **README.md's two worst cases are as it says.** The rare load earns 27% of what holding nothing
   would, and the short season 67%.
6. **A saved file that has lost `first_number` loads as an older form.** Numbers are then given out
   again, so a late cancellation could hit somebody else's booking. It takes an edited file.

### What was tried
- About 100,000 drawn bookings, cancellations, changes, reloads and closes, with 1 to 5 classes,
  tied values and capacities from 0 to 10^15, against a separate model. Every answer and loss
  agreed, and the reserves matched those of a planner that was told only the final amounts.
- 300 files from each of the three earlier versions, written by that version's own code. All loaded,
  with the same room for each class. A file cut short at any byte, or doubled, was refused.
- The largest and smallest Ints, and README.md's three examples. Nothing went wrong.
- 2,500 short repeating patterns of demand, against the best fixed reserves. The worst, at 50%, had
  classes of equal value, between which nothing is held. One earned less than holding nothing (92%).
- Speed. A close of a million different amounts took 0.2 s. With the memory full, one took under 2 s
  with 100 classes and 1,000 requests, and with 30 classes and 100,000 (which saves as 49 MB).
