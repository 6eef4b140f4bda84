# Reviews
The three bugs below have since been fixed, apart from periods over README.md's limit of 1,000
requests. The owner has settled the questions by leaving the behavior as it is.

## 2027-01-09, of 7a0d25f
One bug was found, in the learning. None was found in decisions, changes, reports or saving.

### Bug: after many requests from one class, it learns the wrong reserve and keeps it
Each planner is new, with the default options, and values of 90 and 20 unless they're given.
Requests come in the order written, and nothing is cancelled, changed or willing to wait.

**It never holds room for a load that's crowded out in every period.** The capacity is 10. In every
period, class 1 makes ten requests for 6 and one for 4, and then class 0 asks for 4.
- Right: a reserve of [4], and 480 earned in each period after the first. That level pays in every
  period, so SPEC.md and README.md's rule both have the reserve move there. With nine requests for 6
  in place of ten, it does. The tenth is declined whatever the reserve, so it shouldn't matter.
- Seen: period 300 still reports reserves of [0], 200 earned and 280 lost.

The same happens with these, each run for 300 periods:

| Capacity | Every period | Right | Seen |
|-|-|-|-|
| 24,000 | Class 1 makes 200 requests, drawn evenly from 500 to 10,000 and passed in largest first. Class 0 asks for 3,000. | [3000], and about 689,000. It learns that reserve if they aren't sorted. | [0], and about 479,000 |
| 1,000 | Class 1 makes ten requests for 100. Class 0 makes 50 for 600, and one for 400. | [1000] and 90,000, as with 49 requests | [600] and 62,000 |
| 1,000, with values of 9,000 and 20 | Class 1 makes 143 requests for 7, and six for 1. Class 0 asks for 5. | [5] and 64,900, as with 142 requests | [0] and 20,000 |

**It also holds room that doesn't pay.** The capacity is 1,000. In every period, class 1 makes fifty
requests for 600 and one for 400. In every sixth, class 0 then asks for 1,000.
- Right: [0], and 20,000 a period, as with 49 requests for 600. Rule 10 in NOTES.md says that
  reserves move only if that pays.
- Seen: the sixth close moves the reserve to [1000], and it's still there after 720 periods. That
  earns 15,000 a period, a quarter less than holding nothing.

NOTES.md says that periods are remembered in short, and README.md that a replay is "approximate".
But here the same demand comes round again and again, and the error is 25% to 69% of the earnings.

### For the owner to decide
These follow from rules that are written down, but could hurt a user. The capacity is 10 and the
values are 90 and 20, unless they're given.
1. **A reserve that valuable raises rely on is given up, and `lost` hides it.** Start with a reserve
   of 4. Each day class 0 books 1, and class 1 makes ten requests for 1. On two days in three, class
   0 then raises its booking to 4. That earns 390 a day. The raise counts as if it had come first,
   so the reserve looks needless, and close 75 lowers it to 1. Every raise is then refused, and
   isn't demand, so day 200 still reports [1], 270 earned and 0 lost. A new planner never learns to
   hold room for raises either. Should a refused raise count? This bears on NOTES.md's first open
   question.
2. **Cheap bookings that are given up late crowd out valuable ones for good.** Each day class 1
   books 6 and 4, class 0 is declined 4, and the cheap 4 is then cancelled or changed to 0. Day 200
   reports [0], 120 earned and 360 lost. A reserve of 4 would earn 480.
3. **The learning ignores the waiting list.** Each day class 1 makes ten requests for 1 that may
   wait, and every sixth day class 0 then asks for 8. It holds nothing, and earns 200 a day. Holding
   8 would earn 293, since the close sells unused room to the list.
4. **A starting reserve that's too high can stay for good.** With ten cheap requests for 1 and then
   two valuable ones for 6, a planner that starts at 10 earns 540 a day, and a new one 620.
5. **README.md's two worst cases are as it says.** The rare load earns 27% of what holding nothing
   would, and the short season 67%.
6. **A saved file that has lost `first_number` loads as an older form.** Numbers are then given out
   again, so a late cancellation could hit somebody else's booking. It takes an edited file.

### What was tried
- About 100,000 drawn bookings, cancellations, changes, reloads and closes, with 1 to 5 classes,
  tied values and capacities from 0 to 10^15, against a separate model. Every answer and loss
  agreed, and the reserves matched those of a planner that was told only the final amounts.
- 300 files from each of the three earlier versions, written by that version's own code. All loaded,
  with the same room for each class. A file cut short at any byte, or doubled, was refused.
- The largest and smallest Ints, and README.md's three examples. Nothing went wrong.
- 2,500 short repeating patterns of demand, against the best fixed reserves. The worst, at 50%, had
  classes of equal value, between which nothing is held. One earned less than holding nothing (92%).
- Speed. A close of a million different amounts took 0.2 s. With the memory full, one took under 2 s
  with 100 classes and 1,000 requests, and with 30 classes and 100,000 (which saves as 49 MB).

## 2027-01-09, second review, of fa43392
The code is as it was above, so that bug is still open. Two more were found, both in the learning,
and neither needs more than four requests in a period. Each planner is new, with the default
options, unless others are given. Requests come in the order written, and nothing is cancelled,
changed or willing to wait.

### Bug 1: with three classes, reserves outlive their demand, and it can earn nothing for good
The capacity is 10, and the values are 90, 50 and 20. In period 1, class 2 asks for 4, class 1 for
5 and class 0 for 5, and the close sets reserves of [5, 10]. In every later period, the only request
is class 2's, for 7.
- Right: the reserves fall to at most [3, 3], and it earns 140 a period. SPEC.md has each reserve
  move by whether the demand above it reached it, and no demand above either ever comes again. From
  period 101, it doesn't even remember any.
- Seen: all 2,000 requests are declined as `reserved`, with the whole capacity unused. Period 2,001
  still reports [5, 10], 0 earned and 140 lost.

With five such periods first, it's the same at a `steadiness` of 1, 5, 50 or 250. If class 2 then
asks for 5 in place of 7, it's accepted from period 16. Starting reserves of [5, 8] get stuck too,
against a daily request for 8.

**Ordinary freight runs into it.** The capacity is 24,000, with the same values. In every period,
class 2 offers 1 to 3 full loads of 20,000 to 24,000. For the first 60, class 1 then makes 2 to 6
requests and class 0 makes 1 to 4, each for 1,000 to 5,000. All are drawn evenly. In 36 of 100 runs,
the truck went empty in every one of the 1,000 periods after that season, and lost about 450,000 in
each. One was left at [5946, 15612].

**It can also fail to hold room for a class that's crowded out in every period.** The capacity is
10, with the same values. For five periods, class 2 asks for 7 and class 0 for 4, which gives
[4, 4]. From then on, class 2 asks for 3 and class 1 for 9.
- Right: [0, 9] and 450 a period, which a new planner learns at its first close.
- Seen: period 2,005 still reports [4, 4], 60 earned and 390 lost.

README.md says in what order reserves are tried, but warns of none of this. Its worst cases are
about demand that's hard to foresee, and here every period is like the last.

### Bug 2: two small requests in a row can make it keep the wrong reserve for good
The capacity is 1,000, and there are two classes. NOTES.md says that small requests are evened out
and replayed cheapest first. But README.md warns only of "a replay of many requests", and says that
in a short period a replay earns what a planner would have. These periods are short.

**It holds room that's just too little for the load.** The values are 90 and 20. In every period,
class 1 asks for 185, 15 and 1. Class 0 then asks for 800 in period 1, and for 805 in all the rest.
- Right: a reserve of [805] from the second close, and 76,170 a period, as a new planner gets. If
  the request for 1 is left out from period 2 on, it does move to [805]. That request is declined,
  so it shouldn't matter.
- Seen: the load is declined 2,000 times running. Period 2,001 still reports [800], 4,000 earned
  and 72,170 lost.

**It never holds room that pays in every period.** The values are 9,000 and 20. In every period,
class 1 asks for 985, 15 and 1, and class 0 for 5.
- Right: [5] and 64,720. Without the request for 1, it learns [5] at the first close.
- Seen: period 300 still reports [0], 20,000 earned and 44,720 lost.

**It holds room that has never paid,** against rule 10 in NOTES.md. The values are 9,000 and 20. In
odd periods, class 1 asks for 990, class 0 for 10 and class 1 for 10. In even ones, class 1 asks for
1,000.
- Right: [0], which loses nothing in either kind of period.
- Seen: the first close reports 0 lost, and still moves to [10]. The load of 1,000 is then declined
  as `reserved` in every even period, up to period 300, which loses 20,000 each time.

### For the owner to decide
1. **Is a close of several seconds all right with very many classes?** With 100 classes and 10,000
   requests for 1 to 4, the 12th close took 1.3 s and the 36th 4.2 s. It grows until the memory is
   full, at 100 periods. README.md's times stop at 30 classes.
2. **Each change costs more as the period and the classes grow, even if nobody waits.** Changing
   each of a million requests once took 2 s with 3 classes and 15 s with 26. Saving and loading
   that period took as long again.

### What was tried
- 8,000 changes from one repeating pattern to another, with 3 or 4 classes, against the best
  reserves that rule 6 allows. 101 were stuck below that after 250 periods, and 32 of those earned
  nothing. None of 4,000 patterns that never changed was stuck.
- 200 changes of season with two classes and drawn loads. Over the last 200 periods, it earned 99%
  of what the best fixed reserve did on average, and 81% at worst.
- Hindsight with up to 500,000 patterned amounts, and capacities that can't quite be filled. No
  close took much over 0.1 s, and no range was wider than 0.002% of the best value.
- Copies of a planner that then go different ways, several planners saved inside one record, a file
  with a field given twice, and demo/main.stet. Nothing went wrong.
