# Notes

## Open questions
None.

## Rules that must always hold
A stretch is *allowed* unless some stretch within it loses more than the dip limit. With no dip
limit, every stretch is. A *run* that's fed in is a score and a length, and stands for that many
items with that score.
1. The streaks come in order and never overlap, and each has its true total, which is positive.
2. Trimming either end of a streak would lower its total.
3. No streak is missed or cut short: they're the slow method's, which takes the best allowed stretch,
   the shortest on ties, and repeats on either side. So none contains a dip deeper than the limit.
4. The least total and then the count only choose among those streaks, and never alter one. They keep
   as many as they can, and none that's left out totals more than one that's kept. The earlier wins
   a tie.
5. If any item scores above zero, a best allowed stretch of the whole sequence is among the streaks,
   unless the least total or the count leaves none at all.
6. A total or a position never wraps around. A score is refused only if it ends an allowed stretch
   whose total is too large to return, or its position is, and a run only if one of its items would
   be. The least total and the count make no difference to that.
7. With the same limits, feeding items in gradually gives the same streaks as passing them all at
   once, whenever they're taken.
8. Time is linear in the number of items, whatever their scores, the dip limit and the least total.
   A count may add a factor of its logarithm.
9. Memory follows what's kept and the longest wait to settle, even when the items come all at once.
   A settled streak that misses the least total is forgotten at once. With a count, the settled
   streaks that are remembered stay in proportion to it, and a huge count costs nothing in advance.
10. No call panics or loops forever, and a caller can prove that a streak's items are in range.
11. Streaks settle as soon as no allowed stretch that ends at the latest item has a positive total.
    `take_settled` hands over exactly the settled ones that reach the least total, and a finder keeps
    no record of those. With a count it hands over none, and they all come at the finish.
12. An `Overflow` names the first item that can't be accepted, even within a run. A refused score or
    run changes nothing, and takes no position, even if the run's first items would have fit. A run
    of zeros can take its place, unless the positions have run out.
13. Limits are fixed when a search starts. A negative dip limit or count is refused before any item
    is scored.
14. A program that gives no limits builds, answers and runs as it did before there were any. So does
    one that feeds no runs. A caller that's proved or released stays so, with no change to its text.
15. Feeding a run gives the same streaks as feeding its items one at a time, with any limits and
    whenever they're taken. Positions count items, and not calls.
16. A run costs as much time and memory as a single score, whatever its length.
17. A run of length 0 adds nothing. A negative length is refused with an error.
18. A *careful caller* rules out every panic, feeds a score for each of its items, takes the settled
    streaks after each, and slices its items by every streak. It passes an ordinary proof with no
    hint, and is released, even if it pushes within a branch or after a refused score. So does one
    that feeds each score as a run of length 1, with or without limits.

## Other rules
- A streak that only an overflowing score could change waits to settle like any other.
