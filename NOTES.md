# Notes

## Open questions
None.

## Rules that must always hold
A stretch is *allowed* unless some stretch within it loses more than the dip limit. With no dip
limit, every stretch is. A *run* is a score and a length, and stands for that many items with that
score.
1. The streaks come in order and never overlap. Each has its true total, which is positive, and
   trimming either end would lower it.
2. No streak is missed or cut short: they're the slow method's, which takes the best allowed stretch,
   the shortest on ties, and repeats on either side. So none contains a dip deeper than the limit.
3. The least total and then the count only choose among those streaks, and never alter one. They keep
   as many as they can, and none that's left out totals more than one that's kept. The earlier wins
   a tie.
4. If any item scores above zero, a best allowed stretch of the whole sequence is among the streaks,
   unless the least total or the count leaves none at all.
5. With the same limits, the streaks are the same whether the items come all at once, one at a time
   or in runs, and whenever they're taken. Positions count items, and not calls, so a run of length 0
   adds nothing.
6. Streaks settle as soon as no allowed stretch that ends at the latest item has a positive total.
   `take_settled` hands over exactly the settled ones that reach the least total, and a finder keeps
   no record of those. With a count it hands over none, and they all come at the finish.
7. A total or a position never wraps around. An item is refused only if it ends an allowed stretch
   whose total is too large to return, or its position is. The least total and the count make no
   difference to that. An `Overflow` names the first such item, even within a run.
8. A run is refused only if one of its items would be, or its length is negative. A refused score or
   run changes nothing, and takes no position, even if the run's first items would have fit. After
   an overflow, a run of zeros can take its place, unless the positions have run out.
9. Limits are fixed when a search starts. A negative dip limit or count is refused before any item
   is scored.
10. Time is linear in the number of scores, whatever they are, and whatever the dip limit and the
    least total. A count may add a factor of its logarithm. A run of any length costs as much time
    and memory as a single score.
11. Memory follows what's kept and the longest wait to settle, even when the items come all at once.
    A settled streak that misses the least total is forgotten at once. With a count, the settled
    streaks that are remembered stay in proportion to it, and a huge count costs nothing in advance.
12. No call panics or loops forever, and a caller can prove that a streak's items are in range.
13. A *careful caller* rules out every panic, feeds either kind of finder at most once for each of
    its items, takes the settled streaks after each, and slices its items by every streak. It passes
    an ordinary proof with no hint, and is released, if its loop is of a kind that README.md lists
    under "Callers that rule out panics". Another loop, such as one that pushes in two separate
    `if`s, may need the hint given there. No range test is added at run time to spare it that.
14. A caller that's proved or released stays so, with no change to its text.

## Other rules
- A streak that only an overflowing score could change waits to settle like any other.
- If the dip limit and the count are both negative, the error names the dip limit.
