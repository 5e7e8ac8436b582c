# Notes

## Open questions
None.

## Rules that must always hold
1. The streaks come in order and never overlap, and each has its true total, which is positive.
2. Trimming either end of a streak would lower its total.
3. No streak is missed or cut short: the answer is the slow method's, which takes the best stretch,
   the shortest on ties, and repeats on either side.
4. If any item scores above zero, a best stretch of the whole sequence is among the streaks.
5. A total or a position never wraps around, and a sequence is refused only if one of them is too
   large to return.
6. Feeding items in gradually gives the same streaks as passing them all at once.
7. Time and memory are linear in the number of items, whatever their scores.
8. No call panics or loops forever, and a caller can prove that a streak's items are in range.
9. `take_settled` hands over every streak up to the running total's last lowest point, and no other.
   A Finder keeps nothing of those.
10. An `Overflow` names the first item that can't be accepted, and a refused score changes nothing.
