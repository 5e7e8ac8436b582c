# Notes

## Open questions
SPEC.md leaves these to the builder. Each says what happens today, and what the other choice is.
1. Should a refused score take up a position? It doesn't, so a caller who skips it and carries on
   gets later positions that are one short. Counting it as 0 would keep them in step, but a failed
   `push` would then change the Finder.
2. Should a Finder give memory back when its streaks settle? It keeps the room for reuse: about
   40 MB after a wait with a million open streaks. Freeing it would cost allocations after each wait.
3. Should a streak be handed over early if only an overflowing score could change it? It waits for
   the lowest point like any other, as after the largest Int and then -1. It's late, but never wrong.

## Rules that must always hold
1. The streaks come in order and never overlap, and each has its true total, which is positive.
2. Trimming either end of a streak would lower its total.
3. No streak is missed or cut short: the answer is the slow method's, which takes the best stretch,
   the shortest on ties, and repeats on either side.
4. If any item scores above zero, a best stretch of the whole sequence is among the streaks.
5. A total or a position never wraps around, and a sequence is refused only if one of them is too
   large to return.
6. Feeding items in gradually gives the same streaks as passing them all at once.
7. Time and memory are linear in the number of items, whatever their scores.
8. No call panics or loops forever, and a caller can prove that a streak's items are in range.
9. `take_settled` hands over every streak up to the running total's last lowest point, and no other.
   A Finder keeps no record of those.
10. An `Overflow` names the first item that can't be accepted, and a refused score changes nothing.
