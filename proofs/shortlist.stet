// Why the streaks that are kept are the ones that the least total and the count call for.

part of streaks

// Whether these are in order, and none is empty.
spec fn are_apart(streaks: [Streak]) -> Bool {
  are_in_order(streaks) and every streak in streaks { streak.start < streak.end }
}

spec fn is_shortlist(offered: [Streak], count: Int, best: [Streak]) -> Bool {
  are_best(offered, count, best)
    and is_heap(best, is_worse)
    and best.all_distinct(streak => streak.start)
}
