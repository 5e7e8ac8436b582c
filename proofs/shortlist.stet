// Why the streaks that are kept are the ones that the least total and the count call for.

part of streaks

// Whether these are in order, and none is empty.
spec fn are_apart(streaks: [Streak]) -> Bool {
  are_in_order(streaks) and every streak in streaks { streak.start < streak.end }
}

spec fn is_shortlist(offered: [Streak], count: Int, best: [Streak]) -> Bool {
  are_best(offered, count, best)
    and is_heap(best, is_worse)
    and best.all_distinct(streak => streak.start)
}

// Whether the streaks that are kept, in one list or the other, are the right ones of those offered.
spec fn is_chosen(offered: [Streak], limits: Limits, settled: [Streak], best: [Streak]) -> Bool {
  strong = reaching(offered, limits.least_total)
  if limits.count is some(count) {
    settled == [] and is_shortlist(strong, count, best)
  } else {
    settled == strong and best == []
  }
}

proof fn sorted_best_are_choice(
  all: [Streak],
  limits: Limits,
  count: Int,
  best: [Streak],
  kept: [Streak],
) {
  require limits.count is some(given) and given == count
  require are_apart(all),
    is_shortlist(reaching(all, limits.least_total), count, best),
    is_permutation(kept, best)
  require every later in 0..kept.size {
    every earlier in 0..later { kept[earlier].start <= kept[later].start }
  }

  claim is_choice(all, limits, kept)

  prove every streak in kept { all.has(streak) }
}

proof fn is_limited_by(all: AllStreaks, heights: [Int], limits: Limits, kept: [Streak]) {
  require is_allowed_answer(heights, limits.dip, all.list), is_choice(all.list, limits, kept)
  claim is_limited_answer(heights, limits, kept)
}
