// Says what the right answer is under limits, in the terms of answer.stet. Nothing here is
// compiled.

part of streaks

// Whether kept is what the least total and then the count leave of all the streaks.
pub spec fn is_choice(all: [Streak], limits: Limits, kept: [Streak]) -> Bool {
  strong = reaching(all, limits.least_total)
  if limits.count is some(count) {
    are_best(strong, count, kept) and are_in_order(kept)
  } else {
    kept == strong
  }
}

pub spec fn reaching(all: [Streak], least_total: Int) -> [Streak] {
  all.filter(streak => streak.total >= least_total)
}

// A streak is left out only if the count is used up by streaks that all outrank it.
pub spec fn are_best(all: [Streak], count: Int, kept: [Streak]) -> Bool {
  kept.size <= count and (every streak in kept { all.has(streak) }) and every streak in all {
    kept.has(streak) or (kept.size == count and every other in kept { outranks(other, streak) })
  }
}

pub spec fn outranks(a: Streak, b: Streak) -> Bool {
  a.total > b.total or (a.total == b.total and a.start < b.start)
}
