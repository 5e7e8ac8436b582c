// Chooses among the streaks that have settled, by the least total and the count.

part of streaks

// Keeps the streaks that the limits allow, in settled or with a count in best, and forgets the
// rest.
fn choose(streaks: [Streak], limits: Limits, edit settled: List<Streak>, edit best: Heap<Streak>) {
  for streak in streaks {
    if streak.total < limits.least_total { continue }
    if limits.count is some(count) { offer(edit best, streak, count) } else { settled.push(streak) }
  }
}

// Adds a streak to the best, in place of the worst one if there are already count of them.
fn offer(edit best: Heap<Streak>, streak: Streak, count: Limit) {
  if best.size < count {
    best.push(streak, is_worse)
  } else if best.peek() is some(worst) and is_worse(worst, streak) {
    best.replace_first(streak, is_worse)
  }
}

// The lower total is worse, and the later streak on a tie.
fn is_worse(a: Streak, b: Streak) -> Bool {
  a.total < b.total or (a.total == b.total and a.start > b.start)
}

fn in_order(take best: Heap<Streak>) -> List<Streak> {
  var streaks = best.into_list()
  streaks.sort_by_int(streak => streak.start)
  streaks
}
