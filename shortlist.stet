// Chooses among the streaks that have settled, by the least total and the count.

part of streaks

// Keeps the streaks that the limits allow, in settled or with a count in best, and forgets the
// rest. For the proofs, offered is the streaks that came before these.
fn choose(
  streaks: [Streak],
  limits: Limits,
  edit settled: List<Streak>,
  edit best: Heap<Streak>,
  offered: ProofOnly<List<Streak>>,
) {
  spec least = limits.least_total
  spec is_next = are_apart(offered + streaks)

  claim if limits.count is some(count) {
    settled == old settled
      and if is_next and is_shortlist(reaching(offered, least), count, (old best).items()) {
        is_shortlist(reaching(offered + streaks, least), count, best.items())
      }
  } else {
    settled == old settled + reaching(streaks, least) and best.items() == (old best).items()
  }

  claim settled.size + best.size <= old settled.size + old best.size + streaks.size

  for at, streak in streaks {
    invariant settled.size + best.size <= old settled.size + old best.size + at
    invariant if limits.count is some(count) {
      settled == old settled
        and if is_next and is_shortlist(reaching(offered, least), count, (old best).items()) {
          is_shortlist(reaching(offered + streaks[..at], least), count, best.items())
        }
    } else {
      settled == old settled + reaching(streaks[..at], least) and best.items() == (old best).items()
    }

    spec earlier = reaching(offered + streaks[..at], least)

    if streak.total < limits.least_total { continue }
    if limits.count is some(count) {
      offer(edit best, streak, count, proof_only(earlier))
    } else {
      settled.push(streak)
    }
  }
}

// Adds a streak to the best. If there are already count of them, it has to displace the worst.
fn offer(edit best: Heap<Streak>, streak: Streak, count: Limit, offered: ProofOnly<List<Streak>>) {
  claim if is_shortlist(offered, count, (old best).items())
      and every other in offered { other.start < streak.start } {
    is_shortlist(offered + [streak], count, best.items())
  }

  claim best.size <= old best.size + 1

  proof heap_root_is_minimum(best.items(), is_worse)
  if best.size < count {
    best.push(streak, is_worse)
  } else if best.peek() is some(worst) and is_worse(worst, streak) {
    best.replace_first(streak, is_worse)
  }
}

// The lower total is worse, and the later streak on a tie.
fn is_worse(a: Streak, b: Streak) -> Bool {
  a.total < b.total or (a.total == b.total and a.start > b.start)
}

fn in_order(take best: Heap<Streak>) -> List<Streak> {
  claim is_permutation(result, (old best).items())
  claim every later in 0..result.size {
    every earlier in 0..later { result[earlier].start <= result[later].start }
  }

  var streaks = best.into_list()
  streaks.sort_by_int(streak => streak.start)
  streaks
}
