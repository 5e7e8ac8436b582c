// The promises of a search with limits, put in plain sums of the scores, and proved of real calls.

part of proved

pub fn find_limited_in_scores(scores: [Int], limits: Limits) -> List<Streak> {
  spec all = slow_method(scores, limits.dip, 0, scores.size)

  claim never panics
  claim terminates

  claim if succeeds { is_limited_slow_method(scores, limits, result) }

  // With only a dip limit, they're exactly the slow method's.
  claim if succeeds and limits.least_total <= 1 and limits.count is none {
    as_stretches(result) == all
  }

  // Whatever the limits, each is a true streak, and none contains too deep a dip.
  claim if succeeds {
    every streak in result {
      is_high_scoring(scores, streak)
        and not dips_too_deep(scores, limits.dip, streak.start, streak.end)
    }
  }

  // No streak that's left out totals more than one that's kept.
  claim if succeeds {
    every left in all {
      as_stretches(result).has(left) or every kept in result { left.total <= kept.total }
    }
  }

  // If any streak is kept, a best allowed stretch of the whole sequence is.
  claim if succeeds and result.size > 0 {
    any streak in result {
      is_unbeaten_within(scores, limits.dip, scores.size, streak.total)
    }
  }

  // It fails only if an allowed stretch has a total that it couldn't return, and it names the first
  // item at which one ends.
  claim succeeds == is_unbeaten_within(scores, limits.dip, scores.size, Int.max_value())
  claim if fails Overflow(overflow) {
    overflow.position < scores.size
      and is_unbeaten_within(scores, limits.dip, overflow.position, Int.max_value())
      and not is_unbeaten_within(scores, limits.dip, overflow.position + 1, Int.max_value())
  }

  prove scores.map(score => score) == scores
  proof totals_are_climbs(scores)
  proof all_allowed_unless_too_deep(scores, limits.dip)
  found = streaks.find_limited(scores, score => score, limits)
  proof limited_agrees(scores, limits, found)
  proof best_is_kept(scores, limits, found)
  found
}

// Whether kept is what the least total and the count leave of the slow method's streaks: in order,
// unaltered, and missing one that reaches the least total only if the count went to better ones.
spec fn is_limited_slow_method(scores: [Int], limits: Limits, kept: [Streak]) -> Bool {
  all = slow_method(scores, limits.dip, 0, scores.size)
  (every later in 0..kept.size {
    every earlier in 0..later { kept[earlier].end <= kept[later].start }
  })
    and (every each in as_stretches(kept) { all.has(each) and each.total >= limits.least_total })
    and (if limits.count is some(count) { kept.size <= count })
    and every left in all {
      if left.total >= limits.least_total and not as_stretches(kept).has(left) {
        limits.count is some(count) and kept.size == count and every each in kept {
          each.total > left.total or (each.total == left.total and each.start < left.start)
        }
      }
    }
}

// No allowed stretch of the first size scores totals more than this.
spec fn is_unbeaten_within(scores: [Int], dip: Int?, size: Int, total: Int) -> Bool {
  size <= scores.size and every end in 0..size + 1 {
    every start in 0..end {
      dips_too_deep(scores, dip, start, end) or scores[start..end].sum() <= total
    }
  }
}

// However the scores are fed in, singly or in runs, and the streaks taken, they're the same as
// passing the accepted items all at once. This returns those items' scores, and both answers.
pub fn feed_with_limits(steps: [Step], limits: Limits) -> (List<Int>, List<Streak>, List<Streak>) {
  claim succeeds and result.1 == result.2
  claim if succeeds { is_limited_slow_method(result.0, limits, result.1) }

  var finder = LimitedFinder.new(limits), accepted = List<Int>(), found = List<Streak>()
  for step in steps {
    invariant finder.scores == accepted
      and finder.taken == found
      and identical(finder.limits, limits)

    // So passing the accepted scores all at once can't fail.
    invariant every end in 0..accepted.size + 1 {
      not overflows_within(heights_of(accepted), limits.dip, end)
    }

    match step {
      :push(score) => {
        finder.push(score) catch _ { continue }
        accepted.push(score)
      }
      :push_run(score, length) => {
        finder.push_run(score, length) catch _ { continue }
        spec before = accepted
        accepted.grow_by(length, score)
        proof still_fits(before, repeated(score, length), limits.dip)
      }
      :take_settled => found.append(finder.take_settled())
    }
  }

  found.append(finder.finish())
  at_once = streaks.find_limited(accepted, score => score, limits)
  proof has_one_answer(accepted, limits, found, at_once)
  proof limited_agrees(accepted, limits, found)
  (accepted, found, at_once)
}

// The terms for a plain search are those for a limited one, with no dip limit.
pub proof fn plain_is_no_dip_limit(heights: [Int], found: [Streak], point: Int) {
  claim is_answer(heights, found) == is_allowed_answer(heights, none, found)
  claim overflows_at(heights, point) == overflows_within(heights, none, point)
  claim first_overflows_at(heights, point) == first_overflows_within(heights, none, point)
  claim is_refused(heights, point) == is_refused_within(heights, none, point)
  claim is_lowest(heights, point) == settles_at(heights, none, point)
  claim if heights.size > 0 { last_lowest(heights) == last_settling(heights, none) }
}

proof fn still_fits(scores: [Int], more: [Int], dip: Int?) {
  spec heights = heights_of(scores)
  spec after = heights_of(scores + more)

  require every end in 0..heights.size { not overflows_within(heights, dip, end) }
  require every at in scores.size..scores.size + more.size { not is_refused_within(after, dip, at) }

  claim every end in 0..after.size { not overflows_within(after, dip, end) } by {
    heights_of_prefix(scores + more, scores.size)
  }
}

proof fn all_allowed_unless_too_deep(scores: [Int], dip: Int?) {
  claim every end in 0..scores.size + 1 {
    every start in 0..end {
      is_allowed(heights_of(scores), dip, start, end) == not dips_too_deep(scores, dip, start, end)
    }
  } by {
    allowed_unless_too_deep(scores, dip, start, end)
  }
}

proof fn limited_agrees(scores: [Int], limits: Limits, kept: [Streak]) {
  require is_limited_answer(heights_of(scores), limits, kept)

  spec heights = heights_of(scores)
  spec slow = slow_method(scores, limits.dip, 0, scores.size)
  claim is_limited_slow_method(scores, limits, kept)
  claim if limits.least_total <= 1 and limits.count is none { as_stretches(kept) == slow }
  claim every streak in kept {
    rises(heights, streak.start, streak.end)
      and streak.total == heights[streak.end] - heights[streak.start]
      and is_allowed(heights, limits.dip, streak.start, streak.end)
  }

  prove every all: AllStreaks {
    if is_allowed_answer(heights, limits.dip, all.list) and is_choice(all.list, limits, kept) {
      is_limited_slow_method(scores, limits, kept)
        and (if limits.least_total <= 1 and limits.count is none { as_stretches(kept) == slow })
        and every streak in kept { all.list.has(streak) }
    }
  } by {
    choice_agrees(scores, limits, all.list, kept)
  }
}

proof fn choice_agrees(scores: [Int], limits: Limits, all: [Streak], kept: [Streak]) {
  require is_allowed_answer(heights_of(scores), limits.dip, all), is_choice(all, limits, kept)
  claim is_limited_slow_method(scores, limits, kept)
  claim if limits.least_total <= 1 and limits.count is none {
    as_stretches(kept) == slow_method(scores, limits.dip, 0, scores.size)
  }

  claim every streak in kept { all.has(streak) }

  agrees_with_slow_method(scores, limits.dip, all)
  if limits.least_total <= 1 {
    filter_all(all, streak => streak.total >= limits.least_total)
  }

  prove are_in_order(kept)
  prove every streak in kept { all.has(streak) and streak.total >= limits.least_total }
  prove every streak in all {
    if streak.total >= limits.least_total { reaching(all, limits.least_total).has(streak) }
  }
}

proof fn best_is_kept(scores: [Int], limits: Limits, kept: [Streak]) {
  require is_limited_slow_method(scores, limits, kept)
  claim if kept.size > 0 {
    any streak in kept {
      is_unbeaten_within(scores, limits.dip, scores.size, streak.total)
    }
  }

  if kept.size > 0 {
    all = slow_method(scores, limits.dip, 0, scores.size)
    best = best_stretch(scores, limits.dip, 0, scores.size)
    prove all.has(as_stretches(kept)[0])
    prove all[slow_method(scores, limits.dip, 0, best.start).size] == best
    prove any streak in kept { streak.total >= best.total }
  }
}

proof fn has_one_answer(scores: [Int], limits: Limits, first: [Streak], second: [Streak]) {
  spec heights = heights_of(scores)

  require is_limited_answer(heights, limits, first), is_limited_answer(heights, limits, second)

  claim first == second

  prove every one: AllStreaks {
    every other: AllStreaks {
      if is_allowed_answer(heights, limits.dip, one.list)
          and is_choice(one.list, limits, first)
          and is_allowed_answer(heights, limits.dip, other.list)
          and is_choice(other.list, limits, second) {
        first == second
      }
    }
  } by {
    agrees_with_slow_method(scores, limits.dip, one.list)
    agrees_with_slow_method(scores, limits.dip, other.list)
    has_one_choice(one.list, limits, first, second)
  }
}

proof fn has_one_choice(all: [Streak], limits: Limits, first: [Streak], second: [Streak]) {
  require is_choice(all, limits, first), is_choice(all, limits, second)
  require every streak in all { streak.start < streak.end }
  claim first == second

  if limits.count is some(count) {
    strong = reaching(all, limits.least_total)
    best_are_shared(strong, count, first, second)
    best_are_shared(strong, count, second, first)
  }
}

// If second lacked one of first's, its own would all outrank that one, and so be in first too.
proof fn best_are_shared(all: [Streak], count: Int, first: [Streak], second: [Streak]) {
  require are_best(all, count, first), are_best(all, count, second), are_in_order(second)
  require every streak in all { streak.start < streak.end }
  claim every streak in first { second.has(streak) }

  if first.first_where(streak => not second.has(streak)) is some(missing) {
    pigeonhole(second, streak => streak, first)
  }
}
