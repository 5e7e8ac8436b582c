// Why a plain Finder, given a cliff for each dip that's too deep, finds the allowed streaks. Here
// heights are those of the caller's scores, and passed are those of the scores that the Finder got.

part of streaks

// Whether the stretches that rise in passed are the allowed ones that rise in heights, with the
// same totals, and the two settle at the same points.
spec fn mirrors(heights: [Int], dip: Int?, passed: [Int]) -> Bool {
  passed.size == heights.size
    and (every end in 0..heights.size {
      every start in 0..end {
        rises(passed, start, end)
            == (rises(heights, start, end) and is_allowed(heights, dip, start, end))
          and if rises(passed, start, end) {
            passed[end] - passed[start] == heights[end] - heights[start]
          }
      }
    })
    and every point in 0..heights.size {
      is_lowest(passed, point) == settles_at(heights, dip, point)
    }
}

// Since cut, which is where the last cliff ended, the two have moved together.
spec fn is_in_step(heights: [Int], dip: Int?, passed: [Int], cut: Int) -> Bool {
  0 <= cut < heights.size
    and passed.size == heights.size
    and is_lowest(passed, cut)
    and settles_at(heights, dip, cut)
    and is_allowed(heights, dip, cut, heights.size - 1)
    and every at in cut..heights.size { passed[at] - passed[cut] == heights[at] - heights[cut] }
}

// Whether the last height is this far below the peak since cut.
spec fn is_depth(heights: [Int], cut: Int, depth: Int) -> Bool {
  0 <= cut < heights.size
    and (every at in cut..heights.size { heights[at] - heights[heights.size - 1] <= depth })
    and any at in cut..heights.size { heights[at] - heights[heights.size - 1] == depth }
}

spec fn follows(heights: [Int], dip: Int?, passed: [Int], cut: Int, depth: Int) -> Bool {
  mirrors(heights, dip, passed)
    and is_in_step(heights, dip, passed, cut)
    and if dip is some(limit) { depth <= limit and is_depth(heights, cut, depth) }
}

// A score that keeps the dip within the limit is passed on as it is.
proof fn follows_score(
  heights: [Int],
  dip: Int?,
  passed: [Int],
  cut: Int,
  depth: Int,
  score: Int,
  deeper: Int,
) {
  require follows(heights, dip, passed, cut, depth)
  require if dip is some(limit) { deeper == max(depth - score, 0) and 0 <= deeper <= limit }

  spec end = heights.size
  spec after = heights + [heights[end - 1] + score]
  spec passed_after = passed + [passed[end - 1] + score]
  claim follows(after, dip, passed_after, cut, deeper)
  claim overflows_at(passed_after, end) == overflows_within(after, dip, end)

  past_is_unchanged(heights, dip, after[end])
  prove is_in_step(after, dip, passed_after, cut)

  // No allowed stretch can gain by reaching back across the last cliff.
  prove every start in 0..cut {
    if is_allowed(after, dip, start, end) {
      is_allowed(after, dip, start, cut) and after[cut] <= after[start]
    }
  }
}

// A score that makes the dip too deep settles everything, and so does the cliff in its place.
proof fn follows_cliff(heights: [Int], dip: Int?, passed: [Int], cut: Int, depth: Int, score: Int) {
  require follows(heights, dip, passed, cut, depth)
  require dip is some(limit) and 0 <= limit < depth - score
  require every height in passed { passed[passed.size - 1] + cliff <= height }

  spec end = heights.size
  spec after = heights + [heights[end - 1] + score]
  spec passed_after = passed + [passed[end - 1] + cliff]
  claim follows(after, dip, passed_after, end, 0)
  claim not overflows_at(passed_after, end) and not overflows_within(after, dip, end)

  past_is_unchanged(heights, dip, after[end])
  past_is_unchanged(passed, none, passed_after[end])

  // An allowed stretch has to start after the top of the dip, where every point is higher than end.
  prove every top in cut..end {
    if heights[top] - heights[end - 1] == depth {
      every start in 0..end {
        if is_allowed(after, dip, start, end) { top < start and after[end] <= after[start] }
      }
    }
  }

  prove settles_at(after, dip, end)
  prove is_lowest(passed_after, end)
  prove mirrors(after, dip, passed_after)
}

proof fn past_is_unchanged(heights: [Int], dip: Int?, next: Int) {
  spec after = heights + [next]

  claim every end in 0..heights.size {
    every start in 0..end + 1 {
      is_allowed(after, dip, start, end) == is_allowed(heights, dip, start, end)
        and rises(after, start, end) == rises(heights, start, end)
    }
  }

  claim every point in 0..heights.size {
    settles_at(after, dip, point) == settles_at(heights, dip, point)
      and is_lowest(after, point) == is_lowest(heights, point)
  }
}

// Whether a Finder has handed over every streak that has settled.
spec fn is_drained(passed: [Int], taken: [Streak]) -> Bool {
  passed.size > 0 and is_answer(passed[..last_lowest(passed) + 1], taken)
}

proof fn settle_together(heights: [Int], dip: Int?, passed: [Int]) {
  require mirrors(heights, dip, passed), heights.size > 0
  claim last_settling(heights, dip) == last_lowest(passed)
}

proof fn settled_answer(heights: [Int], dip: Int?, passed: [Int], taken: [Streak]) {
  require mirrors(heights, dip, passed), is_drained(passed, taken)

  spec size = last_settling(heights, dip) + 1
  claim is_allowed_answer(heights[..size], dip, taken)

  settle_together(heights, dip, passed)
  prove every end in 0..size {
    every start in 0..end {
      rises(heights[..size], start, end) == rises(heights, start, end)
        and rises(passed[..size], start, end) == rises(passed, start, end)
        and is_allowed(heights[..size], dip, start, end) == is_allowed(heights, dip, start, end)
    }
  }
}

proof fn prefix_overflows(heights: [Int], dip: Int?, end: Int) {
  require 0 <= end < heights.size
  claim overflows_within(heights[..end + 1], dip, end) == overflows_within(heights, dip, end)
}
