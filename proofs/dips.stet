// Why a plain Finder, given a cliff for each dip that's too deep, finds the allowed streaks. Here
// heights are those of the caller's scores, and passed are those of the scores that the Finder got.

part of streaks

// Whether the stretches that rise in passed are the allowed ones that rise in heights, with the
// same totals.
spec fn mirrors(heights: [Int], dip: Int?, passed: [Int]) -> Bool {
  passed.size == heights.size
    and every end in 0..heights.size { mirrors_at(heights, dip, passed, end) }
}

spec fn mirrors_at(heights: [Int], dip: Int?, passed: [Int], end: Int) -> Bool {
  every start in 0..end {
    rises(passed, start, end)
        == (rises(heights, start, end) and is_allowed(heights, dip, start, end))
      and if rises(passed, start, end) and rises(heights, start, end) {
        passed[end] - passed[start] == heights[end] - heights[start]
      }
  }
}

// Since cut, which is where the last cliff ended, the two have moved together.
spec fn is_in_step(heights: [Int], dip: Int?, passed: [Int], cut: Int) -> Bool {
  move_alike(heights, passed, cut)
    and is_lowest(passed, cut)
    and settles_at(heights, dip, cut)
    and is_allowed(heights, dip, cut, heights.size - 1)
}

// Whether the last height is this far below the peak since cut.
spec fn is_depth(heights: [Int], cut: Int, depth: Int) -> Bool {
  0 <= cut < heights.size
    and (every at in cut..heights.size { heights[at] - heights[heights.size - 1] <= depth })
    and any at in cut..heights.size { heights[at] - heights[heights.size - 1] == depth }
}

spec fn follows(heights: [Int], dip: Int?, passed: [Int], cut: Int, depth: Int) -> Bool {
  mirrors(heights, dip, passed)
    and is_in_step(heights, dip, passed, cut)
    and if dip is some(limit) { depth <= limit and is_depth(heights, cut, depth) }
}

// Here deeper is the dip's depth after the run, or none if that's too deep.
proof fn still_follows(
  scores: [Int],
  dip: Int?,
  passed_scores: [Int],
  cut: Int,
  depth: Int,
  score: Int,
  length: Int,
  deeper: Int?,
) {
  spec heights = heights_of(scores)
  spec passed = heights_of(passed_scores)
  spec total = score * length

  require length > 0, follows(heights, dip, passed, cut, depth)
  require every height in passed { passed[scores.size] - height <= Int.max_value() }
  require if deeper is some(next) {
    if dip is some(limit) { next == max(depth - total, 0) and next <= limit }
  } else {
    dip is some(limit) and 0 <= limit < depth - total
  }

  spec end = scores.size + length
  spec passed_score = if deeper is none { cliff } else { score }
  spec after = heights_of(scores + repeated(score, length))
  spec passed_after = heights_of(passed_scores + repeated(passed_score, length))
  claim follows(after, dip, passed_after, if deeper is none { end } else { cut }, deeper else 0)
  claim every at in scores.size..end {
    overflows_at(passed_after, at + 1) == overflows_within(after, dip, at + 1)
  }

  run_is_one_step(scores, score, length)
  run_is_one_step(passed_scores, passed_score, length)
  if deeper is some(next) {
    runs_move_alike(scores, passed_scores, score, length)
    follows_run(heights, after, dip, passed, passed_after, cut, depth, next)
  } else {
    follows_cliff(heights, after, dip, passed, passed_after, cut, depth)
  }
}

// A run that keeps the dip within the limit is passed on as it is.
proof fn follows_run(
  heights: [Int],
  after: [Int],
  dip: Int?,
  passed: [Int],
  passed_after: [Int],
  cut: Int,
  depth: Int,
  deeper: Int,
) {
  spec first = heights.size - 1
  spec last = after.size - 1

  require follows(heights, dip, passed, cut, depth)
  require extends(heights, after), extends(passed, passed_after)
  require climbs(after, first, last) or sinks(after, first, last)
  require move_alike(after, passed_after, first)
  require if dip is some(limit) {
    deeper == max(depth - (after[last] - after[first]), 0) and 0 <= deeper <= limit
  }

  claim follows(after, dip, passed_after, cut, deeper)
  claim every at in first..last {
    overflows_at(passed_after, at + 1) == overflows_within(after, dip, at + 1)
  }

  prove is_in_step(after, dip, passed_after, cut)
}

// No allowed stretch can gain by reaching back across the last cliff, so the two agree after it.
proof fn agree_since_cut(heights: [Int], dip: Int?, passed: [Int], cut: Int, end: Int) {
  require is_in_step(heights, dip, passed, cut), cut <= end < heights.size
  claim if cut < end { mirrors_at(heights, dip, passed, end) }
  claim if cut < end {
    overflows_at(passed, end) == overflows_within(heights, dip, end)
  }

  claim is_lowest(passed, end) == settles_at(heights, dip, end)
}

// A run that makes the dip too deep settles everything, and so do the cliffs in its place.
proof fn follows_cliff(
  heights: [Int],
  after: [Int],
  dip: Int?,
  passed: [Int],
  passed_after: [Int],
  cut: Int,
  depth: Int,
) {
  spec first = heights.size - 1
  spec last = after.size - 1

  require follows(heights, dip, passed, cut, depth)
  require extends(heights, after), extends(passed, passed_after), passed_after.size == after.size
  require sinks(after, first, last), sinks(passed_after, first, last)
  require dip is some(limit) and 0 <= limit < depth + after[first] - after[last]
  require passed_after[last] <= passed[first] + cliff
  require every height in passed { passed[first] - height <= Int.max_value() }

  claim follows(after, dip, passed_after, last, 0)
  claim every at in first..last {
    not overflows_at(passed_after, at + 1) and not overflows_within(after, dip, at + 1)
  }

  past_is_unchanged(heights, dip, after)
  past_is_unchanged(passed, none, passed_after)
  agree_since_cut(heights, dip, passed, cut, first)

  // An allowed stretch has to start after the top of the dip, where every point is higher than
  // last.
  prove every top in cut..heights.size {
    if heights[top] - heights[first] == depth {
      every start in 0..last {
        if is_allowed(after, dip, start, last) { top < start and after[last] <= after[start] }
      }
    }
  }
}

proof fn past_is_unchanged(heights: [Int], dip: Int?, after: [Int]) {
  require extends(heights, after)

  claim every end in 0..heights.size {
    every start in 0..end + 1 {
      is_allowed(after, dip, start, end) == is_allowed(heights, dip, start, end)
        and rises(after, start, end) == rises(heights, start, end)
    }
  }

  claim every point in 0..heights.size {
    settles_at(after, dip, point) == settles_at(heights, dip, point)
      and is_lowest(after, point) == is_lowest(heights, point)
  }
}

// Whether a Finder has handed over every streak that has settled.
spec fn is_drained(passed: [Int], taken: [Streak]) -> Bool {
  passed.size > 0 and is_answer(passed[..last_lowest(passed) + 1], taken)
}

// The two may differ partway through a run of cliffs, but both settle at its end, and agree after.
proof fn settle_together(heights: [Int], dip: Int?, passed: [Int], cut: Int) {
  require is_in_step(heights, dip, passed, cut)
  claim last_settling(heights, dip) == last_lowest(passed)
}

proof fn settled_answer(heights: [Int], dip: Int?, passed: [Int], cut: Int, taken: [Streak]) {
  require mirrors(heights, dip, passed), is_in_step(heights, dip, passed, cut)
  require is_drained(passed, taken)

  spec size = last_settling(heights, dip) + 1
  claim is_allowed_answer(heights[..size], dip, taken)

  settle_together(heights, dip, passed, cut)
  prove every end in 0..size {
    every start in 0..end {
      rises(heights[..size], start, end) == rises(heights, start, end)
        and rises(passed[..size], start, end) == rises(passed, start, end)
        and is_allowed(heights[..size], dip, start, end) == is_allowed(heights, dip, start, end)
    }
  }
}

proof fn prefix_overflows(heights: [Int], dip: Int?, end: Int) {
  require 0 <= end < heights.size
  claim overflows_within(heights[..end + 1], dip, end) == overflows_within(heights, dip, end)
}
