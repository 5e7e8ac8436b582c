// The slow method of SPEC.md, over the stretches that a dip limit allows, and the proof that it
// gives the same answer. Nothing here is compiled, and the package's users can't import it.
import ./streaks { Streak, covers, heights_of, is_allowed, is_allowed_answer, rises }

pub spec data Stretch { start: Int, end: Int, total: Int }

// Takes the best allowed stretch between from and to, and repeats on either side.
pub spec fn slow_method(scores: [Int], dip: Int?, from: Int, to: Int) -> [Stretch] {
  decreases to - from

  if not (0 <= from < to <= scores.size) { return [] }
  best = best_stretch(scores, dip, from, to)
  if best.total <= 0 { return [] }
  slow_method(scores, dip, from, best.start) + [best] + slow_method(scores, dip, best.end, to)
}

// This is an empty stretch if none has a positive total.
pub spec fn best_stretch(scores: [Int], dip: Int?, from: Int, to: Int) -> Stretch {
  require 0 <= from <= to <= scores.size
  decreases to - from

  claim from <= result.start <= result.end <= to
  claim result == stretch(scores, result.start, result.end)
  claim not dips_too_deep(scores, dip, result.start, result.end)
  claim every start in from..to + 1 {
    every end in start..to + 1 {
      dips_too_deep(scores, dip, start, end) or not beats(stretch(scores, start, end), result)
    }
  }

  if from == to { return stretch(scores, from, to) }
  better(best_prefix(scores, dip, from, to), best_stretch(scores, dip, from + 1, to))
}

spec fn best_prefix(scores: [Int], dip: Int?, from: Int, to: Int) -> Stretch {
  require 0 <= from <= to <= scores.size
  decreases to - from

  claim from <= result.end <= to and result == stretch(scores, from, result.end)
  claim not dips_too_deep(scores, dip, from, result.end)
  claim every end in from..to + 1 {
    dips_too_deep(scores, dip, from, end) or not beats(stretch(scores, from, end), result)
  }

  if from == to { return stretch(scores, from, to) }
  shorter = best_prefix(scores, dip, from, to - 1)
  if dips_too_deep(scores, dip, from, to) {
    shorter
  } else {
    better(shorter, stretch(scores, from, to))
  }
}

// Whether some stretch within this one loses, in total, more than the dip limit.
pub spec fn dips_too_deep(scores: [Int], dip: Int?, start: Int, end: Int) -> Bool {
  0 <= start <= end <= scores.size and dip is some(limit) and any to in start..end + 1 {
    any from in start..to { scores[from..to].sum() < -limit }
  }
}

spec fn better(first: Stretch, second: Stretch) -> Stretch {
  if beats(second, first) { second } else { first }
}

// The higher total wins, and the shorter stretch on a tie.
spec fn beats(a: Stretch, b: Stretch) -> Bool {
  a.total > b.total or (a.total == b.total and a.end - a.start < b.end - b.start)
}

pub spec fn stretch(scores: [Int], start: Int, end: Int) -> Stretch {
  require 0 <= start <= end <= scores.size

  Stretch { start, end, total: scores[start..end].sum() }
}

pub spec fn as_stretches(found: [Streak]) -> [Stretch] {
  found.map(streak => Stretch { start: streak.start, end: streak.end, total: streak.total })
}

pub proof fn agrees_with_slow_method(scores: [Int], dip: Int?, found: [Streak]) {
  require is_allowed_answer(heights_of(scores), dip, found)
  claim as_stretches(found) == slow_method(scores, dip, 0, scores.size)

  agrees_between(scores, dip, found, 0, scores.size, 0, found.size)
}

// Between from and to lie just the streaks found[first..last].
proof fn agrees_between(
  scores: [Int],
  dip: Int?,
  found: [Streak],
  from: Int,
  to: Int,
  first: Int,
  last: Int,
) {
  require is_allowed_answer(heights_of(scores), dip, found)
  require 0 <= from <= to <= scores.size, 0 <= first <= last <= found.size
  require every index in 0..first { found[index].end <= from }
  require every index in first..last { from <= found[index].start and found[index].end <= to }
  require every index in last..found.size { to <= found[index].start }
  decreases to - from

  claim as_stretches(found[first..last]) == slow_method(scores, dip, from, to)

  totals_are_climbs(scores)
  best = best_stretch(scores, dip, from, to)
  if best.total > 0 {
    best_rises(scores, dip, from, to)
    prove covers(found, best.start, best.end)
    if found.find_where(streak => streak.start <= best.start and best.end <= streak.end)
        is some(index) {
      allowed_unless_too_deep(scores, dip, found[index].start, found[index].end)

      // The streak that contains the best stretch would beat it if it were any longer.
      prove found[index].start == best.start and found[index].end == best.end
      agrees_between(scores, dip, found, from, best.start, first, index)
      agrees_between(scores, dip, found, best.end, to, index + 1, last)
    }
  } else if first < last {
    allowed_unless_too_deep(scores, dip, found[first].start, found[first].end)
  }
}

// If trimming the best stretch didn't lower its total, what's left would beat it.
proof fn best_rises(scores: [Int], dip: Int?, from: Int, to: Int) {
  require 0 <= from <= to <= scores.size, best_stretch(scores, dip, from, to).total > 0

  spec best = best_stretch(scores, dip, from, to)
  spec heights = heights_of(scores)
  claim rises(heights, best.start, best.end)

  totals_are_climbs(scores)
  prove every at in best.start + 1..best.end + 1 { heights[best.start] < heights[at] } by {
    prove not dips_too_deep(scores, dip, at, best.end)
  }

  prove every at in best.start..best.end { heights[at] < heights[best.end] }
}

pub proof fn allowed_unless_too_deep(scores: [Int], dip: Int?, start: Int, end: Int) {
  require 0 <= start <= end <= scores.size
  claim is_allowed(heights_of(scores), dip, start, end)
    == not dips_too_deep(scores, dip, start, end)

  totals_are_climbs(scores)
}

pub proof fn totals_are_climbs(scores: [Int]) {
  spec heights = heights_of(scores)

  claim every end in 0..scores.size + 1 {
    every start in 0..end { scores[start..end].sum() == heights[end] - heights[start] }
  }
}
