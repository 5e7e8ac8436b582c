// Says what the right answer is. Nothing here is compiled.
//
// It's put in terms of heights: the running total before each item, and after the last. The total
// of scores[start..end] is then heights[end] - heights[start].
//
// limited_answer.stet has forms of some of these that take a dip limit, and pairs them up.

part of streaks

pub spec fn heights_of(scores: [Int]) -> [Int] {
  claim result.size == scores.size + 1

  last = scores.last() else return [0]
  before = heights_of(scores[..scores.size - 1])
  before + [before[scores.size - 1] + last]
}

// The scores of the items that a run stands for.
pub spec fn repeated(score: Int, length: Int) -> [Int] {
  decreases length
  claim result.size == max(length, 0)
  claim every at in 0..result.size { result[at] == score }

  if length <= 0 { [] } else { repeated(score, length - 1) + [score] }
}

// Whether a stretch has a positive total, which trimming either end would lower.
pub spec fn rises(heights: [Int], start: Int, end: Int) -> Bool {
  0 <= start < end < heights.size
    and (every at in start + 1..end + 1 { heights[start] < heights[at] })
    and (every at in start..end { heights[at] < heights[end] })
}

// Whether found is exactly the maximal stretches that rise, in order, with their totals.
pub spec fn is_answer(heights: [Int], found: [Streak]) -> Bool {
  all_rise(heights, found) and are_in_order(found) and misses_none(heights, found)
}

pub spec fn all_rise(heights: [Int], found: [Streak]) -> Bool {
  every streak in found {
    rises(heights, streak.start, streak.end)
      and streak.total == heights[streak.end] - heights[streak.start]
  }
}

pub spec fn are_in_order(found: [Streak]) -> Bool {
  every later in 0..found.size {
    every earlier in 0..later { found[earlier].end <= found[later].start }
  }
}

pub spec fn misses_none(heights: [Int], found: [Streak]) -> Bool {
  every end in 0..heights.size {
    every start in 0..end {
      if rises(heights, start, end) { covers(found, start, end) }
    }
  }
}

pub spec fn covers(found: [Streak], start: Int, end: Int) -> Bool {
  any streak in found { streak.start <= start and end <= streak.end }
}

// Whether some stretch that ends here has a total that's too large for an Int.
pub spec fn overflows_at(heights: [Int], end: Int) -> Bool {
  0 <= end < heights.size
    and any start in 0..end { heights[end] - heights[start] > Int.max_value() }
}

pub spec fn first_overflows_at(heights: [Int], end: Int) -> Bool {
  overflows_at(heights, end) and every earlier in 0..end { not overflows_at(heights, earlier) }
}

// Whether a Finder would refuse the item at this position.
pub spec fn is_refused(heights: [Int], position: Int) -> Bool {
  overflows_at(heights, position + 1) or position == Size.largest()
}

// Whether the running total has never been lower than at this point.
pub spec fn is_lowest(heights: [Int], point: Int) -> Bool {
  0 <= point < heights.size and every at in 0..point { heights[point] <= heights[at] }
}

// The last point at which the running total was at its lowest.
pub spec fn last_lowest(heights: [Int]) -> Int {
  require heights.size > 0
  claim is_lowest(heights, result)
  claim every at in result + 1..heights.size { heights[result] < heights[at] }

  last = heights.size - 1
  if last == 0 { return 0 }
  earlier = last_lowest(heights[..last])
  if heights[last] <= heights[earlier] { last } else { earlier }
}
