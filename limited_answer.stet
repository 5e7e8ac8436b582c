// Says what the right answer is under limits, in the terms of answer.stet. Nothing here is
// compiled.
//
// With no dip limit, each of these is the same as one in answer.stet, as plain_is_no_dip_limit
// proves in proved_limits.stet. Both forms stay, since users' own claims can name them.
//
//   is_allowed_answer       is_answer
//   overflows_within        overflows_at
//   first_overflows_within  first_overflows_at
//   is_refused_within       is_refused
//   settles_at              is_lowest
//   last_settling           last_lowest

part of streaks

// Whether kept is exactly what the limits leave, applied in their order.
pub spec fn is_limited_answer(heights: [Int], limits: Limits, kept: [Streak]) -> Bool {
  any all: AllStreaks {
    is_allowed_answer(heights, limits.dip, all.list) and is_choice(all.list, limits, kept)
  }
}

// A search of these covers lists of any size, where one of plain Lists wouldn't.
pub spec data AllStreaks { list: [Streak] }

// Whether no stretch within this one loses more than the dip limit.
pub spec fn is_allowed(heights: [Int], dip: Int?, start: Int, end: Int) -> Bool {
  0 <= start <= end < heights.size
    and if dip is some(limit) {
      every to in start..end + 1 {
        every from in start..to { heights[from] - heights[to] <= limit }
      }
    }
}

// Whether found is exactly the maximal allowed stretches that rise, in order, with their totals.
pub spec fn is_allowed_answer(heights: [Int], dip: Int?, found: [Streak]) -> Bool {
  all_rise(heights, found)
    and are_in_order(found)
    and (every streak in found { is_allowed(heights, dip, streak.start, streak.end) })
    and every end in 0..heights.size {
      every start in 0..end {
        if rises(heights, start, end) and is_allowed(heights, dip, start, end) {
          covers(found, start, end)
        }
      }
    }
}

// Whether some allowed stretch that ends here has a total that's too large for an Int.
pub spec fn overflows_within(heights: [Int], dip: Int?, end: Int) -> Bool {
  any start in 0..end {
    is_allowed(heights, dip, start, end) and heights[end] - heights[start] > Int.max_value()
  }
}

pub spec fn first_overflows_within(heights: [Int], dip: Int?, end: Int) -> Bool {
  overflows_within(heights, dip, end)
    and every earlier in 0..end { not overflows_within(heights, dip, earlier) }
}

// Whether a LimitedFinder would refuse the item at this position.
pub spec fn is_refused_within(heights: [Int], dip: Int?, position: Int) -> Bool {
  overflows_within(heights, dip, position + 1) or position == Size.largest()
}

// Whether no allowed stretch that ends at this point has a positive total.
pub spec fn settles_at(heights: [Int], dip: Int?, point: Int) -> Bool {
  0 <= point < heights.size and every start in 0..point {
    if is_allowed(heights, dip, start, point) { heights[point] <= heights[start] }
  }
}

// The last point at which the streaks settled.
pub spec fn last_settling(heights: [Int], dip: Int?) -> Int {
  require heights.size > 0
  claim settles_at(heights, dip, result)
  claim every point in result + 1..heights.size { not settles_at(heights, dip, point) }

  range_list(0, heights.size).find_last_where(point => settles_at(heights, dip, point)) else 0
}

// Whether kept is what the least total and then the count leave of all the streaks.
pub spec fn is_choice(all: [Streak], limits: Limits, kept: [Streak]) -> Bool {
  strong = reaching(all, limits.least_total)
  if limits.count is some(count) {
    are_best(strong, count, kept) and are_in_order(kept)
  } else {
    kept == strong
  }
}

pub spec fn reaching(all: [Streak], least_total: Int) -> [Streak] {
  all.filter(streak => streak.total >= least_total)
}

// A streak is left out only if the count is used up by streaks that all outrank it.
pub spec fn are_best(all: [Streak], count: Int, kept: [Streak]) -> Bool {
  kept.size <= count and (every streak in kept { all.has(streak) }) and every streak in all {
    kept.has(streak) or (kept.size == count and every other in kept { outranks(other, streak) })
  }
}

pub spec fn outranks(a: Streak, b: Streak) -> Bool {
  a.total > b.total or (a.total == b.total and a.start < b.start)
}
