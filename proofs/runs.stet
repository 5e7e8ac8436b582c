// What a run does to the heights. Only this file works out the height after each of a run's items.
// The other proofs just need to know that the heights move one way, and by how much in all.

part of streaks

spec fn extends(heights: [Int], after: [Int]) -> Bool {
  0 < heights.size < after.size and every at in 0..heights.size { after[at] == heights[at] }
}

// Whether every item in start..end is a gain.
spec fn climbs(heights: [Int], start: Int, end: Int) -> Bool {
  0 <= start < end < heights.size and every to in start..end + 1 {
    every from in start..to { heights[from] < heights[to] }
  }
}

// Whether none of them is.
spec fn sinks(heights: [Int], start: Int, end: Int) -> Bool {
  0 <= start < end < heights.size and every to in start..end + 1 {
    every from in start..to { heights[from] >= heights[to] }
  }
}

proof fn run_is_one_step(scores: [Int], score: Int, length: Int) {
  require length > 0

  spec heights = heights_of(scores)
  spec after = heights_of(scores + repeated(score, length))
  spec end = scores.size + length
  claim extends(heights, after) and after[end] == heights[scores.size] + score * length
  claim if score > 0 { climbs(after, scores.size, end) } else { sinks(after, scores.size, end) }
}

// Whether the two have moved by the same amounts since this point.
spec fn move_alike(heights: [Int], other: [Int], since: Int) -> Bool {
  0 <= since < heights.size
    and other.size == heights.size
    and every at in since..heights.size { other[at] - other[since] == heights[at] - heights[since] }
}

proof fn runs_move_alike(scores: [Int], other: [Int], score: Int, length: Int) {
  require length > 0, other.size == scores.size

  spec run = repeated(score, length)
  claim move_alike(heights_of(scores + run), heights_of(other + run), scores.size)
}

proof fn heights_of_run(scores: [Int], score: Int, length: Int) {
  require length >= 0
  decreases length

  spec heights = heights_of(scores)
  spec after = heights_of(scores + repeated(score, length))
  claim every at in 0..heights.size { after[at] == heights[at] }
  claim every at in scores.size..after.size {
    after[at] == heights[scores.size] + score * (at - scores.size)
  }

  if length > 0 { heights_of_run(scores, score, length - 1) }
}

// The items of a run overflow from the one that takes the level past the largest Int.
proof fn run_overflows(scores: [Int], level: Int, score: Int, length: Int) {
  spec heights = heights_of(scores)

  require length > 0, 0 <= level <= Int.max_value(), is_floor(heights, heights[scores.size] - level)

  spec after = heights_of(scores + repeated(score, length))
  spec room = if score > 0 { (Int.max_value() - level) / score } else { length }
  claim room >= 0 and (level + score * length > Int.max_value()) == (length > room)
  claim every at in scores.size..scores.size + length {
    overflows_at(after, at + 1) == (at >= scores.size + room)
  } by {
    count = at + 1 - scores.size
    heights_of_run(scores, score, length)
    prove after[at + 1] == heights[scores.size] + score * count
  }
}
