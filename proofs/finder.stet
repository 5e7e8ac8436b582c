// Why a Finder always holds the answer for the scores so far.

part of streaks

// Every streak that the finder would have returned if the sequence ended here.
spec fn streaks_so_far(taken: [Streak], settled: [Streak], candidates: [Candidate]) -> [Streak] {
  taken + settled + candidates.map(candidate => candidate.streak())
}

spec fn is_ready(heights: [Int], level: Int, candidates: [Candidate]) -> Bool {
  if heights.size == 0 { return false }
  position = heights.size - 1
  floor = heights[position] - level
  is_floor(heights, floor)
    and are_sound(heights, floor, candidates)
    and can_skip_to(heights, candidates, last_index(candidates), position)
}

spec fn is_floor(heights: [Int], floor: Int) -> Bool {
  heights.has(floor) and every height in heights { floor <= height }
}

spec fn lie_either_side(point: Int, settled: [Streak], candidates: [Candidate]) -> Bool {
  (every streak in settled { streak.end <= point })
    and every candidate in candidates { point <= candidate.start }
}

proof fn still_sound(heights: [Int], after: [Int], floor: Int, candidates: [Candidate]) {
  require are_sound(heights, floor, candidates), extends(heights, after)
  claim are_sound(after, floor, candidates)
}

// No stretch that rises can end with a loss or a zero.
proof fn loss_keeps_answer(heights: [Int], after: [Int], found: [Streak]) {
  require is_answer(heights, found), extends(heights, after)
  require sinks(after, heights.size - 1, after.size - 1)
  claim is_answer(after, found)
}

// The longest stretch that rises to the new end takes the place of the streaks that it contains.
// One that rises to a point within the run goes on rising to its end, so no other is needed.
proof fn gain_extends_answer(
  heights: [Int],
  after: [Int],
  found: [Streak],
  kept: Int,
  newest: Streak,
) {
  require is_answer(heights, found), 0 <= kept <= found.size
  require extends(heights, after), climbs(after, heights.size - 1, after.size - 1)
  require newest.end == after.size - 1, is_longest_rise(after, newest.start, newest.end)
  require newest.total == after[newest.end] - after[newest.start]
  require newest.start == if kept < found.size { found[kept].start } else { heights.size - 1 }
  claim is_answer(after, found[..kept] + [newest])
}

internal proof fn heights_of_prefix(scores: [Int], size: Int) {
  require 0 <= size <= scores.size
  claim heights_of(scores[..size]) == heights_of(scores)[..size + 1]
}
