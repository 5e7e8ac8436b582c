// What the candidates and their back links mean, and why the search along them is right.

part of streaks

// Whether a search backward from start can go straight to link. If there's one, the heights since
// it ended lie between its end's and start's. If not, start is a lowest point.
spec fn can_skip_to(heights: [Int], candidates: [Candidate], link: Size?, start: Int) -> Bool {
  0 <= start < heights.size
    and if link is some(index) {
      index < candidates.size and is_descent(heights, candidates[index].end, start)
    } else {
      is_lowest(heights, start)
    }
}

spec fn is_descent(heights: [Int], from: Int, to: Int) -> Bool {
  0 <= from <= to < heights.size
    and every at in from..to + 1 { heights[to] <= heights[at] <= heights[from] }
}

// Levels are counted from floor, the lowest height.
spec fn is_sound(heights: [Int], floor: Int, candidates: [Candidate], index: Int) -> Bool {
  if not (0 <= index < candidates.size) { return false }
  candidate = candidates[index]
  link = Size.of(index - candidate.back)
  rises(heights, candidate.start, candidate.end)
    and candidate.low == heights[candidate.start] - floor
    and candidate.high == heights[candidate.end] - floor
    and can_skip_to(heights, candidates, link, candidate.start)
    and if link is some(earlier) { candidate.high <= candidates[earlier].high }
}

spec fn are_sound(heights: [Int], floor: Int, candidates: [Candidate]) -> Bool {
  every index in 0..candidates.size { is_sound(heights, floor, candidates, index) }
}

// Whether no stretch that starts earlier rises to the same end.
spec fn is_longest_rise(heights: [Int], start: Int, end: Int) -> Bool {
  rises(heights, start, end) and every earlier in 0..start { not rises(heights, earlier, end) }
}

// How many candidates the links lead through, starting with the one at index. A search shortens
// this chain as it goes, and a gain adds only one to it, so a long search has to be a rare one.
spec fn chain_size(candidates: [Candidate], index: Int) -> Int {
  decreases index + 1
  claim 0 <= result <= max(index + 1, 0)

  if not (0 <= index < candidates.size) { return 0 }
  1 + chain_size(candidates, max(index - candidates[index].back, -1))
}

spec fn whole_chain_size(candidates: [Candidate]) -> Int {
  chain_size(candidates, candidates.size - 1)
}
