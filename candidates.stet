// The streaks that a Finder still holds open, and the search along their back links that each gain
// makes. proofs/links.stet says why the search is right.

part of streaks

// A link that's kept as a distance can only lead backward, so a search along the links has to end.
type Distance = Int where it >= 1

// A streak of the items so far, which a later gain may still absorb.
type Candidate {
  start: Size,
  end: Size,
  low: Level,   // The level at start.
  high: Level,  // The level at end.

  // The back link: how far back the nearest candidate with a lower low is. If there's none, it
  // leads past the first candidate.
  back: Distance,
}

// Adds the candidate that ends with the gains at first..end, which raised the level from before to
// after. It absorbs each earlier candidate that starts lower and ends lower, along with all that
// lie between. For the proofs, it returns how many candidates it looked at.
fn add_gain(
  edit candidates: List<Candidate>,
  first: Size,
  end: Size,
  before: Level,
  after: Level,
  scores: ProofOnly<List<Int>>,
) -> ProofOnly<Int> {
  spec heights = heights_of(scores)
  spec floor = heights[scores.size] - after

  // This is a condition, and not a `proved require`, because with one of those a user's program
  // can't prove its guards from this package's claims (test/user.sh).
  spec is_next = end == scores.size
    and climbs(heights, first, end)
    and before == heights[first] - floor
    and are_sound(heights, floor, old candidates)
    and can_skip_to(heights, old candidates, last_index(old candidates), first)

  // The new candidate comes last, and starts where the first one that it replaces did.
  claim 1 <= candidates.size <= old candidates.size + 1
  claim candidates[..candidates.size - 1] == (old candidates)[..candidates.size - 1]
  claim candidates[candidates.size - 1].end == end
  claim candidates[candidates.size - 1].start
    == if candidates.size <= old candidates.size {
      (old candidates)[candidates.size - 1].start
    } else {
      first
    }

  claim if is_next { are_sound(heights, floor, candidates) }
  claim if is_next {
    is_longest_rise(heights, candidates[candidates.size - 1].start, end)
  }

  claim 0 <= result <= whole_chain_size(old candidates) - whole_chain_size(candidates) + 2

  // The count is kept by hand, so this says that it takes in each candidate that left the chain.
  claim result >= whole_chain_size(old candidates) - whole_chain_size(candidates) + 1

  var start = first, low = before, kept = candidates.size
  var link = last_index(candidates)
  spec var visits = 0

  // The new candidate's link skips all that this loop passes, so no later search visits them again.
  // That's what keeps the time linear.
  while link is some(index) {
    invariant if is_next { rises(heights, start, end) and low == heights[start] - floor }
    invariant if is_next { can_skip_to(heights, candidates, link, start) }
    invariant 0 <= kept <= candidates.size and if link is some(next) { next < kept }
    invariant 0 <= visits == whole_chain_size(candidates) - chain_size(candidates, link else -1)
    decreases if link is some(next) { next + 1 } else { 0 }

    spec visits += 1
    earlier = candidates[index]
    if earlier.low < low {
      if earlier.high >= after { break }
      (start, low, kept) = (earlier.start, earlier.low, index)
    }

    link = link_from(candidates, index)
  }

  candidates.truncate(kept)
  candidates.push(Candidate { start, end, low, high: after, back: kept - (link else -1) })
  proof_only(visits)
}

// The index that a candidate's back link leads to.
fn link_from(candidates: [Candidate], index: Size) -> Size? {
  require index < candidates.size

  Size.of(index - candidates[index].back)
}

fn last_index(candidates: [Candidate]) -> Size? { Size.of(candidates.size - 1) }

fn settle(edit candidates: List<Candidate>, edit settled: List<Streak>) {
  claim candidates == []
    and settled == old settled + (old candidates).map(candidate => candidate.streak())

  for candidate in candidates { settled.push(candidate.streak()) }
  candidates.clear()
}

fn Candidate.streak(self) -> Streak { Streak { start: @start, end: @end, total: @high - @low } }
