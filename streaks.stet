// Finds the stretches of a sequence where the gains outweigh the losses.
//
// This is the algorithm of Ruzzo and Tompa, "A Linear Time Algorithm for Finding All Maximal
// Scoring Subsequences" (1999).

pub module

// A maximal high-scoring stretch. Its items are items[start..end], so end is one past the last.
pub data Streak { start: Size, end: Size, total: Int }

// A stretch whose last item is at this position totals more than an Int can hold.
pub data Overflow { position: Size }

Overflow is Shown {
  fn text(self) -> Text { "the total of a streak overflows at item {@position}" }
}

// Returns every streak, in order. It calls score once for each item, from first to last.
pub fn find<T>(items: [T], score: fn(T) -> Int) -> List<Streak> fails Overflow {
  var finder = Finder.new()
  for item in items { finder.push(score(item)) }
  finder.finish()
}

// Finds the streaks of a sequence whose scores arrive one at a time.
pub type Finder {
  pub readonly position: Size,  // How many scores it has accepted.

  // The running total, counted from its lowest point so far. Counting from there means that it
  // overflows only when a streak's total does, however large the losses are.
  level: Int,

  // These all lie after that lowest point, and the settled streaks lie before it.
  candidates: List<Candidate>,
  settled: List<Streak>,
}

// A streak of the items so far, which a later gain may still absorb.
type Candidate {
  start: Size,
  end: Size,
  low: Int,     // The level at start.
  high: Int,    // The level at end.
  link: Size?,  // The back link: the index of the nearest earlier candidate whose low is lower.
}

pub fn Finder.new() -> Finder {
  Finder { position: 0, level: 0, candidates: [], settled: [] }
}

// Adds the next item's score. A score that's refused changes nothing.
pub fn Finder.push(edit self, score: Int) fails Overflow {
  level = @level.checked_add(score) else fail Overflow { position: @position }
  if score > 0 {
    add_gain(edit @candidates, @position, @level, level)
  } else if level <= 0 {
    // No stretch can gain by reaching back across the lowest point.
    settle(edit @candidates, edit @settled)
  }

  @level = max(level, 0)
  @position += 1
}

// Removes and returns the streaks that have settled, in order. A streak settles once the running
// total falls back to its lowest point, since no later score can change it then.
pub fn Finder.take_settled(edit self) -> List<Streak> { replace(edit @settled, []) }

// Ends the sequence, and returns every streak that hasn't been taken yet, in order.
pub fn Finder.finish(take self) -> List<Streak> {
  var finder = self
  settle(edit finder.candidates, edit finder.settled)
  take finder.settled
}

// Adds the candidate that ends with a gain, which raised the level from before to after. It absorbs
// each earlier candidate that starts lower and ends lower, along with all that lie between.
fn add_gain(edit candidates: List<Candidate>, position: Size, before: Int, after: Int) {
  var start = position, low = before, kept = candidates.size
  var link = Size.of(candidates.size - 1)

  // The new candidate's link skips all that this loop passes, so no later search visits them again.
  // That's what keeps the time linear.
  while link is some(index) {
    earlier = candidates[index]
    if earlier.low < low {
      if earlier.high >= after { break }
      (start, low, kept) = (earlier.start, earlier.low, index)
    }

    link = earlier.link
  }

  candidates.truncate(kept)
  candidates.push(Candidate { start, end: position + 1, low, high: after, link })
}

fn settle(edit candidates: List<Candidate>, edit settled: List<Streak>) {
  for candidate in candidates {
    Candidate { start, end, low, high, .. } = candidate
    settled.push(Streak { start, end, total: high - low })
  }

  candidates.clear()
}
