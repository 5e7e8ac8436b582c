// Finds the stretches of a sequence where the gains outweigh the losses.
//
// This is the algorithm of Ruzzo and Tompa, "A Linear Time Algorithm for Finding All Maximal
// Scoring Subsequences" (1999).

pub module

must not panic
must terminate

part candidates, overflow, answer, proofs/finder, proofs/links, proofs/runs
part limits, limited, shortlist, limited_answer, proofs/dips, proofs/shortlist

// Some groups of claims, here and in limited.stet, are marked "For callers' loops". They follow
// from the other claims, and the package's own proofs pass without them. They repeat how far a
// finder has got, and so where its streaks can end, in forms that the prover finds when it has to
// show that a caller's slices are in range with no hint.
//
// None of them is safe to drop or reword, and adding one isn't safe either, since that search has a
// limit and any change can push a caller past it. That's why the two kinds of finder don't have the
// same ones. If Finder.push_run claimed its position, as LimitedFinder.push_run does, the caller
// runs_of_varying_lengths in test/loops.sh would lose its release.
//
// test/loops.sh and test/user.sh notice the loss of most of these claims, but not all, and they try
// only a sample of callers. So if you have to change one, compare more callers before and after.

// A maximal high-scoring stretch. Its items are items[start..end], so end is one past the last.
pub data Streak { start: Size, end: Size, total: Int }

// A stretch whose last item is at this position totals more than an Int can hold. Or else this is
// the largest Size, and a Finder can't count any further.
pub data Overflow { position: Size }

Overflow is Shown {
  fn text(self) -> Text {
    what = if @position == Size.largest() { "the count of items" } else { "the total of a streak" }
    "{what} overflows at item {@position}"
  }
}

// A run was given this length, which is below zero.
pub data NegativeLength { length: Int }

NegativeLength is Shown {
  fn text(self) -> Text { "the length of a run is {@length}, but it can't be negative" }
}

// Returns every streak, in order. It calls score once for each item, from first to last.
pub fn find<T>(items: [T], score: fn(T) -> Int) -> List<Streak> fails Overflow {
  spec heights = heights_of(items.map(score))

  claim if succeeds { is_answer(heights, result) }
  claim fails == any end in 0..heights.size { overflows_at(heights, end) }
  claim if fails Overflow(overflow) { first_overflows_at(heights, overflow.position + 1) }

  // This doesn't mention score, so it holds even if that has effects.
  claim if succeeds {
    result.all(streak => streak.start < streak.end <= items.size)
  }

  var finder = Finder.new()
  for at, item in items {
    invariant finder.scores == items[..at].map(score) and finder.taken == []

    // So if this push fails, it's at the first overflow.
    invariant every end in 0..at + 1 { not overflows_at(heights, end) }

    proof heights_of_prefix(items.map(score), at + 1)
    prove finder.scores + [score(item)] == items.map(score)[..at + 1]

    finder.push(score(item))
  }

  finder.finish()
}

// Finds the streaks of a sequence whose scores arrive one at a time, or in runs.
pub type Finder {
  pub readonly position: Size,  // How many items it has accepted.

  // The running total, counted from its lowest point so far. Counting from there means that it
  // overflows only when a streak's total does, however large the losses are.
  level: Level,

  // These all lie after that lowest point, and the settled streaks lie before it.
  candidates: List<Candidate>,
  settled: List<Streak>,

  // The scores that it has accepted, and the streaks that take_settled has returned.
  pub readonly scores: ProofOnly<List<Int>>,
  pub readonly taken: ProofOnly<List<Streak>>,

  // How many candidates all of add_gain's searches have looked at.
  visits: ProofOnly<Int>,
}
  claim @position == @scores.size
  claim (@level == 0) == @candidates.is_empty()
  claim is_ready(heights_of(@scores), @level, @candidates)
  claim is_answer(heights_of(@scores), streaks_so_far(@taken, @settled, @candidates))
  claim lie_either_side(last_lowest(heights_of(@scores)), @taken + @settled, @candidates)
  claim @candidates.size <= @position - last_lowest(heights_of(@scores))
  // The searches take linear time, and the records take linear memory.
  claim 0 <= @visits and @visits + whole_chain_size(@candidates) <= 2 * @position
  claim @taken.size + @settled.size + @candidates.size <= @position

type Level = Int where it >= 0

pub fn Finder.new() -> Finder {
  claim result.scores == [] and result.taken == []

  Finder {
    position: 0,
    level: 0,
    candidates: [],
    settled: [],
    scores: proof_only([]),
    taken: proof_only([]),
    visits: proof_only(0),
  }
}

// Adds the next item's score. A score that's refused changes nothing.
pub fn Finder.push(edit self, score: Int) fails Overflow {
  claim if succeeds { @scores == old @scores + [score] and @taken == old @taken }

  // For callers' loops.
  claim @position == old @position + (if succeeds { 1 } else { 0 })
  claim @scores.size == old @scores.size + (if succeeds { 1 } else { 0 })

  claim fails
    == (overflows_at(heights_of(old @scores + [score]), old @position + 1)
      or old @position == Size.largest())
  claim if fails { identical(self, old self) }
  claim if fails Overflow(overflow) { overflow.position == old @position }

  next_level = level_after_or_fail(@position, @level, score, 1)
  @add_run(score, 1, next_level)
}

// Adds length items that all have this score, at the cost of one. If any of them would be refused,
// the Overflow names the first, and the whole run changes nothing.
pub fn Finder.push_run(edit self, score: Int, length: Int) fails Overflow | NegativeLength {
  spec after = heights_of(old @scores + repeated(score, length))
  spec end = old @position + length

  claim if succeeds {
    @scores == old @scores + repeated(score, length) and @taken == old @taken
  }

  // For callers' loops.
  claim @scores.size == old @scores.size + (if succeeds { length } else { 0 })

  claim fails == (length < 0 or any at in old @position..end { is_refused(after, at) })
  claim if fails { identical(self, old self) }
  claim (fails NegativeLength(_)) == (length < 0)
  claim if fails Overflow(overflow) {
    old @position <= overflow.position < end
      and is_refused(after, overflow.position)
      and every at in old @position..overflow.position { not is_refused(after, at) }
  }

  // Whatever its length, a run adds at most one record, and two to what the searches may look at.
  claim @records() <= (old self).records() + 1
  claim @search_bound() <= (old self).search_bound() + 2

  if length < 0 { fail NegativeLength { length } }
  if length == 0 { return }

  proof run_overflows(@scores, @level, score, length)
  spec refused = first_overflow(@position, @level, score).position
  prove if refused < end { is_refused(after, refused) }

  next_level = level_after_or_fail(@position, @level, score, length)
  @add_run(score, length, next_level)
}

// No streak starts or ends partway through a run, so it's one gain or loss that's several items
// wide. This is inline so that push doesn't pay for the length.
//
// Keep failures out of it. A caller's proof looks inside push but no deeper, and if the caller
// catches a failure, it has to see there that nothing was added (test/loops.sh).
inline fn Finder.add_run(edit self, score: Int, length: RunLength, next_level: SignedLevel) {
  require @position + length <= Size.largest()
  require level_after(@level, score, length) == next_level

  claim @scores == old @scores + repeated(score, length) and @taken == old @taken

  // For callers' loops.
  claim @position == old @position + length
  claim @scores.size == old @scores.size + length

  // Whatever its length, a run adds at most one record, and two to what the searches may look at.
  claim @records() <= (old self).records() + 1
  claim @search_bound() <= (old self).search_bound() + 2

  spec after = heights_of(@scores + repeated(score, length))
  spec heights = heights_of(@scores)
  spec floor = heights[@position] - @level
  spec found = streaks_so_far(@taken, @settled, @candidates)
  proof run_is_one_step(@scores, score, length)
  proof still_sound(heights, after, floor, @candidates)

  start = @position
  @position += length
  @scores = proof_only(@scores + repeated(score, length))
  if score > 0 {
    visits = add_gain(edit @candidates, start, @position, @level, next_level, @scores)
    @visits = proof_only(@visits + visits)

    spec kept = @taken.size + @settled.size + @candidates.size - 1
    spec newest = @candidates[@candidates.size - 1].streak()
    proof gain_extends_answer(heights, after, found, kept, newest)
    prove streaks_so_far(@taken, @settled, @candidates) == found[..kept] + [newest]
  } else {
    // No stretch can gain by reaching back across the lowest point.
    if next_level <= 0 { settle(edit @candidates, edit @settled) }

    proof loss_keeps_answer(heights, after, found)
  }

  @level = max(next_level, 0)
}

// Removes and returns the streaks that have settled, in order. A streak settles once the running
// total falls back to its lowest point, since no later score can change it then.
pub fn Finder.take_settled(edit self) -> List<Streak> {
  spec heights = heights_of(old @scores)

  claim @taken == old @taken + result and @scores == old @scores
  claim if is_lowest(heights, @position) { is_answer(heights, @taken) }

  // It has now handed over every streak up to the last lowest point, and none after it.
  claim is_answer(heights[..last_lowest(heights) + 1], @taken)

  // It keeps at most one record for each score since that point.
  claim @settled.size + @candidates.size <= @position - last_lowest(heights)

  @taken = proof_only(@taken + @settled)
  replace(edit @settled, [])
}

// Ends the sequence, and returns every streak that hasn't been taken yet, in order.
pub fn Finder.finish(take self) -> List<Streak> {
  claim is_answer(heights_of(old @scores), old @taken + result)

  var candidates = take @candidates, streaks = take @settled
  settle(edit candidates, edit streaks)
  streaks
}

spec fn Finder.records(self) -> Int { @settled.size + @candidates.size }

// The candidates that the searches have looked at, and those that later ones may look at for free.
spec fn Finder.search_bound(self) -> Int { @visits + whole_chain_size(@candidates) }
