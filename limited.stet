// A search with limits. It's a plain Finder with a step on each side: one turns a dip that's too
// deep into a loss that no streak can bridge, and the other chooses among the streaks that settle.
//
// The limits aren't fields of Finder, because one more byte there stops the compiler from keeping
// it in registers, which slows every search. Its callers' own claims also rely on it having no
// limits.
//
// The top of streaks.stet explains the claims that are marked "For callers' loops".

part of streaks

// Returns the streaks that the limits keep, in order. It calls score once for each item, from first
// to last.
pub fn find_limited<T>(items: [T], score: fn(T) -> Int, limits: Limits) -> List<Streak>
    fails Overflow {
  spec heights = heights_of(items.map(score))

  claim if succeeds { is_limited_answer(heights, limits, result) }
  claim fails == any end in 0..heights.size { overflows_within(heights, limits.dip, end) }
  claim if fails Overflow(overflow) {
    first_overflows_within(heights, limits.dip, overflow.position + 1)
  }

  // This doesn't mention score, so it holds even if that has effects.
  claim if succeeds {
    result.all(streak => streak.start < streak.end <= items.size)
  }

  var finder = LimitedFinder.new(limits)
  for at, item in items {
    invariant finder.scores == items[..at].map(score) and finder.taken == []
    invariant identical(finder.limits, limits) and finder.position == at

    // So if this push fails, it's at the first overflow.
    invariant every end in 0..at + 1 { not overflows_within(heights, limits.dip, end) }

    proof heights_of_prefix(items.map(score), at + 1)
    proof prefix_overflows(heights, limits.dip, at + 1)
    prove finder.scores + [score(item)] == items.map(score)[..at + 1]

    finder.push(score(item))
  }

  finder.finish()
}

// Finds the streaks that the limits keep, in a sequence whose scores arrive one at a time, or in
// runs.
pub type LimitedFinder {
  pub readonly limits: Limits,
  pub readonly position: Size,  // How many items it has accepted.

  finder: Finder,

  // With a dip limit, how far the running total is below its peak since the last dip that was too
  // deep.
  depth: Limit,

  // The settled streaks that it has kept. With a count they're in best, with the worst one on top.
  settled: List<Streak>,
  best: Heap<Streak>,

  // The scores that it has accepted, and the streaks that take_settled has returned.
  pub readonly scores: ProofOnly<List<Int>>,
  pub readonly taken: ProofOnly<List<Streak>>,

  // Where the last run that made a dip too deep ended.
  cut: ProofOnly<Int>,
}
  claim @position == @scores.size and @position == @finder.position
  claim follows(heights_of(@scores), @limits.dip, heights_of(@finder.scores), @cut, @depth)
  claim is_drained(heights_of(@finder.scores), @finder.taken)
  claim is_chosen(@finder.taken, @limits, @taken + @settled, @best.items())
  // Besides the streaks that it keeps, it holds at most one record for each score since they last
  // settled.
  claim @finder.settled.size + @finder.candidates.size
    <= @position - last_settling(heights_of(@scores), @limits.dip)

// No streak can bridge this loss, since none totals more than the largest Int.
const cliff = Int.min_value()

pub fn LimitedFinder.new(limits: Limits) -> LimitedFinder {
  // For callers' loops.
  claim result.position == 0

  claim result.scores == [] and result.taken == []
  claim identical(result.limits, limits)

  LimitedFinder {
    limits,
    position: 0,
    finder: Finder.new(),
    depth: 0,
    settled: [],
    best: Heap(),
    scores: proof_only([]),
    taken: proof_only([]),
    cut: proof_only(0),
  }
}

// Adds the next item's score. A score that's refused changes nothing.
pub fn LimitedFinder.push(edit self, score: Int) fails Overflow {
  claim if succeeds { @scores == old @scores + [score] and @taken == old @taken }

  // For callers' loops.
  claim if succeeds { @position == old @position + 1 }
  claim @scores.size == old @scores.size + (if succeeds { 1 } else { 0 })
  claim @finder.scores.size == old @finder.scores.size + (if succeeds { 1 } else { 0 })

  claim identical(@limits, old @limits)
  claim fails
    == (overflows_within(heights_of(old @scores + [score]), @limits.dip, old @position + 1)
      or old @position == Size.largest())
  claim if fails { identical(self, old self) }
  claim if fails Overflow(overflow) { overflow.position == old @position }

  // The score that first makes a dip too deep ends at the dip's lowest point. So a stretch that
  // starts within the dip can't gain by crossing it, and one that starts earlier isn't allowed to.
  depth = deepen(@depth, score, @limits.dip)
  proof still_follows(@scores, @limits.dip, @finder.scores, @cut, @depth, score, 1, depth)
  prove repeated(score, 1) == [score] and repeated(cliff, 1) == [cliff]

  @finder.push(if depth is none { cliff } else { score })
  @depth = depth else 0
  @position = @finder.position
  @scores = proof_only(@scores + [score])
  @cut = proof_only(if depth is none { @position } else { @cut })
  proof settle_together(heights_of(@scores), @limits.dip, heights_of(@finder.scores), @cut)

  offered = @finder.taken
  choose(@finder.take_settled(), @limits, edit @settled, edit @best, offered)
  prove are_apart(@finder.taken)
}

// Adds length items that all have this score, at the cost of one. If any of them would be refused,
// the Overflow names the first, and the whole run changes nothing.
pub fn LimitedFinder.push_run(edit self, score: Int, length: Int) fails Overflow | NegativeLength {
  spec after = heights_of(old @scores + repeated(score, length))
  spec end = old @position + length
  spec dip = old @limits.dip

  claim if succeeds {
    @scores == old @scores + repeated(score, length) and @taken == old @taken
  }

  // For callers' loops.
  claim @position == old @position + (if succeeds { length } else { 0 })
  claim @scores.size == old @scores.size + (if succeeds { length } else { 0 })
  claim @finder.scores.size == old @finder.scores.size + (if succeeds { length } else { 0 })

  claim identical(@limits, old @limits)
  claim fails == (length < 0 or any at in old @position..end { is_refused_within(after, dip, at) })
  claim if fails { identical(self, old self) }
  claim (fails NegativeLength(_)) == (length < 0)
  claim if fails Overflow(overflow) {
    old @position <= overflow.position < end
      and is_refused_within(after, dip, overflow.position)
      and every at in old @position..overflow.position { not is_refused_within(after, dip, at) }
  }

  // Whatever its length, a run adds at most one record, and two to what the searches may look at.
  claim @records() <= (old self).records() + 1
  claim @finder.search_bound() <= (old @finder).search_bound() + 2

  // The least Int is already deeper than any dip limit, and the largest already ends any dip.
  total = score.saturating_mul(length)

  // These are push's steps. If the two shared them, some callers of push would need an invariant to
  // prove that their streaks are in range (test/user.sh).
  depth = deepen(@depth, total, @limits.dip)
  proof if length > 0 {
    still_follows(@scores, @limits.dip, @finder.scores, @cut, @depth, score, length, depth)
  }

  @finder.push_run(if depth is none { cliff } else { score }, length)
  @depth = depth else 0
  @position = @finder.position
  @scores = proof_only(@scores + repeated(score, length))
  @cut = proof_only(if depth is none { @position } else { @cut })
  proof settle_together(heights_of(@scores), @limits.dip, heights_of(@finder.scores), @cut)

  offered = @finder.taken
  choose(@finder.take_settled(), @limits, edit @settled, edit @best, offered)
  prove are_apart(@finder.taken)
}

// Removes and returns the streaks that have settled and reach the least total, in order. A streak
// settles once no allowed stretch that ends at the latest item has a positive total. With a count
// it returns none, since a later streak could still displace them.
pub fn LimitedFinder.take_settled(edit self) -> List<Streak> {
  spec heights = heights_of(old @scores)

  claim @taken == old @taken + result and @scores == old @scores and identical(@limits, old @limits)
  claim if @limits.count is none {
    is_limited_answer(heights[..last_settling(heights, @limits.dip) + 1], @limits, @taken)
  } else {
    result == []
  }

  // For callers' loops.
  claim @position == old @position and result.all(streak => streak.start < streak.end <= @position)
  claim result.all(streak => streak.end <= @scores.size)

  // It keeps no record of them.
  claim @settled == []

  proof settled_answer(heights, @limits.dip, heights_of(@finder.scores), @cut, @finder.taken)
  @taken = proof_only(@taken + @settled)
  proof if @limits.count is none {
    is_limited_by(
      AllStreaks { list: @finder.taken },
      heights[..last_settling(heights, @limits.dip) + 1],
      @limits,
      @taken,
    )
  }

  replace(edit @settled, [])
}

// Ends the sequence, and returns every streak that's kept and hasn't been taken yet, in order.
pub fn LimitedFinder.finish(take self) -> List<Streak> {
  claim is_limited_answer(heights_of(old @scores), old @limits, old @taken + result)

  // For callers' loops.
  claim result.all(streak => streak.start < streak.end <= old @position)

  spec heights = heights_of(@scores)
  spec taken = @taken

  limits = @limits
  offered = @finder.taken
  var settled = take @settled, best = take @best
  last = (take @finder).finish()
  choose(last, limits, edit settled, edit best, offered)

  spec shortlist = best.items()
  kept = if limits.count is none { settled } else { in_order(best) }
  proof if limits.count is some(count) {
    sorted_best_are_choice(offered + last, limits, count, shortlist, kept)
  }

  proof is_limited_by(AllStreaks { list: offered + last }, heights, limits, taken + kept)
  prove every streak in kept { (offered + last).has(streak) }
  kept
}

spec fn LimitedFinder.records(self) -> Int { @finder.records() + @settled.size + @best.size }

// The depth of the dip after a score or a run with this total, or none if that's too deep.
fn deepen(depth: Limit, total: Int, dip: Limit?) -> Limit? {
  limit = dip else return 0
  if total < depth - limit { none } else { max(depth - total, 0) }
}
