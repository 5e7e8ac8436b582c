// A search with limits. It's a plain Finder with a step on each side: one turns a dip that's too
// deep into a loss that no streak can bridge, and the other chooses among the streaks that settle.
//
// The limits aren't fields of Finder, because one more byte there stops the compiler from keeping
// it in registers, which slows every search. Its callers' own claims also rely on it having no
// limits.

part of streaks

// Returns the streaks that the limits keep, in order. It calls score once for each item, from first
// to last.
pub fn find_limited<T>(items: [T], score: fn(T) -> Int, limits: Limits) -> List<Streak>
    fails Overflow {
  var finder = LimitedFinder.new(limits)
  for item in items { finder.push(score(item)) }
  finder.finish()
}

// Finds the streaks that the limits keep, in a sequence whose scores arrive one at a time.
pub type LimitedFinder {
  pub readonly limits: Limits,
  pub readonly position: Size,  // How many scores it has accepted.

  finder: Finder,

  // With a dip limit, how far the running total is below its peak since the last dip that was too
  // deep.
  depth: Limit,

  // The settled streaks that it has kept. With a count they're in best, with the worst one on top.
  settled: List<Streak>,
  best: Heap<Streak>,
}

// No streak can bridge this loss, since none totals more than the largest Int.
const cliff = Int.min_value()

pub fn LimitedFinder.new(limits: Limits) -> LimitedFinder {
  LimitedFinder { limits, position: 0, finder: Finder.new(), depth: 0, settled: [], best: Heap() }
}

// Adds the next item's score. A score that's refused changes nothing.
pub fn LimitedFinder.push(edit self, score: Int) fails Overflow {
  // The score that first makes a dip too deep ends at the dip's lowest point. So a stretch that
  // starts within the dip can't gain by crossing it, and one that starts earlier isn't allowed to.
  depth = deepen(@depth, score, @limits.dip)
  @finder.push(if depth is none { cliff } else { score })
  @depth = depth else 0
  @position = @finder.position
  offered = @finder.taken
  choose(@finder.take_settled(), @limits, edit @settled, edit @best, offered)
}

// Removes and returns the streaks that have settled and reach the least total, in order. A streak
// settles once no allowed stretch that ends at the latest item has a positive total. With a count
// it returns none, since a later streak could still displace them.
pub fn LimitedFinder.take_settled(edit self) -> List<Streak> { replace(edit @settled, []) }

// Ends the sequence, and returns every streak that's kept and hasn't been taken yet, in order.
pub fn LimitedFinder.finish(take self) -> List<Streak> {
  var settled = take @settled, best = take @best
  offered = @finder.taken
  choose((take @finder).finish(), @limits, edit settled, edit best, offered)
  if @limits.count is none { settled } else { in_order(best) }
}

// The depth of the dip after one more score, or none if that's too deep.
fn deepen(depth: Limit, score: Int, dip: Limit?) -> Limit? {
  limit = dip else return 0
  if score < depth - limit { none } else { max(depth - score, 0) }
}
