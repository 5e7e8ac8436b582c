// Why the time is linear. One call can take many steps, but only by using up the credit that
// earlier pushes have left, and each of those leaves very little.

part of streaks

// The steps that have been paid for in advance.
pub spec fn Finder.credit(self) -> Int {
  claim result >= 0

  credit_of(@candidates)
}

// A search may pass each candidate on the chain of links once, and each candidate settles once.
spec fn credit_of(candidates: [Candidate]) -> Int {
  chain_size(candidates, candidates.size - 1) + candidates.size
}

// How many candidates the links lead through, starting with the one at index.
spec fn chain_size(candidates: [Candidate], index: Int) -> Int {
  decreases index + 1
  claim result >= 0

  if not (0 <= index < candidates.size) { return 0 }
  1 + chain_size(candidates, max(index - candidates[index].back, -1))
}

proof fn same_chain(before: [Candidate], after: [Candidate], index: Int) {
  require -1 <= index < min(before.size, after.size), before[..index + 1] == after[..index + 1]
  decreases index + 1
  claim chain_size(after, index) == chain_size(before, index)

  if index >= 0 {
    same_chain(before, after, max(index - before[index].back, -1))
  }
}
