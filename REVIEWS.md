# Reviews

## 2027-01-06, of commit 199f7a5: no bug found

Tried, from a separate project that imports the package:
- 150,000 random sessions against a slow model written apart from the code. They mixed `find`,
  `find_limited`, single scores, runs, takes and copies of a finder, with all three limits, many ties
  and zeros, the extreme Ints, and lengths that were negative, 0 or past 2^56. About 37,000 met an
  overflow. Every streak, take, position, error and count of calls to the score function matched.
- Twelve shapes of 1 and 8 million runs, with no limits and with five sets of them. They included
  staircases, funnels, ties, rising streaks and positions in far-apart clusters. Time grew in step
  with the number of runs, or a little faster with a large count, and the slowest took 1.5 s.
- A search within a score function, and a finder kept in a Map.
- A deliberately broken copy of `find`. A caller's own claim over bytes then failed, as README.md
  implies that it should.

For the owner to decide. README.md or NOTES.md names each of the first four, and they behave as it says.
1. **A refused score or run takes no position.** After the largest Int less 10, the run (3 × 5) fails
   at item 4 and the position stays 1. A caller who catches that and carries on gets positions that
   are 5 too low. Whether the three items that fit should be accepted is NOTES.md's open question.
2. **A count or a least total doesn't bound memory.** If the running total never returns to its lowest
   point, nothing settles. With a count of 2, (1 × 10) and then 8 million runs that alternate
   (-1 × 5) and (1 × 5) took about 400 MB, and a dip limit of 100 didn't help.
3. **A streak over a text's bytes can cut a character in two.** Score the bytes of "aé" as -1, 1, -1.
   The streak is 1..2, and slicing the text there panics in the caller.
4. **Linear time and memory are only tested.** Nothing that I tried broke them.
5. **A caller's proof may need a hint with runs.** Under `must not panic`, a loop that calls
   `finder.push_run(x, 1)` for each x of xs, and then slices xs by the streaks, wasn't proved by
   `stet prove` for a Finder, though it was for a LimitedFinder. `invariant finder.position == at`
   mends it.
