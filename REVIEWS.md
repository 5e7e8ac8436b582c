# Reviews

## 2027-01-06, of commit 199f7a5: no bug found

Tried, from a separate project that imports the package:
- 150,000 random sessions against a slow model written apart from the code. They mixed `find`,
  `find_limited`, single scores, runs, takes and copies of a finder, with all three limits, many ties
  and zeros, the extreme Ints, and lengths that were negative, 0 or past 2^56. About 37,000 met an
  overflow. Every streak, take, position, error and count of calls to the score function matched.
- Twelve shapes of 1 and 8 million runs, with no limits and with five sets of them. They included
  staircases, funnels, ties, rising streaks and positions in far-apart clusters. Time grew in step
  with the number of runs, or a little faster with a large count, and the slowest took 1.5 s.
- A search within a score function, and a finder kept in a Map.
- A deliberately broken copy of `find`. A caller's own claim over bytes then failed, as README.md
  implies that it should.

For the owner to decide. README.md or NOTES.md names each of the first four, and they behave as it says.
1. **A refused score or run takes no position.** After the largest Int less 10, the run (3 × 5) fails
   at item 4 and the position stays 1. A caller who catches that and carries on gets positions that
   are 5 too low. Whether the three items that fit should be accepted is NOTES.md's open question.
2. **A count or a least total doesn't bound memory.** If the running total never returns to its lowest
   point, nothing settles. With a count of 2, (1 × 10) and then 8 million runs that alternate
   (-1 × 5) and (1 × 5) took about 400 MB, and a dip limit of 100 didn't help.
3. **A streak over a text's bytes can cut a character in two.** Score the bytes of "aé" as -1, 1, -1.
   The streak is 1..2, and slicing the text there panics in the caller.
4. **Linear time and memory are only tested.** Nothing that I tried broke them.
5. **A caller's proof may need a hint with runs.** Under `must not panic`, a loop that calls
   `finder.push_run(x, 1)` for each x of xs, and then slices xs by the streaks, wasn't proved by
   `stet prove` for a Finder, though it was for a LimitedFinder. `invariant finder.position == at`
   mends it.

## 2027-01-06, of commit 54c655b: one bug

### Bug: a program that uses no runs can no longer be released
**Input.** In a new project that has added the package, run `stet release` on this src/main.stet:

```stet
import local/streaks { Finder }

must not panic

fn print_regions(depths: [Int]) {
  var finder = Finder.new()
  for depth in depths {
    if depth > 3 { finder.push(2) } else { finder.push(-3) }
    for streak in finder.take_settled() { Console.print("{depths[streak.start..streak.end]}") }
  }

  for streak in finder.finish() { Console.print("{depths[streak.start..streak.end]}") }
}

fn main() { print_regions(Env.args().map(arg => arg.to_int() else 0)) }
```

**Right answer.** It's released, as it is with the package at dd05236, the last commit before runs.
There `out/main 5 6 0 0 9` prints `[5, 6]` and `[9]`. TICKET.md says "Programs that use no runs still
build unchanged", and so does NOTES.md's rule 14. README.md warns that a loop may need a hint, but
this one needed none before.

**What it did.** The release fails at 9:59, with "Can't prove
`streak.start <= streak.end <= depths.size`". It also fails with `--thorough`, and under
`must only panic explicitly`. A plain `stet build` still works, and prints the right answer. The
caller can get a release by adding `invariant finder.position == at`. The same program with a
LimitedFinder is released unchanged.

**How far it goes.** Of 56 callers of a Finder that take streaks as they go, 16 pass plain
`stet prove` at dd05236 and fail it now. All 16 push within an `if`, a `match` or a `catch`, and one
follows README.md's own advice, `finder.push(x) catch _ { finder.push(0) }`. I ran `stet release` on
six of them. Four fail, with `if … else` or `match`. The other two, with a lone `if` or that `catch`,
pass in about 20 s, where they took 9.

### Also tried, with no bug found
- Twenty more shapes of caller's loop, for each kind of finder, proved against both versions. A
  LimitedFinder's callers fare as before. Ten of a Finder's now pass that didn't, and the only one
  that stopped passing is the `catch` above.
- Speed without runs, against dd05236: five ways to search, on four shapes of 40 million items. Each
  took 0.92 to 1.14 times as long, and found as many streaks.
- 20,000 random sessions as a plain build, a development build, a release, JavaScript and Wasm, with
  scores and lengths around 2^31, 2^53, 2^56 and the extreme Ints. All five printed the same.
- Runs of a trillion in a constant and in a user's test, 4.3 billion single pushes, 64 searches in
  concurrent tasks, and `stet prove deps` in a user's project.
- Half a million scores with many ties, under four dip limits. Reversing them mirrors the streaks,
  and stretching each into a run of about a million scales the streaks exactly.

For the owner: the first four gaps above still stand. The fifth is milder than it reads, since
`stet release` proved such a loop of `push_run` with no hint, in 22 s.
