# streaks

Where in a sequence do the gains outweigh the losses? Give this Stet package your items and a function that scores each as a whole number, and it returns every maximal high-scoring stretch, or *streak*, with its position and total. There's no window size to choose. It uses the Ruzzo-Tompa algorithm with back links, so time and memory are linear.

A genome tool can use it to find regions that are rich in certain bases, and a web reader to separate an article from the clutter around it.

## Finding streaks

Make a project, and add the package to it.

```sh
stet new regions tool empty
cd regions
stet add PATH_TO_THIS_FOLDER local/streaks
```

Save this as src/main.stet, and `stet run` prints the lines below it. The other examples on this page work the same way.

```stet
import local/streaks

fn main() {
  dna = "ATGCGAGCTTATCC"
  for streak in streaks.find(dna.bytes, base => if base is 'G' | 'C' { 2 } else { -3 }) {
    Console.print("{dna[streak.start..streak.end]} at {streak.start} totals {streak.total}")
  }
}
```
```text
GCGAGC at 2 totals 7
CC at 12 totals 4
```

A `Streak` has a `start`, an `end` and a `total`. Positions count from 0, and `end` is one past its last item. Every gain is in some streak, if only by itself, so give a least total to keep just the strong ones (see Limits). A loss is bridged only if the gains on both sides outweigh it, so the scores `2, -2, 2` make two streaks.

Positions count the items that you passed, and a Str is sliced by bytes. So if you scored `text.char_list()`, slice that list and not the text. If you scored `text.bytes`, give all the bytes of a character the same score, or a streak may cut one in two, and slicing the text there panics.

## Feeding scores in gradually

Use a `Finder` if the items arrive in pieces, or if scoring one can fail.

```stet
import local/streaks { Finder }

fn main() {
  var finder = Finder.new()
  for score in [4, -5, 3, -1, 2] {
    finder.push(score)
    for streak in finder.take_settled() { Console.print("settled: {streak.start}..{streak.end}") }
  }

  for streak in finder.finish() { Console.print("at the end: {streak.start}..{streak.end}") }
}
```
```text
settled: 0..1
at the end: 2..5
```

| Call | What it does |
|-|-|
| `find(items, score)` | Returns every streak, in order. It scores each item once, from first to last. |
| `Finder.new()` | Starts an empty sequence. |
| `finder.push(score)` | Adds the next item's score. `finder.position` counts the items that it has accepted. |
| `finder.push_run(score, length)` | Adds `length` items that all have that score, at the cost of one (see Runs). |
| `finder.take_settled()` | Removes and returns the streaks that have settled, which no later score can change. Calling it is optional. |
| `finder.finish()` | Ends the sequence, and returns the streaks that haven't been taken. |

Positions count from the start of the whole sequence, however many streaks you've taken. Streaks settle whenever the running total falls back to its lowest point. If you take them as you go, a Finder's memory depends on the longest wait for that, and not on the length of the sequence. It keeps the room that the longest wait needed until you finish or drop it.

For a longer example, which also picks an article out of a page's clutter, run `stet run demo/main.stet` in this folder.

## Runs

If your data comes as *runs* of equal scores, such as the intervals of a coverage track, feed each with `push_run`. The streaks are the same as if you had pushed its items one at a time, and positions still count items. A run of a trillion costs no more time or memory than a run of ten.

```stet
import local/streaks { Finder }

fn main() {
  // Each interval is (depth of coverage, bases), and a depth above 10 is a gain.
  track = [(14, 2_000), (9, 500), (12, 1_000), (0, 3_000_000), (30, 40)]
  var finder = Finder.new()
  for (depth, bases) in track { finder.push_run(depth - 10, bases) }
  for streak in finder.finish() {
    Console.print("{streak.start}..{streak.end} totals {streak.total}")
  }
}
```
```text
0..3500 totals 9500
3003500..3003540 totals 800
```

You can mix runs with single scores, and take the settled streaks between any two calls. A `LimitedFinder` takes runs too. A length of 0 adds nothing, and a negative one fails with `NegativeLength`.

## Limits

To get a few real regions, give any of three limits to `find_limited`, or to a `LimitedFinder`. They're fixed when the search starts, and apply in this order.

| Limit | What it does |
|-|-|
| `dip` | Keeps neighbors apart. A stretch is *allowed* unless some stretch within it loses more than this in total. The streaks are then found among allowed stretches only, so gains within a deeper dip are streaks of their own. |
| `least_total` | Keeps only the streaks that total at least this. A value of 1 or less keeps them all. |
| `count` | Of those, keeps only this many, with the highest totals and the earlier on ties. They still come in order of position. A huge count costs nothing in advance. |

```stet
import local/streaks { LimitedFinder, Limits }

fn gc_score(base: u8) -> Int { if base is 'G' | 'C' { 2 } else { -3 } }

fn main() {
  dna = "GCGCGCATAGCGGCGCCTATTACATTAAGCCG"
  for streak in streaks.find_limited(dna.bytes, gc_score, Limits(dip: 6, least_total: 5, count: 2)) {
    Console.print("{dna[streak.start..streak.end]} at {streak.start} totals {streak.total}")
  }

  var finder = LimitedFinder.new(Limits(dip: 6, least_total: 5))
  for base in dna.bytes {
    finder.push(gc_score(base))
    for streak in finder.take_settled() { Console.print("settled: {streak.start}..{streak.end}") }
  }

  for streak in finder.finish() { Console.print("at the end: {streak.start}..{streak.end}") }
}
```
```text
GCGCGC at 0 totals 12
GCGGCGCC at 9 totals 16
settled: 0..6
settled: 9..17
at the end: 28..32
```

Without the dip limit, 0..6 and 9..17 would be one streak. The least total leaves out the lone C at 22, and the count leaves out 28..32.

`Limits(…)` fails with `NegativeLimit` if the dip limit or the count is negative, so that happens before any item is scored.

A `LimitedFinder` has the same calls as a `Finder`, but the limits change what it hands over, and what it remembers.

- With a dip limit, streaks settle once no allowed stretch that ends at the latest item has a positive total. So the waits can only be shorter.
- With a least total, `take_settled` hands over only the settled streaks that reach it. The others are forgotten at once.
- With a count, `take_settled` hands over none, since a later streak could displace them. They all come at the finish, and no more settled streaks than the count are remembered.

Time is linear with any limits, except that a count may add a factor of its logarithm.

**No limit puts a bound on memory,** since streaks are remembered until they settle. If the running total never returns to its lowest point, and no dip is too deep, nothing settles. For example, a gain of 10 and then 8 million runs that lose 5 and gain 5 in turn took over 250 MB, despite a count of 2 and a dip limit of 100.

## Overflow

A score can be any Int. If a streak's total would exceed the largest Int, `find` or `push` fails with `Overflow { position }`, which names the item that made it too large. Losses never overflow, however many there are. A Finder also fails that way once it has accepted 2^56 items, since a position can't be any larger. A `push` that fails leaves the Finder as it was, so its score takes no position. If you carry on, push 0 in its place to keep the positions in step with your items. All of this goes for `find_limited` and a `LimitedFinder` too, even if the least total or the count would have left that streak out.

A run is accepted or refused as a whole. If one of its items would overflow, `push_run` fails with that item's position and changes nothing, so the first `position - finder.position` items would have fit. A run of losses is never too large, even if its total doesn't fit in an Int.

To carry on after a run overflows, feed a run of zeros of the same length. A single 0 would leave every later position too low.

```stet
import local/streaks { Finder, Overflow }

fn main() {
  most = Int.max_value()
  var finder = Finder.new()
  for (score, length) in [(most - 10, 1), (3, 5), (-most, 1), (4, 1)] {
    finder.push_run(score, length) catch Overflow(_) { finder.push_run(0, length) }
  }

  for streak in finder.finish() { Console.print("{streak.start}..{streak.end}") }
}
```
```text
0..1
7..8
```

This can't help once the positions have run out. If the run would go past 2^56 items, the zeros are refused too, though you can still finish and get the streaks so far.

## Callers that rule out panics

Under `must not panic`, your program has to prove that `items[streak.start..streak.end]` is in range. That needs no hint after `find` or `find_limited`. Nor does it in a loop that feeds either kind of finder at most once for each item, and slices by the settled streaks after each, if it:

- calls `push`, even within an `if` or a `match`
- catches a refused `push`, and then pushes 0, skips the item or stops
- calls `push_run` with a length of 1, even within an `if` or a `match`

Other loops may need a hint, such as those that feed runs of varying lengths, catch a refused run, feed in two separate `if`s or in a nested loop, or leave all their streaks until the end. Begin the loop's body with `invariant finder.position == at`, where `at` counts the items so far, as in `for at, item in items`. Write `<=` if you skip some. If you keep the count yourself, add `and at <= items.size`. A release searches longer than an ordinary `stet prove` does, so it may accept a loop that the ordinary proof doesn't.

## What's proved

These promises hold for every sequence of scores, with any limits or none, except where one says otherwise. With no dip limit, every stretch is allowed. The proofs are in proved.stet, proved_limits.stet and the claims on the package's types and calls.

**Which streaks you get**

- The streaks come in order and never overlap. Each has its true total, which is positive, and trimming either end would lower it.
- With no least total or count, they're exactly what the slow method gives: take the best allowed stretch, the shortest on ties, and repeat on either side (slow_method.stet). So no streak contains too deep a dip.
- The least total and the count only choose among those, and never alter one. What's kept reaches the least total and is within the count. A streak that reaches the least total is left out only if the count is used up by streaks that total more, or the same and come earlier. So none that's left out totals more than one that's kept.
- If any streak is kept, a best allowed stretch of the whole sequence is. With no limits, one is kept whenever any item scores above zero.

**Feeding a finder**

- Either kind of finder gives those same streaks for the items that it accepted. That holds for any mix of runs and single scores, no matter when the streaks are taken.
- After `take_settled`, exactly the settled streaks that reach any least total have been handed over. With a count, it returns none.
- The streaks that a `Finder` holds back could still change: a large enough gain would absorb them, unless it's refused as an overflow. This isn't claimed of a `LimitedFinder`.

**Failures**

- An item is refused exactly when it would end an allowed stretch that totals more than an Int can hold, or 2^56 items have been accepted. `find`, `find_limited`, `push` and `push_run` fail with `Overflow` exactly when one of their items is refused, and name the first.
- `push_run` fails with `NegativeLength` exactly when the length is negative, and `Limits(…)` fails exactly when the dip limit or the count is negative.
- A `push` or `push_run` that fails changes nothing.
- Every call ends, and none panics. A program under `must not panic` can use the package, and can prove that `items[streak.start..streak.end]` is in range.

**Work and memory**

A *record* is a streak that a finder holds in memory, whether it has settled or may still grow. Each gain searches back through the records for those that it absorbs. `find` and `find_limited` use a finder too.

- The searches look at no more than two records for each score, on average, and a run of any length counts as one score. One call can look at many.
- A `Finder` holds at most one record for each item, and a run adds at most one to either kind of finder, whatever its length.
- After `take_settled`, a `Finder` holds at most one record for each item since streaks last settled. Between any two calls, so does a `LimitedFinder`, besides the settled streaks that the limits keep and you haven't taken, which are no more than the count. The count and the least total don't limit the unsettled records.

**Where the proofs stop**

- `find` and `find_limited` are proved here for Int items that are their own scores. Your own program's proofs check what they rely on again, for your items and your score function.
- To prove that a streak's items are in range, some loops that feed a finder need a hint (see Callers that rule out panics). For a Str, it's still up to you that a streak doesn't cut a character in two.
- Your score function's own time, memory and panics aren't covered, and nor is running out of memory.
- The claims about searches and records rest on a count that the search loop keeps, and on the sizes of lists. They wouldn't notice other work, or a list's spare room, so linear time and memory as a whole, and a run's fixed cost, are only tested.

## What's only tested

- The tests check that `find` and `find_limited` work on other types of item, and score each one once, in order, stopping at an overflow.
- Time and memory are measured by test/large.stet. A search there fails if it takes over a second plus 2 µs an item, or over 1 MiB plus 400 bytes an item. `find` has taken 4 to 60 ns an item, depending on the shape and the machine.
  - It puts 4 million items through `find` and a Finder in six shapes, including one that takes quadratic time without back links, and one full of zeros and ties.
  - It allows just 1 MiB for 16 million scores, both for a Finder whose streaks are taken as it goes, and for a search with a least total or a small count, whose streaks a dip limit settles.
  - It keeps the best million of two million rising streaks, which tests the count's logarithm, and searches a dip that's 4 million items long.
  - It feeds a million pairs of runs, of up to two billion items each, and three runs of a trillion. Each of those cases gets a second and 1 MiB.
- What a new user sees is checked by test/user.sh. It adds the package to a new project, expects no warning, runs the examples above, proves twelve callers under `must not panic`, and checks that a negative limit can't be set directly.
- Which loops need no hint depends on the prover's search, so it can only be tested. test/loops.sh proves callers of each kind above, and one with the hint. It releases them all, with one more that needs a longer search, and checks what seven of them print.

## Working on the package

To check a change, run `stet prove --thorough` and then `stet test --thorough --scripts`. NOTES.md has the rules that every change must keep. Before you touch a finder's claims, read the comment on callers' loops at the top of streaks.stet.

- streaks.stet has `find` and `Finder`. They rely on candidates.stet for the search along back links, and on overflow.stet for a run's arithmetic.
- limited.stet has `find_limited` and `LimitedFinder`. They rely on limits.stet for `Limits`, and on shortlist.stet to apply the least total and the count.
- answer.stet and limited_answer.stet say what the right answer is, and proofs/ says why the code gives it.
- streaks.tests and tests/ hold the examples, and a second slow method to compare with.
