# streaks

Where in a sequence do the gains outweigh the losses? Give this Stet package your items and a function that scores each as a whole number, and it returns every maximal high-scoring stretch, or *streak*, with its position and total. There's no window size to choose. It uses the Ruzzo-Tompa algorithm with back links, so time and memory are linear.

Add it to your project with `stet add PATH_TO_THIS_FOLDER local/streaks`, and then:

```stet
import local/streaks

fn main() {
  dna = "ATGCGAGCTTATCC"
  for streak in streaks.find(dna.bytes, base => if base is 'G' | 'C' { 2 } else { -3 }) {
    Console.print("{dna[streak.start..streak.end]} at {streak.start} totals {streak.total}")
  }
}
```
```text
GCGAGC at 2 totals 7
CC at 12 totals 4
```

A `Streak` has a `start`, an `end` and a `total`. Positions count from 0, and `end` is one past its last item. Every gain is in some streak, if only by itself, so filter by `total` to keep the strong ones. A loss is bridged only if the gains on both sides outweigh it, so the scores `2, -2, 2` make two streaks.

Positions count the items that you passed, and a Str is sliced by bytes. So if you scored `text.char_list()`, slice that list and not the text. If you scored `text.bytes`, give all the bytes of a character the same score, or a streak may cut one in two, and slicing the text there panics.

## Feeding scores in gradually

Use a `Finder` if the items arrive in pieces, or if scoring one can fail.

```stet
import local/streaks { Finder }

fn main() {
  var finder = Finder.new()
  for score in [4, -5, 3, -1, 2] {
    finder.push(score)
    for streak in finder.take_settled() { Console.print("settled: {streak.start}..{streak.end}") }
  }

  for streak in finder.finish() { Console.print("at the end: {streak.start}..{streak.end}") }
}
```
```text
settled: 0..1
at the end: 2..5
```

| Call | What it does |
|-|-|
| `find(items, score)` | Returns every streak, in order. It scores each item once, from first to last. |
| `Finder.new()` | Starts an empty sequence. |
| `finder.push(score)` | Adds the next item's score. `finder.position` counts the scores that it has accepted. |
| `finder.take_settled()` | Removes and returns the streaks that have settled, which no later score can change. Calling it is optional. |
| `finder.finish()` | Ends the sequence, and returns the streaks that haven't been taken. |

Streaks settle whenever the running total falls back to its lowest point. If you take them as you go, a Finder's memory depends on the longest wait for that, and not on the length of the sequence. It keeps the room that the longest wait needed until you finish or drop it.

demo/main.stet is a longer example, which also picks an article out of a page's clutter.

## Overflow

A score can be any Int. If a streak's total would exceed the largest Int, `find` or `push` fails with `Overflow { position }`, which names the item that made it too large. Losses never overflow, however many there are. A Finder also fails that way once it has accepted 2^56 scores, since a position can't be any larger. A `push` that fails leaves the Finder as it was, so its score takes no position. If you carry on, push 0 in its place to keep the positions in step with your items.

## What's proved

For every sequence of scores (proved.stet, and the claims in streaks.stet):

- The streaks come in order and never overlap. Each has its true total, which is positive, and trimming either end would lower it.
- If any item scores above zero, a best stretch of the whole sequence is among them.
- They're exactly what the slow method gives: take the best stretch, the shortest on ties, and repeat on either side (slow_method.stet).
- A Finder gives that answer too, no matter when its streaks are taken.
- After `take_settled`, exactly the streaks up to the last lowest point have been handed over. A gain as large as the best stretch so far would absorb all the others, unless it's refused as an overflow.
- `find` fails exactly when some stretch totals more than an Int can hold, and names the first item at which one ends. `push` fails exactly when its score would end one, or 2^56 scores have been accepted. It then names that score's position, and changes nothing.
- Every call ends, and none panics. A program under `must not panic` can use the package, and can prove that `items[streak.start..streak.end]` is in range. For a Str, it's still up to you that a streak doesn't cut a character in two.
- The searches along the back links look at no more than two records for each score, all told. One `push` can look at many.
- A Finder, which `find` also uses, holds at most one record for each score. After `take_settled`, that's at most one for each score since the last lowest point.

Where the proofs stop:

- `find` is proved here for Int items that are their own scores. Your own program's proofs check what they rely on again, for your items and your score function.
- Your score function's own time, memory and panics aren't covered, and nor is running out of memory.
- The claims about searches and records rest on a count that the search loop keeps, and on the sizes of two lists. They wouldn't notice other work, or a list's spare room, so linear time and memory as a whole are only tested.

## What's only tested

- That `find` works on other types of item, and scores each one once, in order, stopping at an overflow.
- Linear time and memory. test/large.stet runs 4 million items through `find` and a Finder, in six shapes, including one that takes quadratic time without back links, and one full of zeros and ties. It fails if a run takes over a second plus 2 µs an item, or over 1 MiB plus 400 bytes an item. `find` has taken 4 to 60 ns an item, depending on the shape and the machine.
- That a Finder whose streaks are taken as it goes stays small in bytes. The same script gives one 16 million scores, under a limit of 1 MiB.
- What a new user sees. test/user.sh adds the package to a new project, expects no warning, runs the examples above, and proves five callers under `must not panic`.
