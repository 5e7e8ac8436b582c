# streaks

Where in a sequence do the gains outweigh the losses? Give this Stet package your items and a function that scores each as a whole number, and it returns every maximal high-scoring stretch, or *streak*, with its position and total. There's no window size to choose. It uses the Ruzzo-Tompa algorithm with back links, so time and memory are linear.

Add it to your project with `stet add PATH_TO_THIS_FOLDER local/streaks`, and then:

```stet
import local/streaks

fn main() {
  dna = "ATGCGAGCTTATCC"
  for streak in streaks.find(dna.bytes, base => if base is 'G' | 'C' { 2 } else { -3 }) {
    Console.print("{dna[streak.start..streak.end]} at {streak.start} totals {streak.total}")
  }
}
```
```text
GCGAGC at 2 totals 7
CC at 12 totals 4
```

A `Streak` has a `start`, an `end` and a `total`. Positions count from 0, and `end` is one past its last item. Every gain is in some streak, if only by itself, so filter by `total` to keep the strong ones. A loss is bridged only if the gains on both sides outweigh it, so the scores `2, -2, 2` make two streaks.

## Feeding scores in gradually

Use a `Finder` if the items arrive in pieces, or if scoring one can fail.

```stet
import local/streaks { Finder }

fn main() {
  var finder = Finder.new()
  for score in [4, -5, 3, -1, 2] {
    finder.push(score)
    for streak in finder.take_settled() { Console.print("settled: {streak.start}..{streak.end}") }
  }

  for streak in finder.finish() { Console.print("at the end: {streak.start}..{streak.end}") }
}
```
```text
settled: 0..1
at the end: 2..5
```

| Call | What it does |
|-|-|
| `find(items, score)` | Returns every streak, in order. It scores each item once, from first to last. |
| `Finder.new()` | Starts an empty sequence. |
| `finder.push(score)` | Adds the next item's score. `finder.position` counts them. |
| `finder.take_settled()` | Removes and returns the streaks that no later score can change. Calling it is optional. |
| `finder.finish()` | Ends the sequence, and returns the streaks that haven't been taken. |

Streaks settle whenever the running total falls back to its lowest point. If it often does, and you take them as you go, a Finder needs little memory however long the sequence is.

demo/main.stet is a longer example, which also picks an article out of a page's clutter.

## Overflow

A score can be any Int. If a streak's total would exceed the largest Int, `find` or `push` fails with `Overflow { position }`, which names the item that made it too large. Losses never overflow, however many there are. A Finder also fails that way once it has accepted 2^56 scores, since a position can't be any larger. A `push` that fails leaves the Finder as it was.

## What's proved

For every sequence of scores (proved.stet, and the claims in streaks.stet):

- The streaks come in order and never overlap. Each has its true total, which is positive, and trimming either end would lower it.
- If any item scores above zero, a best stretch of the whole sequence is among them.
- They're exactly what the slow method gives: take the best stretch, the shortest on ties, and repeat on either side (slow_method.stet).
- A Finder gives that answer too, no matter when its streaks are taken. If they're taken while the running total is at its lowest, none is held back.
- `find` and `push` fail exactly when some stretch totals more than an Int can hold, or a Finder has counted 2^56 scores. A `push` that fails changes nothing.
- `find` always ends and never panics, unless memory runs out.

The proofs of `find` are checked for Int items that are their own scores.

## What's only tested

- Other types of item, that each is scored once and in order, and the position in an `Overflow`.
- Linear time. test/large.stet runs millions of items, including a shape that takes quadratic time without back links. Random scores took about 11 ns each, both at 10 million and at 100 million, and the slowest shape took about 50 ns.
- That a Finder keeps nothing of the streaks that it has handed over. Linear memory isn't proved: it holds at most one small record for each gain.
