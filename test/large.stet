// Searches large sequences in a built program, within a budget of time and memory, and prints how
// long each took. The first argument, if there is one, is how many items to use.
import random
import streaks { Finder, LimitedFinder, Limits, Streak }
import tasks

data WrongAnswer { shape: Text }
data OverBudget { shape: Text, report: Text }

// An item takes about 10 ns, so this leaves room for a slow machine. A quadratic search of the
// usual four million items would take hours.
const time_per_item = 2us
const bytes_per_item = 400
const small_memory = 1 << 20

// Fails if work takes more than linear time, or more memory than this.
fn measure_linear<E: Copy>(
  shape: Str,
  size: Int,
  memory: Int,
  work: concurrent fn() -> List<Streak> fails E,
) -> List<Streak> {
  measure("{shape}: {size} items", time_per_item * size + 1s, memory, work)
}

// Prints how long work takes, and fails if it needs more time or memory than this.
fn measure<E: Copy>(
  shape: Str,
  time: Duration,
  memory: Int,
  work: concurrent fn() -> List<Streak> fails E,
) -> List<Streak> {
  budget = tasks.Limits { cpu: :total(time), memory }
  start = Clock.monotonic()
  found = tasks.isolated(limits: budget, () => work()) catch tasks.StopReport(report) {
    fail OverBudget { shape, report: "{report}" }
  }

  Console.print("{shape} in {Clock.monotonic() - start}")
  found
}

fn take_after_every_push(scores: [Int]) -> List<Streak> {
  var finder = Finder.new(), found = List<Streak>()
  for score in scores {
    finder.push(score)
    found.append(finder.take_settled())
  }

  found.append(finder.finish())
  found
}

// Finds the streaks both at once and gradually, and checks that they're the same.
fn find_both_ways(shape: Str, scores: [Int]) -> List<Streak> {
  memory = bytes_per_item * scores.size + small_memory
  found = measure_linear(shape, scores.size, memory, () => streaks.find(scores, score => score))
  taken =
    measure_linear("{shape}, gradually", scores.size, memory, () => take_after_every_push(scores))
  if taken != found { fail WrongAnswer { shape } }
  found
}

// Checks the number of streaks, and the first one's end and total.
fn check_shape(shape: Str, scores: [Int], count: Int, end: Int, total: Int) {
  found = find_both_ways(shape, scores)
  if found.size != count or found[0] != (Streak { start: 0, end, total }) {
    fail WrongAnswer { shape }
  }
}

// One large gain, and then small ones on the way down. Without back links, each of those would
// search all the way back to the first, which would take hours.
fn staircase(pairs: Int) -> List<Int> {
  List.filled_by(2 * pairs, at => if at == 0 { 2 * pairs } else if at % 2 == 0 { 1 } else { -2 })
}

// Each gain starts higher and ends lower than the last, so the chain of links holds them all.
fn funnel(pairs: Int) -> List<Int> {
  List.filled_by(2 * pairs, at => if at % 2 == 0 { 2 * pairs - at } else { at - 2 * pairs })
}

// Zeros and equal gains at the bottom of a funnel, where every push has a long chain behind it.
fn funnel_then_ties(rounds: Int) -> List<Int> {
  funnel(rounds) + List.filled_by(4 * rounds, at => [0, 1, 0, -1][at % 4])
}

fn check_random(size: Int) {
  var rng = random.new(1999)
  scores = List.filled_by(size, _ => rng.below(21) - 11)
  found = find_both_ways("random", scores)
  gains_found = found.sum(streak => scores[streak.start..streak.end].count(score => score > 0))
  if gains_found != scores.count(score => score > 0)
      or found.any(streak => streak.total != scores[streak.start..streak.end].sum()) {
    fail WrongAnswer { shape: "random" }
  }
}

// Pushes 3, -2, 1, -3 over and over, and takes the streaks just after each 3, while that one is
// still open. It checks and drops those, and returns the ones that are left at the end.
fn stream(rounds: Int) -> List<Streak> {
  var finder = Finder.new()
  for round in 0..rounds {
    finder.push(3)
    settled = finder.take_settled()
    if settled != (if round == 0 { [] } else { streaks_of_round(round - 1) }) {
      fail WrongAnswer { shape: "stream" }
    }

    for score in [-2, 1, -3] { finder.push(score) }
  }

  finder.finish()
}

fn streaks_of_round(round: Int) -> List<Streak> {
  at = 4 * round
  [Streak { start: at, end: at + 1, total: 3 }, Streak { start: at + 2, end: at + 3, total: 1 }]
}

// The budget of memory doesn't grow with the stream, and is much less than a byte for each streak.
fn check_stream(rounds: Int) {
  left = measure_linear("stream", 4 * rounds, small_memory, () => stream(rounds))
  if left != streaks_of_round(rounds - 1) { fail WrongAnswer { shape: "stream" } }
}

fn feed_limited(scores: [Int], limits: Limits) -> List<Streak> {
  var finder = LimitedFinder.new(limits), found = List<Streak>()
  for score in scores {
    finder.push(score)
    found.append(finder.take_settled())
  }

  found.append(finder.finish())
  found
}

// Checks that a search with limits gives these streaks, both at once and gradually.
fn check_limits(shape: Str, scores: [Int], limits: Limits, memory: Int, expected: [Streak]) {
  found = measure_linear(
    shape,
    scores.size,
    memory,
    () => streaks.find_limited(scores, score => score, limits),
  )
  taken =
    measure_linear("{shape}, gradually", scores.size, memory, () => feed_limited(scores, limits))
  if found != expected or taken != expected { fail WrongAnswer { shape } }
}

// The streak that's the gain at the start of this pair, counting from 0.
fn gain_of_pair(pair: Size, total: Int) -> Streak {
  Streak { start: 2 * pair, end: 2 * pair + 1, total }
}

// The running total never returns to its lowest point, so only the dip limit settles these streaks.
// The memory doesn't grow with them, even if none is taken before the finish.
fn check_forgetting(pairs: Int) {
  scores = List.filled_by(2 * pairs, at => if at % 2 == 0 { 2 } else { -1 })
  check_limits("too weak", scores, Limits(dip: 0, least_total: 3), small_memory, [])
  check_limits(
    "huge count",
    scores,
    Limits(dip: 0, least_total: 3, count: Int.max_value()),
    small_memory,
    [],
  )
  check_limits("best two", scores, Limits(dip: 0, count: 2), small_memory, [
    gain_of_pair(0, 2),
    gain_of_pair(1, 2),
  ])
}

// The scores 1, -1, 2, -2 and so on, where each streak displaces the worst one that's kept.
fn check_displacing(pairs: Int) {
  count = pairs / 2
  scores = List.filled_by(2 * pairs, at => if at % 2 == 0 { at / 2 + 1 } else { -(at / 2 + 1) })
  best = List.filled_by(count, at => gain_of_pair(pairs - count + at, pairs - count + at + 1))
  check_limits(
    "displacing",
    scores,
    Limits(count: count),
    bytes_per_item * count + small_memory,
    best,
  )
}

// The streaks stay open throughout a long dip. A last gain absorbs them if the dip is just within
// the limit, and doesn't if it's just beyond.
fn check_long_dip(pairs: Int) {
  scores = staircase(pairs) + [3 * pairs]
  memory = bytes_per_item * scores.size + small_memory
  whole = Streak { start: 0, end: scores.size, total: 4 * pairs - 1 }
  check_limits("long dip", scores, Limits(dip: pairs + 1), memory, [whole])

  ends = [gain_of_pair(0, 2 * pairs), gain_of_pair(pairs, 3 * pairs)]
  check_limits("too deep", scores, Limits(dip: pairs, least_total: 2), memory, ends)
}

// Feeds a million pairs of runs, in which each gain is this many items and each loss twice as many.
fn feed_pairs_of_runs(length: Int) -> List<Streak> {
  var finder = LimitedFinder.new(Limits(count: 2))
  for _ in 0..1_000_000 {
    finder.push_run(1, length)
    finder.push_run(-1, 2 * length)
  }

  if finder.position != 3_000_000 * length { fail WrongAnswer { shape: "pairs of runs" } }
  finder.finish()
}

// Feeds three runs of this length, to a Finder and then to one whose dip limit the loss exceeds.
fn feed_three_runs(length: Int) -> List<Streak> {
  var finder = Finder.new(), limited = LimitedFinder.new(Limits(dip: length - 1))
  for score in [2, -1, 3] {
    finder.push_run(score, length)
    limited.push_run(score, length)
  }

  finder.finish() + limited.finish()
}

// Each of these gets a second and 1 MiB, however many items its runs stand for.
fn check_runs() {
  for length in [10, 1_000, 1_000_000_000] {
    shape = "a million pairs of runs of {length}"
    found = measure(shape, 1s, small_memory, () => feed_pairs_of_runs(length))
    if found != [streak_of_run(0, length, 1), streak_of_run(3, length, 1)] {
      fail WrongAnswer { shape }
    }
  }

  for length in [10, 1_000_000_000_000] {
    shape = "three runs of {length}"
    found = measure(shape, 1s, small_memory, () => feed_three_runs(length))
    whole = Streak { start: 0, end: 3 * length, total: 4 * length }
    if found != [whole, streak_of_run(0, length, 2), streak_of_run(2, length, 3)] {
      fail WrongAnswer { shape }
    }
  }
}

// The streak that's one run of this score, after this many lengths.
fn streak_of_run(lengths: Size, length: Size, score: Int) -> Streak {
  Streak { start: lengths * length, end: (lengths + 1) * length, total: score * length }
}

fn main() {
  size = if Env.args() is [count] { count.to_int() else panic("not a number") } else { 4_000_000 }
  pairs = size / 2
  rounds = size / 6

  check_shape("gains", List.filled(size, 1), 1, size, size)
  check_shape("staircase", staircase(pairs), pairs, 1, 2 * pairs)
  check_shape("funnel", funnel(pairs), pairs, 1, 2 * pairs)
  check_shape("absorbed funnel", funnel(pairs) + [2 * pairs], 1, 2 * pairs + 1, 3 * pairs)
  check_shape("ties", funnel_then_ties(rounds), 2 * rounds, 1, 2 * rounds)
  check_random(size)
  check_stream(size)
  check_forgetting(2 * size)
  check_displacing(pairs)
  check_long_dip(pairs)
  check_runs()
}
