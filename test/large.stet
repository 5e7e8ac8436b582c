// Runs large sequences through a built program, and prints how long each took. The first argument,
// if there is one, is how many items to use.
import random
import streaks { Streak }

data WrongAnswer { shape: Text }

fn timed_find(shape: Str, scores: [Int]) -> List<Streak> {
  start = Clock.monotonic()
  found = streaks.find(scores, score => score)
  elapsed = Clock.monotonic() - start
  Console.print("{shape}: {found.size} streaks in {scores.size} items, in {elapsed}")
  found
}

// Checks the number of streaks, and the first one's end and total.
fn check_shape(shape: Str, scores: [Int], count: Int, end: Int, total: Int) {
  found = timed_find(shape, scores)
  if found.size != count or found[0] != (Streak { start: 0, end, total }) {
    fail WrongAnswer { shape }
  }
}

// One large gain, and then small ones on the way down. Without back links, each of those would
// search all the way back to the first, which would take hours.
fn staircase(pairs: Int) -> List<Int> {
  List.filled_by(2 * pairs, at => if at == 0 { 2 * pairs } else if at % 2 == 0 { 1 } else { -2 })
}

// Each gain starts higher and ends lower than the last, so the chain of links holds them all.
fn funnel(pairs: Int) -> List<Int> {
  List.filled_by(2 * pairs, at => if at % 2 == 0 { 2 * pairs - at } else { at - 2 * pairs })
}

fn check_random(size: Int) {
  var rng = random.new(1999)
  scores = List.filled_by(size, _ => rng.below(21) - 11)
  found = timed_find("random", scores)
  gains_found = found.sum(streak => scores[streak.start..streak.end].count(score => score > 0))
  if gains_found != scores.count(score => score > 0)
      or found.any(streak => streak.total != scores[streak.start..streak.end].sum()) {
    fail WrongAnswer { shape: "random" }
  }
}

fn main() {
  size = if Env.args() is [count] { count.to_int() else panic("not a number") } else { 4_000_000 }
  pairs = size / 2

  check_shape("gains", List.filled(size, 1), 1, size, size)
  check_shape("staircase", staircase(pairs), pairs, 1, 2 * pairs)
  check_shape("funnel", funnel(pairs), pairs, 1, 2 * pairs)
  check_shape("absorbed funnel", funnel(pairs) + [2 * pairs], 1, 2 * pairs + 1, 3 * pairs)
  check_random(size)
}
