// Compares the package with the slow method, which is written from the words of SPEC.md and the
// rules in NOTES.md alone.
import random
import streaks { Finder, LimitedFinder, Limits, Overflow, Streak }

// Its total is wider than an Int, so that the slow method never overflows.
data Stretch { start: Size, end: Size, total: i128 }

// Whether a stretch that ends with the last of these scores loses more than the dip limit.
fn ends_too_deep(scores: [Int], dip: Int?) -> Bool {
  limit = dip else return false
  var loss: i128 = 0
  for score in reverse scores {
    loss -= score
    if loss > limit { return true }
  }

  false
}

// The best allowed stretch between from and to, and the shortest on ties, if any has a positive
// total.
fn best_stretch(scores: [Int], from: Size, to: Size, dip: Int?) -> Stretch? {
  var best = Stretch { start: from, end: from, total: 0 }
  for start in from..to {
    var total: i128 = 0
    for end in start + 1..=to {
      if ends_too_deep(scores[start..end], dip) { break }
      total += scores[end - 1]
      is_shorter = end - start < best.end - best.start
      if total > best.total or (total == best.total and is_shorter) {
        best = Stretch { start, end, total }
      }
    }
  }

  if best.total > 0 { best } else { none }
}

fn slow_method(scores: [Int], from: Size, to: Size, dip: Int? = none) -> List<Stretch> {
  best = best_stretch(scores, from, to, dip) else return []
  slow_method(scores, from, best.start, dip) + [best] + slow_method(scores, best.end, to, dip)
}

// The size of the shortest prefix that has an allowed stretch whose total is too large for an Int.
fn overflowing_prefix(scores: [Int], dip: Int? = none) -> Size? {
  for size in 1..=scores.size {
    if best_stretch(scores, 0, size, dip) is some(best) and best.total > Int.max_value() {
      return size
    }
  }

  none
}

fn widened(found: [Streak]) -> List<Stretch> {
  found.map(streak => Stretch { start: streak.start, end: streak.end, total: streak.total })
}

fn expect_agreement(scores: [Int]) {
  expect widened(streaks.find(scores, score => score)) == slow_method(scores, 0, scores.size)
}

test "every sequence of up to six scores from -2 to 2" {
  for size in 0..=6 {
    for number in 0..5.pow(size) {
      expect_agreement(List.filled_by(size, at => number / 5.pow(at) % 5 - 2))
    }
  }
}

test "long sequences that drift down, stay level or drift up" {
  drift = each(-1, 0, 1)
  spread = each(2, 5, 100)
  var rng = random.new(1999)
  for _ in 0..10 {
    expect_agreement(List.filled_by(150, _ => rng.below(2 * spread + 1) - spread + drift))
  }
}

test "scores of any size" (scores: List<Int>) {
  if overflowing_prefix(scores) is some(size) {
    expect streaks.find(scores, score => score) fails Overflow(e) and e.position == size - 1
  } else {
    expect_agreement(scores)
  }
}

// The streaks that a huge gain would leave as they are, and so any other score too.
fn final_streaks(scores: [Int], dip: Int? = none) -> List<Stretch> {
  later = slow_method(scores + [1_000_000], 0, scores.size + 1, dip)
  slow_method(scores, 0, scores.size, dip).filter(stretch => later.has(stretch))
}

type Score = Int where -4 <= it <= 3
type Length = Int where 0 <= it <= 4
type Step = push(Score) | push_run(Score, Length) | take_settled

test "take_settled has handed over just the streaks that are final" (steps: List<Step>) {
  var finder = Finder.new(), scores = List<Int>(), taken = List<Streak>()
  for step in steps + [:take_settled] {
    match step {
      :push(score) => {
        finder.push(score)
        scores.push(score)
      }
      :push_run(score, length) => {
        finder.push_run(score, length)
        scores.grow_by(length, score)
      }
      :take_settled => {
        taken.append(finder.take_settled())
        expect widened(taken) == final_streaks(scores)
      }
    }
  }
}

// The stretches that the limits keep, in their order.
fn chosen(stretches: [Stretch], limits: Limits) -> List<Stretch> {
  strong = stretches.filter(stretch => stretch.total >= limits.least_total)
  count = limits.count else return strong
  strong.filter(stretch => {
    higher = strong.count(other => other.total > stretch.total)
    earlier_ties =
      strong.count(other => other.total == stretch.total and other.end <= stretch.start)
    higher + earlier_ties < count
  })
}

fn limited_slow_method(scores: [Int], limits: Limits) -> List<Stretch> {
  chosen(slow_method(scores, 0, scores.size, limits.dip), limits)
}

fn expect_limited_agreement(scores: [Int], limits: Limits) {
  found = streaks.find_limited(scores, score => score, limits)
  expect widened(found) == limited_slow_method(scores, limits)
}

test "every sequence of up to six scores from -2 to 2, under a dip limit" {
  limits = Limits(dip: each(none, 0, 1, 2, 3))
  for size in 0..=6 {
    for number in 0..5.pow(size) {
      expect_limited_agreement(List.filled_by(size, at => number / 5.pow(at) % 5 - 2), limits)
    }
  }
}

test "long sequences under limits" {
  drift = each(-1, 0, 1)
  limits = Limits(dip: each(0, 4, 9, 20), least_total: each(1, 5), count: each(none, 3, 10))
  var rng = random.new(2027)
  for _ in 0..5 {
    expect_limited_agreement(List.filled_by(80, _ => rng.below(11) - 5 + drift), limits)
  }
}

type Limit = Int where it >= 0

test "scores and limits of any size" (
  scores: List<Int>,
  dip: Limit?,
  least_total: Int,
  count: Limit?,
) {
  limits = Limits(dip, least_total, count)
  if overflowing_prefix(scores, dip) is some(size) {
    expect streaks.find_limited(scores, score => score, limits) fails Overflow(e)
      and e.position == size - 1
  } else {
    expect_limited_agreement(scores, limits)
  }
}

type LimitUpToFive = Int where 0 <= it <= 5

test "a limited finder hands over just the final streaks that it keeps, and the rest at the finish" (
  steps: List<Step>,
  dip: LimitUpToFive?,
  least_total: LimitUpToFive,
  count: LimitUpToFive?,
) {
  set_time_limit(120s)
  limits = Limits(dip, least_total, count)
  var finder = LimitedFinder.new(limits), scores = List<Int>(), taken = List<Streak>()
  for step in steps {
    match step {
      :push(score) => {
        finder.push(score)
        scores.push(score)
      }
      :push_run(score, length) => {
        finder.push_run(score, length)
        scores.grow_by(length, score)
      }
      :take_settled => {
        taken.append(finder.take_settled())
        expect widened(taken)
          == if count is none { chosen(final_streaks(scores, dip), limits) } else { [] }
      }
    }
  }

  expect widened(taken + finder.finish()) == limited_slow_method(scores, limits)
  expect_limited_agreement(scores, limits)
}
