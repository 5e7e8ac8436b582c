// Compares the package with the slow method, which is written from SPEC.md's words alone.
import random
import streaks { Finder, Overflow, Streak }

// Its total is wider than an Int, so that the slow method never overflows.
data Stretch { start: Size, end: Size, total: i128 }

// The best stretch between from and to, and the shortest on ties, if any has a positive total.
fn best_stretch(scores: [Int], from: Size, to: Size) -> Stretch? {
  var best = Stretch { start: from, end: from, total: 0 }
  for start in from..to {
    var total: i128 = 0
    for end in start + 1..=to {
      total += scores[end - 1]
      is_shorter = end - start < best.end - best.start
      if total > best.total or (total == best.total and is_shorter) {
        best = Stretch { start, end, total }
      }
    }
  }

  if best.total > 0 { best } else { none }
}

fn slow_method(scores: [Int], from: Size, to: Size) -> List<Stretch> {
  best = best_stretch(scores, from, to) else return []
  slow_method(scores, from, best.start) + [best] + slow_method(scores, best.end, to)
}

// The size of the shortest prefix that has a stretch whose total is too large for an Int.
fn overflowing_prefix(scores: [Int]) -> Size? {
  for size in 1..=scores.size {
    if best_stretch(scores, 0, size) is some(best) and best.total > Int.max_value() { return size }
  }

  none
}

fn widened(found: [Streak]) -> List<Stretch> {
  found.map(streak => Stretch { start: streak.start, end: streak.end, total: streak.total })
}

fn expect_agreement(scores: [Int]) {
  expect widened(streaks.find(scores, score => score)) == slow_method(scores, 0, scores.size)
}

test "every sequence of up to six scores from -2 to 2" {
  for size in 0..=6 {
    for number in 0..5.pow(size) {
      expect_agreement(List.filled_by(size, at => number / 5.pow(at) % 5 - 2))
    }
  }
}

test "long sequences that drift down, stay level or drift up" {
  drift = each(-1, 0, 1)
  spread = each(2, 5, 100)
  var rng = random.new(1999)
  for _ in 0..10 {
    expect_agreement(List.filled_by(150, _ => rng.below(2 * spread + 1) - spread + drift))
  }
}

test "scores of any size" (scores: List<Int>) {
  if overflowing_prefix(scores) is some(size) {
    expect streaks.find(scores, score => score) fails Overflow(e) and e.position == size - 1
  } else {
    expect_agreement(scores)
  }
}

// The streaks that a huge gain would leave as they are, and so any other score too.
fn final_streaks(scores: [Int]) -> List<Stretch> {
  later = slow_method(scores + [1_000_000], 0, scores.size + 1)
  slow_method(scores, 0, scores.size).filter(stretch => later.has(stretch))
}

type Score = Int where -4 <= it <= 3
type Step = push(Score) | take_settled

test "take_settled has handed over just the streaks that are final" (steps: List<Step>) {
  var finder = Finder.new(), scores = List<Int>(), taken = List<Streak>()
  for step in steps + [:take_settled] {
    match step {
      :push(score) => {
        finder.push(score)
        scores.push(score)
      }
      :take_settled => {
        taken.append(finder.take_settled())
        expect widened(taken) == final_streaks(scores)
      }
    }
  }
}
