// Examples of runs of equal scores, as a user of the package would feed them.
import streaks { Finder, NegativeLength, Overflow, Streak }

const most = Int.max_value()
const least = Int.min_value()
const trillion = 1_000_000_000_000
const last_position = Size.largest()

// Returns each streak as (start, end, total).
fn as_tuples(all: [Streak]) -> List<(Int, Int, Int)> {
  all.map(streak => (streak.start, streak.end, streak.total))
}

// Each run is (score, length).
fn fed(runs: [(Int, Int)]) -> Finder {
  var finder = Finder.new()
  for (score, length) in runs { finder.push_run(score, length) }
  finder
}

test "a run adds its score times its length, and positions count its items" {
  finder = fed([(2, 3), (-3, 1), (2, 2)])
  expect finder.position == 6
  expect as_tuples(finder.finish()) == [(0, 6, 7)]
}

test "runs of zeros are kept inside a streak, and left off its ends" {
  var finder = fed([(0, 4), (1, 3), (0, 2)])
  finder.push(1)
  finder.push_run(0, 5)
  expect finder.position == 15
  expect as_tuples(finder.finish()) == [(4, 10, 4)]
}

test "a length of 0 adds nothing, and a negative one is refused" {
  score = each(-9, 0, 9, least, most)
  var finder = Finder.new()
  finder.push(5)
  finder.push_run(score, 0)
  expect finder.push_run(score, -1) fails NegativeLength { length: -1 }
  expect finder.push_run(score, least) fails NegativeLength(e) and e.length == least
  finder.push(1)
  expect finder.position == 2
  expect as_tuples(finder.finish()) == [(0, 2, 6)]
  expect "{NegativeLength { length: -1 }}" == "the length of a run is -1, but it can't be negative"
}

test "streaks settle when a run passes the lowest point" {
  var finder = Finder.new()
  finder.push(5)
  finder.push_run(-1, 4)
  expect finder.take_settled() == []
  finder.push_run(-1, 3)
  expect as_tuples(finder.take_settled()) == [(0, 1, 5)]
  finder.push_run(2, 2)
  expect as_tuples(finder.finish()) == [(8, 10, 4)]
}

test "runs of a trillion items" {
  finder = fed([(2, trillion), (-1, trillion), (3, trillion)])
  expect as_tuples(finder.finish()) == [(0, 3 * trillion, 4 * trillion)]
}

test "a run of losses never overflows, even if its total doesn't fit in an Int" {
  finder = fed([(most, 1), (each(least, -trillion), trillion), (2, 2)])
  expect as_tuples(finder.finish()) == [(0, 1, most), (trillion + 1, trillion + 3, 4)]
}

test "a run that overflows names the item that does, and changes nothing" {
  var finder = fed([(most - 10, 1), (-1, 2)])
  expect finder.push_run(3, each(5, trillion, most)) fails Overflow { position: 7 }
  expect finder.position == 3
  finder.push_run(3, 4)
  expect as_tuples(finder.finish()) == [(0, 7, most)]
}

test "runs can use up every position, and no more" {
  score = each(-1, 0, 1)
  var finder = fed([(0, last_position - 2)])
  expect finder.push_run(score, each(3, most)) fails Overflow(e) and e.position == last_position
  expect finder.push_run(most, 3) fails Overflow(e) and e.position == last_position - 1
  finder.push_run(1, 2)
  finder.push_run(score, 0)
  expect finder.push(score) fails Overflow(e) and e.position == last_position
  expect as_tuples(finder.finish()) == [(last_position - 2, last_position, 2)]
}

// Scores near the ends of an Int make some runs overflow partway through.
type SmallScore = Int where -4 <= it <= 3
type SmallLength = Int where 0 <= it <= 6
type Step = run(SmallScore, SmallLength) | huge_run(SmallScore, SmallLength) | take_settled

// Returns the step's run, or none if it's a take.
fn Step.as_run(self) -> (Int, Int)? {
  match self {
    :run(score, length) => (score, length)
    :huge_run(eighths, length) => (eighths * (most / 8), length)
    :take_settled => none
  }
}

// Returns the finder as it is after the run's items have been pushed one at a time.
fn after_items(take finder: Finder, score: Int, length: Int) -> Finder {
  for _ in 0..length { finder.push(score) }
  finder
}

test "a run does what its items do one at a time" (steps: List<Step>, is_nearly_full: Bool) {
  var by_runs = fed([(0, if is_nearly_full { last_position - 20 } else { 0 })])
  var by_items = copy by_runs
  for step in steps {
    if step.as_run() is some((score, length)) {
      by_items = after_items(copy by_items, score, length) catch overflow {
        expect by_runs.push_run(score, length) fails Overflow(e) and e == overflow
        continue
      }

      by_runs.push_run(score, length)
    } else {
      expect by_runs.take_settled() == by_items.take_settled()
    }

    expect by_runs.position == by_items.position
  }

  expect by_runs.finish() == by_items.finish()
}
