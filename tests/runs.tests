// Examples of runs of equal scores, as a user of the package would feed them.
import streaks { Finder, LimitedFinder, Limits, NegativeLength, Overflow, Streak }
import ./helpers { as_tuples, last_position, least, most }

const trillion = 1_000_000_000_000

// Lets one helper serve both kinds of finder.
trait AnyFinder: Copy {
  items(self) -> Size
  feed(edit self, score: Int) fails Overflow
  feed_run(edit self, score: Int, length: Int) fails Overflow | NegativeLength
  settled_streaks(edit self) -> List<Streak>
  last_streaks(take self) -> List<Streak>
}

Finder is AnyFinder {
  fn items(self) -> Size { @position }
  fn feed(edit self, score: Int) { @push(score) }
  fn feed_run(edit self, score: Int, length: Int) { @push_run(score, length) }
  fn settled_streaks(edit self) -> List<Streak> { @take_settled() }
  fn last_streaks(take self) -> List<Streak> { @finish() }
}

LimitedFinder is AnyFinder {
  fn items(self) -> Size { @position }
  fn feed(edit self, score: Int) { @push(score) }
  fn feed_run(edit self, score: Int, length: Int) { @push_run(score, length) }
  fn settled_streaks(edit self) -> List<Streak> { @take_settled() }
  fn last_streaks(take self) -> List<Streak> { @finish() }
}

// Returns the finder as it is after these runs, each of which is (score, length).
fn fed<F: AnyFinder>(take finder: F, runs: [(Int, Int)]) -> F {
  for (score, length) in runs { finder.feed_run(score, length) }
  finder
}

test "a run adds its score times its length, and positions count its items" {
  finder = fed(Finder.new(), [(2, 3), (-3, 1), (2, 2)])
  expect finder.position == 6
  expect as_tuples(finder.finish()) == [(0, 6, 7)]
}

test "runs of zeros are kept inside a streak, and left off its ends" {
  var finder = fed(Finder.new(), [(0, 4), (1, 3), (0, 2)])
  finder.push(1)
  finder.push_run(0, 5)
  expect finder.position == 15
  expect as_tuples(finder.finish()) == [(4, 10, 4)]
}

test "a length of 0 adds nothing, and a negative one is refused" {
  score = each(-9, 0, 9, least, most)
  var finder = Finder.new()
  finder.push(5)
  finder.push_run(score, 0)
  expect finder.push_run(score, -1) fails NegativeLength { length: -1 }
  expect finder.push_run(score, least) fails NegativeLength(e) and e.length == least
  finder.push(1)
  expect finder.position == 2
  expect as_tuples(finder.finish()) == [(0, 2, 6)]
  expect "{NegativeLength { length: -1 }}" == "the length of a run is -1, but it can't be negative"
}

test "streaks settle when a run passes the lowest point" {
  var finder = Finder.new()
  finder.push(5)
  finder.push_run(-1, 4)
  expect finder.take_settled() == []
  finder.push_run(-1, 3)
  expect as_tuples(finder.take_settled()) == [(0, 1, 5)]
  finder.push_run(2, 2)
  expect as_tuples(finder.finish()) == [(8, 10, 4)]
}

test "runs of a trillion items" {
  finder = fed(Finder.new(), [(2, trillion), (-1, trillion), (3, trillion)])
  expect as_tuples(finder.finish()) == [(0, 3 * trillion, 4 * trillion)]
}

test "a run of losses never overflows, even if its total doesn't fit in an Int" {
  finder = fed(Finder.new(), [(most, 1), (each(least, -trillion), trillion), (2, 2)])
  expect as_tuples(finder.finish()) == [(0, 1, most), (trillion + 1, trillion + 3, 4)]
}

test "a run that overflows names the item that does, and changes nothing" {
  var finder = fed(Finder.new(), [(most - 10, 1), (-1, 2)])
  expect finder.push_run(3, each(5, trillion, most)) fails Overflow { position: 7 }
  expect finder.position == 3
  finder.push_run(3, 4)
  expect as_tuples(finder.finish()) == [(0, 7, most)]
}

test "runs can use up every position, and no more" {
  score = each(-1, 0, 1)
  var finder = fed(Finder.new(), [(0, last_position - 2)])
  expect finder.push_run(score, each(3, most)) fails Overflow(e) and e.position == last_position
  expect finder.push_run(most, 3) fails Overflow(e) and e.position == last_position - 1
  finder.push_run(1, 2)
  finder.push_run(score, 0)
  expect finder.push(score) fails Overflow(e) and e.position == last_position
  expect as_tuples(finder.finish()) == [(last_position - 2, last_position, 2)]
}

test "a run of zeros in place of a refused run keeps the positions in step" {
  var finder = Finder.new()
  finder.push(most - 10)
  expect finder.push_run(3, 5) fails Overflow { position: 4 }
  expect finder.position == 1
  finder.push_run(0, 5)
  finder.push(-most)
  finder.push(4)
  expect finder.position == 8
  expect as_tuples(finder.finish()) == [(0, 1, most - 10), (7, 8, 4)]
}

test "a run of zeros is refused too once the positions have run out" {
  var finder = fed(Finder.new(), [(0, last_position - 6)])
  expect finder.push_run(1, 10) fails Overflow(e) and e.position == 1 << 56
  expect finder.push_run(0, 10) fails Overflow(e) and e.position == 1 << 56
  expect finder.position == last_position - 6
  expect finder.finish() == []
}

test "a dip limit of 0 bridges runs of zeros" {
  var finder = fed(LimitedFinder.new(Limits(dip: 0)), [(0, 4), (1, 3), (0, 2)])
  finder.push(1)
  finder.push_run(0, 5)
  expect finder.position == 15
  expect as_tuples(finder.finish()) == [(4, 10, 4)]
}

test "with limits too, a length of 0 adds nothing, and a negative one is refused" {
  score = each(-9, 0, 9, least, most)
  var finder = LimitedFinder.new(Limits(dip: each(none, 0)))
  finder.push(5)
  finder.push_run(score, 0)
  expect finder.push_run(score, -1) fails NegativeLength { length: -1 }
  finder.push(1)
  expect finder.position == 2
  expect as_tuples(finder.finish()) == [(0, 2, 6)]
}

test "a dip takes in every item of its runs" {
  var any_total = LimitedFinder.new(Limits(dip: 3))
  var strong_only = LimitedFinder.new(Limits(dip: 3, least_total: 9))
  any_total.push(10)
  strong_only.push(10)
  expect as_tuples(fed(any_total, [(-1, 3), (2, 4)]).finish()) == [(0, 8, 15)]

  deeper = [(-1, 2), (-1, 2), (2, 4)]
  expect as_tuples(fed(any_total, deeper).finish()) == [(0, 1, 10), (5, 9, 8)]
  expect as_tuples(fed(strong_only, deeper).finish()) == [(0, 1, 10)]
}

test "a dip of a trillion items" {
  runs = [(2, trillion), (-1, trillion), (3, trillion)]
  expect as_tuples(fed(LimitedFinder.new(Limits(dip: trillion)), runs).finish())
    == [(0, 3 * trillion, 4 * trillion)]
  expect as_tuples(fed(LimitedFinder.new(Limits(dip: trillion - 1)), runs).finish())
    == [(0, trillion, 2 * trillion), (2 * trillion, 3 * trillion, 3 * trillion)]
}

test "a loss that doesn't fit in an Int is deeper than any dip limit" {
  finder = fed(LimitedFinder.new(Limits(dip: most)), [(most, 1), (least, trillion), (most, 1)])
  expect as_tuples(finder.finish()) == [(0, 1, most), (trillion + 1, trillion + 2, most)]
}

test "a refused run leaves the dip as it was" {
  var finder = fed(LimitedFinder.new(Limits(dip: 3)), [(10, 1), (-1, 3)])
  expect finder.push_run(most, most) fails Overflow { position: 4 }
  expect finder.push_run(-1, most) fails Overflow(e) and e.position == last_position
  expect finder.take_settled() == []
  finder.push(-1)
  expect as_tuples(finder.take_settled()) == [(0, 1, 10)]
}

test "a dip that's refused for want of a position settles nothing" {
  full = 1 << 56
  var finder = fed(LimitedFinder.new(Limits(dip: 1)), [(0, full - 1)])
  finder.push(3)
  expect finder.push(-3) fails Overflow(e) and e.position == full
  expect finder.push_run(1, -1) fails NegativeLength { length: -1 }
  finder.push_run(1, 0)
  expect finder.position == full
  expect finder.take_settled() == []
  expect as_tuples(finder.finish()) == [(full - 1, full, 3)]
}

// Scores near the ends of an Int make some runs overflow partway through.
type SmallScore = Int where -4 <= it <= 3
type SmallLength = Int where 0 <= it <= 6
type Step = run(SmallScore, SmallLength) | huge_run(SmallScore, SmallLength) | take_settled

// Returns the step's run, or none if it's a take.
fn Step.as_run(self) -> (Int, Int)? {
  match self {
    :run(score, length) => (score, length)
    :huge_run(eighths, length) => (eighths * (most / 8), length)
    :take_settled => none
  }
}

// Returns the finder as it is after the run's items have been pushed one at a time.
fn after_items<F: AnyFinder>(take finder: F, score: Int, length: Int) -> F {
  for _ in 0..length { finder.feed(score) }
  finder
}

// Takes the same steps with two copies of a new finder, one by runs and the other by single items.
fn expect_runs_match_items<F: AnyFinder>(take finder: F, steps: [Step], is_nearly_full: Bool) {
  var by_runs = fed(finder, [(0, if is_nearly_full { last_position - 20 } else { 0 })])
  var by_items = copy by_runs
  for step in steps {
    if step.as_run() is some((score, length)) {
      by_items = after_items(copy by_items, score, length) catch overflow {
        expect by_runs.feed_run(score, length) fails Overflow(e) and e == overflow
        continue
      }

      by_runs.feed_run(score, length)
    } else {
      expect by_runs.settled_streaks() == by_items.settled_streaks()
    }

    expect by_runs.items() == by_items.items()
  }

  expect by_runs.last_streaks() == by_items.last_streaks()
}

type LimitUpToTwelve = Int where 0 <= it <= 12

test "a run does what its items do one at a time, with or without limits" (
  steps: List<Step>,
  is_nearly_full: Bool,
  dip: LimitUpToTwelve?,
  is_dip_huge: Bool,
  least_total: LimitUpToTwelve,
  count: LimitUpToTwelve?,
) {
  limits = Limits(dip.map(n => if is_dip_huge { n * (most / 12) } else { n }), least_total, count)
  expect_runs_match_items(Finder.new(), steps, is_nearly_full)
  expect_runs_match_items(LimitedFinder.new(limits), steps, is_nearly_full)
}

test "zeros can stand in for any refused run, unless the positions run out" (
  steps: List<Step>,
  is_nearly_full: Bool,
  dip: LimitUpToTwelve?,
) {
  var items = if is_nearly_full { last_position - 20 } else { 0 }
  var plain = fed(Finder.new(), [(0, items)])
  var limited = fed(LimitedFinder.new(Limits(dip)), [(0, items)])
  for (score, length) in steps.filter_map(step => step.as_run()) {
    if items + length > last_position {
      expect plain.push_run(0, length) fails Overflow(e) and e.position == last_position
      expect limited.push_run(0, length) fails Overflow(e) and e.position == last_position
    } else {
      plain.push_run(score, length) catch _ { plain.push_run(0, length) }
      limited.push_run(score, length) catch _ { limited.push_run(0, length) }
      items += length
    }

    expect plain.position == items and limited.position == items
  }
}
