// Examples of each limit, as a user of the package would give them.
import streaks { LimitedFinder, Limits, Overflow }
import ./helpers { as_tuples, least, most }

fn found(scores: [Int], limits: Limits) -> List<(Int, Int, Int)> {
  as_tuples(streaks.find_limited(scores, score => score, limits))
}

// Returns what's taken after each score, and then what the finish gives.
fn handed_over(scores: [Int], limits: Limits) -> List<List<(Int, Int, Int)>> {
  var finder = LimitedFinder.new(limits), batches = List<List<(Int, Int, Int)>>()
  for score in scores {
    finder.push(score)
    batches.push(as_tuples(finder.take_settled()))
  }

  batches + [as_tuples(finder.finish())]
}

test "a dip may lose exactly the limit, and gains within a deeper one are streaks of their own" {
  scores = [5, -2, 1, -3, 6]
  expect found(scores, Limits()) == [(0, 5, 7)]
  expect found(scores, Limits(dip: 4)) == [(0, 5, 7)]
  expect found(scores, Limits(dip: 3)) == [(0, 1, 5), (2, 3, 1), (4, 5, 6)]
}

test "a dip limit of 0 bridges zeros, and no loss" {
  scores = [0, 2, 0, 3, -1, 4, 0]
  expect found(scores, Limits(dip: 0)) == [(1, 4, 5), (5, 6, 4)]
  expect found(scores, Limits(dip: 1)) == [(1, 6, 8)]
}

test "after a deep dip, the next one is measured from a new peak" {
  scores = [10, -3, 2, -3, 5, -1, 9]
  expect found(scores, Limits()) == [(0, 7, 19)]
  expect found(scores, Limits(dip: 3)) == [(0, 1, 10), (2, 3, 2), (4, 7, 13)]
}

test "streaks settle as soon as a dip is too deep" {
  expect handed_over([10, -2, 1, -3, 2, -2, 4], Limits(dip: 3))
    == [[], [], [], [(0, 1, 10), (2, 3, 1)], [], [(4, 5, 2)], [], [(6, 7, 4)]]
}

test "a copy of a finder carries on by itself, from partway through a dip" {
  var original = LimitedFinder.new(Limits(dip: 3))
  for score in [5, -3] { original.push(score) }
  var copied = copy original
  original.push(4)
  for score in [-1, 6] { copied.push(score) }
  expect as_tuples(original.finish()) == [(0, 3, 6)]
  expect as_tuples(copied.finish()) == [(0, 1, 5), (3, 4, 6)]
}

test "only an allowed stretch can overflow" {
  expect found([most, -5, 6], Limits(dip: 4)) == [(0, 1, most), (2, 3, 6)]
  expect found([most, -5, 6], Limits(dip: 5)) fails Overflow { position: 2 }
  expect found([most, least, most], Limits(dip: most)) == [(0, 1, most), (2, 3, most)]
}

test "the least total keeps the streaks that reach it" {
  scores = [4, -9, 2, -9, 7, -9, 4]
  expect found(scores, Limits(least_total: 4)) == [(0, 1, 4), (4, 5, 7), (6, 7, 4)]
  expect found(scores, Limits(least_total: each(1, 0, -5, least)))
    == [(0, 1, 4), (2, 3, 2), (4, 5, 7), (6, 7, 4)]
}

test "the least total can be the largest Int" {
  expect found([most - 1, -most, most - 1, 1], Limits(least_total: most)) == [(2, 4, most)]
}

test "the least total applies after the dip limit" {
  scores = [5, -2, 1, -3, 6]
  expect found(scores, Limits(least_total: 7)) == [(0, 5, 7)]
  expect found(scores, Limits(dip: 3, least_total: 7)) == []
}

test "only the settled streaks that reach the least total are handed over" {
  expect handed_over([10, -2, 1, -3, 2, -2, 4], Limits(dip: 3, least_total: 2))
    == [[], [], [], [(0, 1, 10)], [], [(4, 5, 2)], [], [(6, 7, 4)]]
}

test "a count keeps the highest totals, the earlier on ties, in order of position" {
  scores = [4, -9, 2, -9, 7, -9, 4]
  expect found(scores, Limits(count: 2)) == [(0, 1, 4), (4, 5, 7)]
  expect found(scores, Limits(least_total: 5, count: 3)) == [(4, 5, 7)]
  expect found(scores, Limits(count: 0)) == []
  expect found(scores, Limits(count: each(4, 5, most))) == found(scores, Limits())
}

test "of two streaks that tie, a better one displaces the later" {
  expect found([4, -9, 4, -9, 7], Limits(count: 2)) == [(0, 1, 4), (4, 5, 7)]
}

test "with a count, every streak comes at the finish" {
  expect handed_over([10, -2, 1, -3, 2, -2, 4], Limits(dip: 3, least_total: 2, count: 2))
    == [[], [], [], [], [], [], [], [(0, 1, 10), (6, 7, 4)]]
}

test "the least total and the count make no difference to an overflow" {
  limits = Limits(dip: 5, least_total: each(1, most), count: each(none, 0, 1))
  expect found([most, -5, 6], limits) fails Overflow { position: 2 }
}

test "a refused score leaves the kept streaks and the dip as they were" {
  var finder = LimitedFinder.new(Limits(dip: 5, count: 2))
  for score in [3, -3, most, -5] { finder.push(score) }
  expect finder.push(6) fails Overflow { position: 4 }
  expect finder.position == 4
  for score in [-1, 6] { finder.push(score) }
  expect as_tuples(finder.finish()) == [(2, 3, most), (5, 6, 6)]
}

test "a negative limit is refused" {
  expect Limits(dip: -1) fails :dip(-1)
  expect Limits(dip: least) fails :dip(least)
  expect Limits(dip: 0, count: -1) fails :count(-1)
  expect "{streaks.NegativeLimit.count(-2)}" == "the count is -2, but it can't be negative"
  expect "{streaks.NegativeLimit.dip(-1)}" == "the dip limit is -1, but it can't be negative"
}

test "if both limits are negative, the error names the dip limit" {
  expect Limits(dip: -1, count: -2) fails streaks.NegativeLimit(e)
    and "{e}" == "the dip limit is -1, but it can't be negative"
}

test "each item is scored once, in order, and none after an overflow" {
  var seen = List<Int>()
  expect streaks.find_limited([3, -9, most, 1, 2], item => {
    seen.push(item)
    item
  }, Limits(dip: 1, count: 0)) fails Overflow { position: 3 }

  expect seen == [3, -9, most, 1]
}
