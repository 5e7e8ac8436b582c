import ./tests/helpers { as_tuples, last_position, least, most }

fn found(scores: [Int]) -> List<(Int, Int, Int)> { as_tuples(find(scores, score => score)) }

test "the example from Ruzzo and Tompa's paper" {
  expect found([4, -5, 3, -3, 1, 2, -2, 2, -2, 1, 5]) == [(0, 1, 4), (2, 3, 3), (4, 11, 7)]
}

test "there's no streak without a gain" {
  expect found([]) == []
  expect found([0, 0]) == []
  expect found([-1, 0, -7]) == []
}

test "a loss is bridged only if the gains on both sides outweigh it" {
  expect found([3, -2, 3]) == [(0, 3, 4)]
  expect found([2, -2, 3]) == [(0, 1, 2), (2, 3, 3)]
  expect found([3, -2, 2]) == [(0, 1, 3), (2, 3, 2)]
  expect found([2, -2, 2]) == [(0, 1, 2), (2, 3, 2)]
}

test "zeros are kept inside a streak, and left off its ends" {
  expect found([0, 1, 0, 0, 1, 0]) == [(1, 5, 2)]
}

test "a late gain absorbs the streaks before it" {
  expect found([9, -8, 7, -6, 5, -4]) == [(0, 1, 9), (2, 3, 7), (4, 5, 5)]
  expect found([9, -8, 7, -6, 5, -4, 6]) == [(0, 1, 9), (2, 7, 8)]
  expect found([9, -8, 7, -6, 5, -4, 7]) == [(0, 7, 10)]
}

test "items can be of any type" {
  words: List<Text> = ["ad", "herons", "of", "Norfolk", "x"]
  expect find(words, word => word.size - 3) == [Streak { start: 1, end: 4, total: 6 }]
}

test "each item is scored once, in order" {
  var seen = List<Int>()
  _ = find([3, -1, 2], item => {
    seen.push(item)
    item
  })

  expect seen == [3, -1, 2]
}

test "a score function may run a search of its own" {
  items: List<List<Int>> = [[1, -1, 1, -1, 1], [-4], [2, -2, 2, -2, 2], [0], [-1], [3, -3, 3]]
  expect as_tuples(find(items, item => found(item).size - 1)) == [(0, 3, 3), (5, 6, 1)]
}

test "a total that's too large is refused, at the item that makes it so" {
  expect found([most - 1, 1]) == [(0, 2, most)]
  expect found([most, 1]) fails Overflow { position: 1 }
  expect found([least, most, -1, 2, least]) fails Overflow { position: 3 }
  expect "{Overflow { position: 3 }}" == "the total of a streak overflows at item 3"
}

test "nothing is scored after the item that overflows" {
  var seen = List<Int>()
  expect find([most, 1, 2], item => {
    seen.push(item)
    item
  }) fails Overflow { position: 1 }

  expect seen == [most, 1]
}

test "losses never overflow" {
  expect found([least, least, 5, least, least]) == [(2, 3, 5)]
  expect found([most, least, most, -most, most]) == [(0, 1, most), (2, 3, most), (4, 5, most)]
}

test "a finder that's fed nothing has no streaks" {
  var finder = Finder.new(), limited = LimitedFinder.new(Limits(dip: 0, count: 1))
  expect finder.position == 0 and limited.position == 0
  expect finder.take_settled() == [] and limited.take_settled() == []
  expect finder.finish() == [] and limited.finish() == []
}

test "a streak is handed over once, as soon as no later score can change it" {
  var finder = Finder.new()
  for score in [5, -3, 1, -2] { finder.push(score) }
  expect finder.take_settled() == []

  finder.push(-1)
  expect finder.take_settled().map(streak => (streak.start, streak.end)) == [(0, 1), (2, 3)]
  expect finder.take_settled() == []

  finder.push(9)
  expect finder.position == 6
  expect finder.finish() == [Streak { start: 5, end: 6, total: 9 }]
}

test "a streak that has settled is handed over while a later one is still open" {
  var finder = Finder.new()
  for score in [4, -5, 3] { finder.push(score) }
  expect finder.take_settled() == [Streak { start: 0, end: 1, total: 4 }]
  expect finder.finish() == [Streak { start: 2, end: 3, total: 3 }]
}

type Step = push(i8) | take_settled

test "taking streaks along the way doesn't change them" (steps: List<Step>) {
  var finder = Finder.new(), scores = List<Int>(), taken = List<Streak>()
  for step in steps {
    match step {
      :push(score) => {
        finder.push(score)
        scores.push(score)
      }
      :take_settled => taken.append(finder.take_settled())
    }
  }

  expect taken + finder.finish() == find(scores, score => score)
}

test "a finder carries on as if a refused score had never come" {
  var finder = Finder.new()
  finder.push(most - 1)
  expect finder.push(2) fails Overflow { position: 1 }
  finder.push(1)
  expect finder.finish() == [Streak { start: 0, end: 2, total: most }]
}

test "a streak waits for the lowest point, even if only a refused score could change it" {
  var finder = Finder.new()
  for score in [most, -1] { finder.push(score) }
  expect finder.take_settled() == []
  expect finder.push(2) fails Overflow { position: 2 }
  finder.push(1 - most)
  expect finder.take_settled() == [Streak { start: 0, end: 1, total: most }]
}

test "a finder that can't count any further refuses a score, and keeps its streaks" {
  last = last_position - 1
  var finder = Finder.new()
  finder.push_run(0, last)
  finder.push(3)
  expect finder.push(each(-3, 0, 1)) fails Overflow { position: last + 1 }
  expect finder.finish() == [Streak { start: last, end: last + 1, total: 3 }]
  expect "{Overflow { position: last + 1 }}" == "the count of items overflows at item {last + 1}"
}

test "a finder keeps nothing of the streaks that it has handed over" {
  var finder = Finder.new()
  for _ in 0..1000 {
    for score in [3, -2, 1, -2] { finder.push(score) }
    expect finder.take_settled().size == 2
    expect finder.candidates.is_empty() and finder.settled.is_empty()
  }
}

test "a settled streak that misses the least total is forgotten, without being taken" {
  var limited = LimitedFinder.new(Limits(least_total: 4))
  for score in [3, -2, 1, -2] { limited.push(score) }
  expect limited.finder.candidates.is_empty() and limited.finder.settled.is_empty()
  expect limited.settled.is_empty() and limited.best.is_empty()
}

test "a limited finder that can't count any further refuses a score, and keeps its streaks" {
  last = last_position - 1
  var limited = LimitedFinder.new(Limits(dip: 1))
  limited.push_run(0, last)
  limited.push(3)
  expect limited.push(each(-3, -1, 0, 1)) fails Overflow { position: last + 1 }
  expect limited.finish() == [Streak { start: last, end: last + 1, total: 3 }]
}
