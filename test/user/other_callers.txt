// The main.stet of a user who rules out every panic, which test/user.sh proves in a new project.
// It has every caller but the loops that take streaks on each pass, which are in test/loops.sh.
import local/streaks { Finder, LimitedFinder, Limits, Streak, heights_of, is_answer }

must not panic
must terminate

data Word { text: Text, weight: Int }

fn print_gc_rich_regions(dna: [u8]) {
  for streak in streaks.find(dna, base => if base is 'G' | 'C' { 2 } else { -3 }) {
    Console.print(dna[streak.start..streak.end].utf8_lossy())
  }
}

// The score function uses a port.
fn print_first_and_last(words: [Word]) {
  found = streaks.find(words, word => {
    Log.line("scoring {word.text}")
    word.weight
  })

  for streak in found { Console.print("{words[streak.start].text} {words[streak.end - 1].text}") }
}

// The score function edits a variable.
fn print_rallies(prices: [Int]) {
  var previous = 0
  found = streaks.find(prices, price => if price > replace(edit previous, price) { 1 } else { -1 })
  for streak in found { Console.print("{prices[streak.start..streak.end]}") }
}

// A claim of the user's own rests on the package's, for another type of item.
fn vowel_rich_streaks(words: [Word]) -> List<Streak> {
  claim if succeeds {
    every streak in result { streak.total > 0 }
  }

  found = streaks.find(words, word => word.text.bytes.count(byte => byte is 'a' | 'e') - 1)
  for streak in found { Console.print(words[streak.start].text) }
  found
}

// A Finder has no limits, wherever it came from, so it always gives the whole answer.
fn close(take finder: Finder) -> List<Streak> {
  claim is_answer(heights_of(old finder.scores), old finder.taken + result)

  finder.finish()
}

// These three loops leave their streaks until the end, and have no hint. So the prover has to see
// for itself how far push moves.
fn print_with_zero_for_overflow(scores: [Int]) {
  var finder = LimitedFinder.new(Limits(dip: 3))
  for score in scores { finder.push(score) catch _ { finder.push(0) } }
  for streak in finder.finish() { Console.print("{scores[streak.start..streak.end]}") }
}

fn print_without_zeros(scores: [Int]) {
  var finder = LimitedFinder.new(Limits(dip: 3))
  for score in scores {
    if score != 0 { finder.push(score) }
  }

  for streak in finder.finish() { Console.print("{scores[..streak.end]}") }
}

fn print_regions(depths: [Int]) {
  var finder = Finder.new()
  for depth in depths {
    if depth > 3 { finder.push(2) } else { finder.push(-3) }
  }

  for streak in finder.finish() { Console.print("{depths[streak.start..streak.end]}") }
}

// README.md's hint is enough for runs of varying lengths, some of which are refused.
fn print_runs_with_hint(items: [Int]) {
  var finder = Finder.new(), at = 0
  while at < items.size {
    invariant finder.position == at and at <= items.size

    length = min(4, items.size - at)
    finder.push_run(items[at], length) catch _ { finder.push_run(0, length) }
    at += length
  }

  for streak in finder.finish() { Console.print("{items[streak.start..streak.end]}") }
}

// The limits come from outside, so they may be negative.
fn print_best_words(words: [Word], dip: Int, count: Int) {
  found = streaks.find_limited(words, word => {
    Log.line("scoring {word.text}")
    word.weight
  }, Limits(dip: dip, count: count))

  for streak in found { Console.print("{words[streak.start].text} {words[streak.end - 1].text}") }
}

// The length comes from outside, so it may be negative, or too large.
fn print_runs(words: [Word], length: Int) {
  var finder = Finder.new()
  finder.push_run(2, words.size)
  for streak in finder.take_settled() { Console.print(words[streak.start].text) }
  finder.push_run(-1, length)
  for streak in finder.finish() { Console.print("{streak.start}..{streak.end}") }
}

fn print_runs_with_limits(words: [Word], score: Int, limits: Limits) {
  var finder = LimitedFinder.new(limits)
  finder.push_run(score, words.size)
  for streak in finder.finish() { Console.print(words[streak.start].text) }
}

fn main() {
  print_gc_rich_regions("ATGCGAGCTTATCC")
  print_first_and_last([Word { text: "heron", weight: 2 }])
  print_rallies([3, 5, 4, 6])
  _ = vowel_rich_streaks([Word { text: "eager", weight: 0 }])
  print_with_zero_for_overflow([4, -5, 3])
  print_without_zeros([4, 0, 3])
  print_regions([5, 6, 0, 0, 9])
  print_runs_with_hint(Env.args().map(arg => arg.to_int() else 0))
  _ = close(Finder.new())
  print_best_words([Word { text: "heron", weight: 2 }], Env.args().size - 1, 3)
  print_runs([Word { text: "heron", weight: 2 }], Env.args().size - 1)
  print_runs_with_limits([Word { text: "heron", weight: 2 }], 2, Limits(dip: 1))
}
