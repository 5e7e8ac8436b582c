// The main.stet of a user who rules out every panic and gives the prover no hint. test/release.sh
// releases it in a project of its own. The first argument picks a caller, and the rest are items.
import local/streaks { Finder, LimitedFinder, Limits }

must not panic

fn print_regions(depths: [Int]) {
  var finder = Finder.new()
  for depth in depths {
    if depth > 3 { finder.push(2) } else { finder.push(-3) }
    for streak in finder.take_settled() { Console.print("{depths[streak.start..streak.end]}") }
  }

  for streak in finder.finish() { Console.print("{depths[streak.start..streak.end]}") }
}

fn print_by_match(items: [Int]) {
  var finder = Finder.new()
  for item in items {
    match item {
      0 => finder.push(-3)
      1 => finder.push(0)
      else => finder.push(2)
    }

    for streak in finder.take_settled() { Console.print("{items[streak.start..streak.end]}") }
  }

  for streak in finder.finish() { Console.print("{items[streak.start..streak.end]}") }
}

fn print_without_zeros(items: [Int]) {
  var finder = Finder.new()
  for item in items {
    if item != 0 { finder.push(item) }
    for streak in finder.take_settled() { Console.print("{items[streak.start..streak.end]}") }
  }

  for streak in finder.finish() { Console.print("{items[streak.start..streak.end]}") }
}

fn print_with_zero_for_overflow(items: [Int]) {
  var finder = Finder.new()
  for item in items {
    finder.push(item) catch _ { finder.push(0) }
    for streak in finder.take_settled() { Console.print("{items[streak.start..streak.end]}") }
  }

  for streak in finder.finish() { Console.print("{items[streak.start..streak.end]}") }
}

fn print_by_runs(items: [Int]) {
  var finder = Finder.new()
  for item in items {
    finder.push_run(item, 1)
    for streak in finder.take_settled() { Console.print("{items[streak.start..streak.end]}") }
  }

  for streak in finder.finish() { Console.print("{items[streak.start..streak.end]}") }
}

fn print_by_runs_with_limits(items: [Int]) {
  var finder = LimitedFinder.new(Limits(dip: 5))
  for item in items {
    finder.push_run(item, 1)
    for streak in finder.take_settled() { Console.print("{items[streak.start..streak.end]}") }
  }

  for streak in finder.finish() { Console.print("{items[streak.start..streak.end]}") }
}

fn main() {
  args = Env.args()
  caller = args.first() else return
  items = args[1..].map(arg => arg.to_int() else 0)
  match caller {
    "if-else" => print_regions(items)
    "match" => print_by_match(items)
    "if" => print_without_zeros(items)
    "catch" => print_with_zero_for_overflow(items)
    "runs" => print_by_runs(items)
    "limited-runs" => print_by_runs_with_limits(items)
    else => Log.line("there's no such caller")
  }
}
