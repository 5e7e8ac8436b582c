#!/bin/sh
# Checks that each kind of loop which README.md says needs no hint passes an ordinary proof. It
# writes a caller for each way to feed each kind of finder, and proves them in a user's project.
set -eu
. test/user/project.sh

show='Console.print("{items[streak.start..streak.end]}")'
calls=

# Takes the caller's name, its finder, and the statement that feeds it an item.
add_caller() {
  calls="$calls; $1(items)"
  cat >> src/main.stet << END

fn $1(items: [Int]) {
  var finder = $2
  for item in items {
    $3
    for streak in finder.take_settled() { $show }
  }

  for streak in finder.finish() { $show }
}
END
}

add_for_both() {
  add_caller "$1" 'Finder.new()' "$2"
  add_caller "$1_with_limits" 'LimitedFinder.new(Limits(dip: 5))' "$2"
}

printf 'import local/streaks { Finder, LimitedFinder, Limits }\n\nmust not panic\n' > src/main.stet

add_for_both push_each 'finder.push(item)'
add_for_both push_in_if 'if item % 2 == 0 { finder.push(item) }'
add_for_both push_in_if_else 'if item < 0 { finder.push(-1) } else { finder.push(item) }'
add_for_both push_in_match \
  'match item { 0 => {}; 1..=9 => finder.push(1); 10 => finder.push(0); else => finder.push(-5) }'
add_for_both push_or_skip 'finder.push(item) catch _ { continue }'
add_for_both push_or_stop 'finder.push(item) catch _ { break }'
add_for_both push_or_zero 'finder.push(item) catch _ { finder.push(0) }'
add_for_both push_or_zero_in_branch \
  'if item > 3 { finder.push(item) catch _ { finder.push(0) } } else { finder.push(-3) }'

add_for_both run_each 'finder.push_run(item % 5, 1)'
add_for_both run_in_if_else 'if item > 3 { finder.push_run(2, 1) } else { finder.push_run(-3, 1) }'
add_for_both run_or_push \
  'match item { 0 => {}; 1 => finder.push(2); else => finder.push_run(-3, 1) }'

# README.md's hint is enough for a loop of another kind.
calls="$calls; runs_with_hint(items)"
cat >> src/main.stet << END

fn runs_with_hint(items: [Int]) {
  var finder = Finder.new(), at = 0
  while at < items.size {
    invariant finder.position == at and at <= items.size

    length = min(4, items.size - at)
    finder.push_run(items[at], length) catch _ { finder.push_run(0, length) }
    at += length
  }

  for streak in finder.finish() { $show }
}
END

printf '\nfn main() { items = Env.args().map(arg => arg.to_int() else 0)%s }\n' "$calls" \
  >> src/main.stet
stet prove > said.txt 2>&1 || complain "A loop needs a hint:"
