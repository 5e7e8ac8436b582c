#!/bin/sh
# Checks the callers that feed a finder in a loop, take its settled streaks on each pass, and slice
# their items by every streak. It writes them all into one user's program, which rules out panics,
# and then proves, releases and tries that program.
#
# To test another such loop, add it to one of the three groups below. A caller of any other shape
# goes in test/user/other_callers.txt.
set -eu
. test/user/project.sh

# Takes the caller's name, the statements that feed it an item, and any of these as NAME=VALUE:
#   finder  How it makes its finder.
#   limits  What main passes it, as a parameter of that name.
#   before  A statement before its loop.
#   loop    Its loop's first line.
add_caller() (
  name=$1 feed=$2 finder='Finder.new()' limits= before= loop='for item in items'
  shift 2
  for option; do export "$option"; done

  show='Console.print("{items[streak.start..streak.end]}")'
  echo "    \"$name\" => $name(items${limits:+, $limits})" >> arms.txt
  cat >> callers.txt << STET

fn $name(items: [Int]${limits:+, limits: Limits}) {
  var finder = $finder
  $before
  $loop {
    $feed
    for streak in finder.take_settled() { $show }
  }

  for streak in finder.finish() { $show }
}
STET
)

add_for_both() {
  add_caller "$1" "$2"
  add_caller "$1_with_limits" "$2" finder='LimitedFinder.new(Limits(dip: 5))'
}

# The program's first argument picks one of the callers added so far, and the rest are the items.
write_program() {
  cat > src/main.stet << STET
import local/streaks { Finder, LimitedFinder, Limits }

must not panic
must terminate
$(cat callers.txt)

fn main() {
  args = Env.args()
  caller = args.first() else return
  items = args[1..].map(arg => arg.to_int() else 0)
  match caller {
$(cat arms.txt)
    else => Log.line("there's no such caller")
  }
}
STET
}

# 1. The kinds of loop that README.md says need no hint. The prover's search can tell apart loops
# that look alike, such as one whose scores are constants and one that pushes the item itself.
add_for_both push_each 'finder.push(item)'
add_caller push_each_with_any_limits 'finder.push(item)' \
  finder='LimitedFinder.new(limits)' limits='Limits(dip: 1, least_total: 4)'

add_for_both push_if_even 'if item % 2 == 0 { finder.push(item) }'
add_for_both push_unless_zero 'if item != 0 { finder.push(item) }'
add_for_both push_in_if_else 'if item < 0 { finder.push(-1) } else { finder.push(item) }'
add_for_both push_constants_in_if_else 'if item > 3 { finder.push(2) } else { finder.push(-3) }'
add_for_both push_in_every_arm \
  'match item { 0 => finder.push(-3); 1 => finder.push(0); else => finder.push(2) }'
add_for_both push_in_some_arms \
  'match item { 0 => {}; 1..=9 => finder.push(1); 10 => finder.push(0); else => finder.push(-5) }'

add_for_both push_or_skip 'finder.push(item) catch _ { continue }'
add_for_both push_or_stop 'finder.push(item) catch _ { break }'
add_for_both push_or_zero 'finder.push(item) catch _ { finder.push(0) }'
add_for_both push_or_zero_in_branch \
  'if item > 3 { finder.push(item) catch _ { finder.push(0) } } else { finder.push(-3) }'

add_for_both run_each 'finder.push_run(item, 1)'
add_for_both run_of_small_score 'finder.push_run(item % 5, 1)'
add_for_both run_in_if_else 'if item > 3 { finder.push_run(2, 1) } else { finder.push_run(-3, 1) }'
add_for_both run_or_push \
  'match item { 0 => {}; 1 => finder.push(2); else => finder.push_run(-3, 1) }'

# 2. Loops that begin with README.md's hint.
add_caller push_in_two_ifs \
  'invariant finder.position == at
    if item > 3 { finder.push(2) }
    if item <= 3 { finder.push(-3) }' \
  loop='for at, item in items'

write_program
stet prove > said.txt 2>&1 || complain "A loop fails an ordinary proof:"

# 3. Loops with no hint that only a release's longer search proves. A change to a Finder's claims
# can lose that proof.
add_caller runs_of_varying_lengths \
  'if item < 0 or item > items.size - at { break }
    finder.push_run(item - 3, item)
    at += item' \
  before='var at = 0'

write_program
stet release > said.txt 2>&1 || complain "A loop can't be released:"

# Takes the lines that the release should print, joined by spaces, and then its arguments.
prints() {
  wanted=$1
  shift
  out/main "$@" > said.txt 2>&1 || complain "The release fails on $*:"
  [ "$(paste -s -d ' ' said.txt)" = "$wanted" ] || complain "On $*, it should print $wanted:"
}

most=9223372036854775807
prints "[5, 6] [9]" push_constants_in_if_else 5 6 0 0 9
prints "[7, 1, 8] [4]" push_in_every_arm 1 7 1 8 0 0 1 4 1
prints "[4] [3, -1, 2]" push_unless_zero 4 -5 3 -1 2 0
prints "[$most] [7]" push_or_zero $most 1 -$most 7
prints "[4] [3, -1, 2]" run_each 4 -5 3 -1 2
prints "[4] [3, -1, 2]" run_each_with_limits 4 -5 3 -1 2
prints "[5, 6] [9]" push_in_two_ifs 5 6 0 0 9
