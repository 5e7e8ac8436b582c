#!/bin/sh
# Checks that a caller with runs of varying lengths and no hint is released. Only a release's longer
# search proves it, and a change to a Finder's claims can lose that proof. Run it from the top folder.
set -eu
. test/user/project.sh

cat > src/main.stet << 'END'
import local/streaks { Finder }

must not panic

fn show(items: [Int]) {
  var finder = Finder.new()
  var at = 0
  for item in items {
    if item < 0 or item > items.size - at { break }
    finder.push_run(item - 3, item)
    at += item
    for streak in finder.take_settled() { Console.print("{items[streak.start..streak.end]}") }
  }

  for streak in finder.finish() { Console.print("{items[streak.start..streak.end]}") }
}

fn main() { show(Env.args().map(arg => arg.to_int() else 0)) }
END

stet release > said.txt 2>&1 || complain "A caller with runs of varying lengths can't be released:"
