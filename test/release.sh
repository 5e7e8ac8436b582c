#!/bin/sh
# Checks that careful callers pass an ordinary proof, are released, and print the right streaks.
set -eu
. test/user/project.sh

cp "$package/test/user/released.txt" src/main.stet
stet prove > said.txt 2>&1 || complain "A careful caller can't be proved:"
stet release > said.txt 2>&1 || complain "A careful caller can't be released:"

# Takes the lines that the release should print, joined by spaces, and then its arguments.
prints() {
  wanted=$1
  shift
  out/main "$@" > said.txt 2>&1 || complain "The release fails on $*:"
  [ "$(paste -s -d ' ' said.txt)" = "$wanted" ] || complain "On $*, it should print $wanted:"
}

most=9223372036854775807
prints "[5, 6] [9]" if-else 5 6 0 0 9
prints "[7, 1, 8] [4]" match 1 7 1 8 0 0 1 4 1
prints "[4] [3, -1, 2]" if 4 -5 3 -1 2 0
prints "[$most] [7]" catch $most 1 -$most 7
prints "[4] [3, -1, 2]" runs 4 -5 3 -1 2
prints "[4] [3, -1, 2]" limited-runs 4 -5 3 -1 2
