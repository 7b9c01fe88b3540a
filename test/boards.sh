#!/bin/sh
# Every number has to keep its board. A change to the order of the random draws, or to which boards
# are turned down, would give other boards that pass every other check.
set -eu

# Takes a series, the checksum of its boards as they're printed, and their numbers.
expect_boards() {
  series=$1 expected=$2
  shift 2
  for number in "$@"; do echo "$series $number"; done | "$PROGRAM" > out
  found=$(sed -n '/^===/,/^Ties go/p' out | cksum)
  [ "$found" = "$expected" ] || { echo "some $series has changed: the checksum is $found"; exit 1; }
}

# The numbers that are listed singly have a rival who overspent and made no difference, on the first
# board that's otherwise fit to offer.
expect_boards auction '911570747 26234' $(seq 30) 796 2402
expect_boards banquet '2188656602 40970' $(seq 30) 137 149 391 482 569
