#!/bin/sh
# Plays the built game, $PROGRAM. It runs in an empty folder.
set -eu

expect_text() {
  grep -qF -- "$1" out || { echo "expected '$1', but the game ended with:"; tail -20 out; exit 1; }
}

# Wins an auction knowing only what a player can see: it passes, and buys wherever a hint says that
# a pass went wrong.
win_by_hints() {
  plan=""
  for _step in 1 2 3 4 5 6 7 8 9 10 11 12 13 14 15; do
    printf '%s pass\nhint\n' "$plan" | "$PROGRAM" "$@" > out
    if grep -q 'Dinner is served' out; then return; fi
    if grep -q 'No plan wins' out; then plan="$plan buy"; else plan="$plan pass"; fi
  done
  echo "the hints for '$*' led to '$plan', which doesn't win"
  exit 1
}

# One auction of each level, and the largest number.
for number in 1 3 7 12 15 9223372036854775807; do
  win_by_hints "$number"
  if grep -q '.\{81\}' out; then echo "auction $number has a line over 80 columns"; exit 1; fi
done

# The owner's banquet, the next, the slowest to find of the first 4,000, and the largest number.
for number in 1 2 3873 9223372036854775807; do
  timeout 10 "$PROGRAM" --banquet "$number" < /dev/null > out
  win_by_hints --banquet "$number"
  expect_text 'Type next for another banquet.'
  if grep -q '.\{81\}' out; then echo "banquet $number has a line over 80 columns"; exit 1; fi
done

# The largest numbers have a target from the start, and the win bears it out.
for series in "" --banquet; do
  win_by_hints $series 9223372036854775807
  printf 'hint more\n%s pass\n' "$plan" | "$PROGRAM" $series 9223372036854775807 > out
  expect_text ' down to '
  borne_out=$(sed -n 's/^Get \(.*\) down to \(.*\) by \(crate .*\)/That left \1 \2, .* \3/p' out)
  grep -qx -- "$borne_out" out || { echo "the win doesn't say '$borne_out'"; exit 1; }
done

# Grabbing loses, and the player can rewind and win.
printf 'buy\nbuy\npass pass\nhint\nrewind\np b p p b\nledger\nquit\n' | "$PROGRAM" > out
expect_text "You can't pay for crate 2"
expect_text 'It slipped away at crate 1'
expect_text 'Dinner is served!'

# Bytes that aren't text, a line of a million moves and a long sitting do no harm.
{
  printf '\377\000\033[2J\n'
  yes p | head -n 1000000 | tr '\n' ' '
  echo
  yes 'rewind
p p' | head -n 50000
  printf 'rewind\np b p p b'
} | "$PROGRAM" > out
expect_text "I don't know that command"
expect_text 'Dinner is served!'
