#!/bin/sh
# Tries the built program, $PROGRAM, on long runs. It starts in an empty folder.
set -eu

expect_text() {
  grep -qF -- "$2" "$1" || { echo "expected '$2' in $1, but got: $(tail "$1")"; exit 1; }
}

# A week's fermentation, in which each controller dies once. It prints the same both times.
for name in first second; do
  "$PROGRAM" --duration 7d --every 1h '2d crash primary' '3d restart primary' '5d crash standby' > $name
done
cmp first second
expect_text first 'standby takes command in epoch 2'
expect_text first 'primary takes command in epoch 3'
expect_text first 'never overheated'

# A month of random crashes and cuts.
"$PROGRAM" --chaos --duration 30d --every 1d > chaos
expect_text chaos 'refuses'
expect_text chaos 'never overheated'

# The same month, with a new target every hour.
set --
for i in $(seq 0 719); do set -- "$@" "${i}h target $((10 + i % 11)).$((i % 10))"; done
"$PROGRAM" --chaos --duration 30d --every 1d "$@" > targets
expect_text targets '720 given'
expect_text targets 'never overheated'

# The same again, with a swap every hour too. Each controller has 360 spares.
for i in $(seq 0 2 719); do set -- "$@" "${i}h30m replace primary" "$((i + 1))h30m replace standby"; done
"$PROGRAM" --chaos --duration 30d --every 1d "$@" > spares
expect_text spares '719:30:00.000  !! replace standby'
expect_text spares 'never overheated'

# A month in which one valve can't hold the target.
"$PROGRAM" --duration 30d --every 1d '0s crash lower-valve' '1m target 10' > astray
expect_text astray 'Astray:    over 1 °C from target 10.0 °C, 0:01:01.000 to 720:00:00.000'

# Output that can't be written is an error of its own, whether it's a run or the help.
expect_lost() {
  code=0
  "$PROGRAM" "$1" 2> error || code=$?
  [ $code -eq 3 ] || { echo "$1: expected exit code 3 for lost output, but got $code" >&2; exit 1; }
  expect_text error 'output was lost' >&2
}

for option in --chaos --help -h; do
  expect_lost $option >&-
  if [ -w /dev/full ]; then expect_lost $option > /dev/full; fi
done
