#!/bin/sh
# Runs the built program, $PROGRAM, through a week of daily deliveries to twelve benches that hold
# 24,000 files. Nothing may be listed, and the history has to stay small.
set -eu
. "$(dirname "$0")/helpers.sh"

# Usage: add_lots TOP NAME FILES. Each bench gets one lot.
add_lots() {
  for bench in $(seq 12); do
    mkdir -p "$1/bench-$bench/$2"
    (cd "$1/bench-$bench/$2" && touch $(seq -f 'unit-%04g.sor' "$3"))
  done
}

for lot in $(seq 20); do add_lots tree lot-$lot 100; done
full
survey 0

for day in $(seq 7); do
  rm -rf staging
  add_lots staging day-$day 10
  pause
  cp -a staging/. tree/
  survey 0 --folders-only
  incremental
  survey 0 --folders-only
done

size=$(stat -c %s history/surveys)
[ "$size" -lt 3000000 ] || { echo "the history has grown to $size bytes"; exit 1; }
