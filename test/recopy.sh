#!/bin/sh
# Runs README.md's loop that copies folders again, just as it's written, round after round.
set -eu
. "$(dirname "$0")/helpers.sh"
top=$PWD
readme_commands ' --folders-only |' > loop.sh

start() {
  cd "$(mktemp -d "$top/case.XXXXXX")"
  use_readme_names
  mkdir -p results/bench/lot results/draft
  echo one > results/bench/lot/a
}

recopy() { pause; sh "$top/loop.sh"; pause; }

newest_copy() { find recopied -name shipped | sort | tail -n 1; }

# Usage: replace_link TARGET FILE. A link that has been copied gives way to a file or a folder.
replace_link() {
  start
  ln -s "$PWD/results/$1" results/draft/ref
  full
  survey 0
  mv results/draft results/shipped
  recopy

  rm results/shipped/ref
  mkdir -p "$(dirname "results/shipped/$2")"
  echo two > "results/shipped/$2"
  touch -d 2026-01-01 "results/shipped/$2"
  recopy

  echo one | diff - results/bench/lot/a
  [ ! -L "$(newest_copy)/ref" ]
  echo two | diff - "$(newest_copy)/$2"
  survey 0
}

replace_link bench/lot/a ref
replace_link bench/lot ref/a
