#!/bin/sh
# Runs README.md's loop that copies folders again, just as it's written, round after round.
set -eu
. "$(dirname "$0")/helpers.sh"
use_readme_commands

# The links that are copied lead to this result, so that writing through one would show.
new_case_with_link_target() {
  new_readme_case
  mkdir -p results/bench/lot results/draft
  echo one > results/bench/lot/a
}

recopy() { pause; sh "$top/loop.sh"; pause; }

newest_copy() { find recopied -name shipped | sort | tail -n 1; }

# Usage: replace_link TARGET FILE. A link that has been copied gives way to a file or a folder.
replace_link() {
  new_case_with_link_target
  ln -s "$PWD/results/$1" results/draft/ref
  full
  survey 0
  mv results/draft results/shipped
  recopy

  rm results/shipped/ref
  mkdir -p "$(dirname "results/shipped/$2")"
  echo two > "results/shipped/$2"
  touch -d 2026-01-01 "results/shipped/$2"
  recopy

  echo one | diff - results/bench/lot/a
  [ ! -L "$(newest_copy)/ref" ]
  echo two | diff - "$(newest_copy)/$2"
  survey 0
}

replace_link bench/lot/a ref
replace_link bench/lot ref/a

# Usage: make_entry KIND PATH ROUND
make_entry() {
  case $1 in
    file) echo "$3" > "$2" ;;
    folder) mkdir "$2" && echo "$3" > "$2/a" ;;
    hard-link) ln "results/shipped/only-$3" "$2" ;;
    relative-link) ln -s "only-$3" "$2" ;;
    link-to-file) ln -s "$PWD/results/bench/lot/a" "$2" ;;
    link-to-folder) ln -s "$PWD/results/bench/lot" "$2" ;;
    link-to-nothing) ln -s "$PWD/results/bench/lot/missing" "$2" ;;
  esac
}

# Each kind of entry gives way to each other, in a folder that's copied by itself or with the whole
# tree. Each round also has one file that no other round has.
kinds='file folder hard-link relative-link link-to-file link-to-folder link-to-nothing'
for proposed in ./shipped/ ./; do
  new_case_with_link_target
  full
  for round in 1 2; do
    rm -rf results/shipped
    mkdir results/shipped
    echo $round > results/shipped/only-$round
    for first in $kinds; do
      for second in $kinds; do
        if [ $round = 1 ]; then kind=$first; else kind=$second; fi
        make_entry $kind results/shipped/$first-then-$second $round
      done
    done

    find results/shipped -exec touch -h -d 2026-01-01 {} +
    [ $proposed != ./ ] || touch -d 2026-01-01 results/limits
    stamps > before
    recopy

    # The tree is as it was, the newest copy is just like it, and no earlier copy is spoiled.
    stamps | diff before -
    diff -r --no-dereference results/shipped "$(newest_copy)"
    find recopied -name only-1 -exec cat {} + > kept
    echo 1 | diff - kept
    tail -n 1 runs.log | grep -q " copied $proposed\$"
    survey 0
  done
done
