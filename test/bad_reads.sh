#!/bin/sh
# Runs README.md's commands just as they're written, while strace makes the disk fail them.
set -eu
. "$(dirname "$0")/helpers.sh"
top=$PWD
strace -o /dev/null true 2> /dev/null || skip "strace can't run here"
readme_commands ' full list ' > full.sh

# Two files are covered by a full run.
start() {
  cd "$(mktemp -d "$top/case.XXXXXX")"
  use_readme_names
  mkdir results/lot
  for name in a b; do seq 10000 > results/lot/$name; done
  pause
  sh "$top/full.sh"
  survey 0 --lists lists
  cp runs.log earlier.log
}

# Usage: run_with FAULT COMMANDS. The fault hits just the calls on ./lot/a, by each of its names.
run_with() {
  strace -fo trace -P "$PWD/results/lot/a" -P a -P ./lot/a -e "inject=$1" sh "$top/$2" 2> errors
}

start
if run_with read:error=EIO full.sh; then echo "a file that can't be read was logged"; exit 1; fi
grep -q 'lot/a: .*Read error' errors
cmp earlier.log runs.log

start
run_with openat:error=EACCES full.sh
grep -q 'lot/a: .*Cannot open' errors
survey 1 --lists lists
expect '1 of 2 files will be at risk: 1 missing\.$'
expect 'missing   ./lot/a  (not in the list of the run'
