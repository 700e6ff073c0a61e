#!/bin/sh
# Runs README.md's copying commands just as they're written, while strace makes the disk fail them.
set -eu
. "$(dirname "$0")/helpers.sh"
strace -o /dev/null true 2> /dev/null || skip "strace can't run here"
use_readme_commands
export since=2020-01-01

# Two files are covered by a full run.
new_backed_up_lot() {
  new_readme_case
  mkdir results/lot
  for name in a b; do seq 10000 > results/lot/$name; done
  pause
  sh "$top/full.sh"
  survey 0 --lists lists
  cp runs.log earlier.log
}

# Usage: run_with FAULT COMMANDS. The fault hits just the calls on ./lot/a, by each of its names.
run_with() {
  strace -fo trace -P "$PWD/results/lot/a" -P a -P ./lot/a -e "inject=$1" sh "$top/$2" 2> errors
}

new_backed_up_lot
if run_with read:error=EIO full.sh; then echo "a file that can't be read was logged"; exit 1; fi
grep -q 'lot/a: .*Read error' errors
cmp earlier.log runs.log

for fault in openat:error=EACCES newfstatat:error=EIO; do
  new_backed_up_lot
  run_with $fault full.sh
  grep -q 'lot/a: Warning: Cannot' errors
  survey 1 --lists lists
  expect '1 of 2 files will be at risk: 1 missing\.$'
  expect 'missing   ./lot/a  (not in the list of the run'
done

# Whatever fails, all that a restore could use has to be a true copy, and a file is only safe if it
# has one. Here no run has copied ./lot/a yet.
# Usage: expect_only_true_copies FAULT COMMANDS
expect_only_true_copies() {
  echo "$2 with $1"
  new_readme_case
  mkdir archives lists recopied
  echo "$(date -Ins) full" > runs.log
  pause
  mkdir results/lot
  seq 10000 > results/lot/a
  touch -d 2026-01-01 results/lot/a
  pause
  stamps > before
  run_with "$1" "$2" || [ "$(wc -l < runs.log)" = 1 ]
  grep -q INJECTED trace
  stamps | diff before -

  for archive in $(ls archives); do
    mkdir "recopied/$archive"
    tar -xf "archives/$archive" -C "recopied/$archive"
  done

  find recopied -name '*.part' -prune -o -name a -print > copies
  for copy in $(cat copies); do cmp results/lot/a "$copy"; done
  if [ -s copies ]; then survey 0 --lists lists; else survey 1 --lists lists; fi
}

# A read that finds the end too soon is how tar sees that a file has shrunk.
for commands in full.sh incremental.sh extra.sh; do
  for fault in read:error=EIO read:error=EIO:when=3 read:retval=0 read:retval=0:when=3 \
      openat:error=EACCES openat:error=EIO; do
    expect_only_true_copies $fault $commands
  done
done

for fault in read,copy_file_range,ioctl:error=EIO openat:error=EACCES; do
  expect_only_true_copies $fault loop.sh
done
