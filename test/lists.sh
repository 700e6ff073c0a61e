#!/bin/sh
# Runs the built program, $PROGRAM, on logs whose runs have lists of what they copied.
set -eu
. "$(dirname "$0")/helpers.sh"

three_results='bench-1/lot-1/a.sor bench-1/lot-1/b.sor bench-2/c.sor'

# Usage: log_list KIND NAME [ENTRIES]
log_list() {
  kind=$1 name=$2
  shift 2
  mkdir -p lists
  for entry; do echo "$entry"; done >> "lists/$name"
  pause
  started=$(date -Ins)
  echo "$started $kind list $name" >> runs
  pause
}

as_reported() { date -u "$@" '+%F %T'; }

# Usage: expect_under HEADING LINE
expect_under() {
  grep -A 1 "^$1 (1):\$" out | grep -q -- "^  $2" || { echo "expected '$2' in:"; cat out; exit 1; }
}

# A file that the full run left out stays so, even if its mode changes.
new_case $three_results
log_list full sunday ./bench-1/lot-1/ ./bench-1/lot-1/a.sor bench-2/c.sor
for step in pause 'chmod 600 tree/bench-1/lot-1/b.sor'; do
  $step
  survey 1 --lists lists
  expect 'at risk: 1 missing\.$'
  expect_under 'Left out by a run' \
    "missing   ./bench-1/lot-1/b.sor  (not in the list of the run at $(as_reported -d "$started"))"
  survey 1 --lists lists --folders-only
  [ "$(cat out)" = ./bench-1/lot-1/ ]
done

# A rewrite that an incremental run left out is outdated. The report's times are in seconds.
new_case $three_results
first_date=$(as_reported -r tree/bench-2/c.sor)
log_list full sunday ./bench-1/lot-1/a.sor ./bench-1/lot-1/b.sor ./bench-2/c.sor
survey 0 --lists lists
sleep 1
echo 0.32 > tree/bench-2/c.sor
survey 0 --lists lists
log_list incremental monday
survey 1 --lists lists
expect 'at risk: 1 outdated\.$'
reason="not in the list of the run at $(as_reported -d "$started"); the copy is dated $first_date"
expect_under 'Left out by a run' "outdated  ./bench-2/c.sor  ($reason)"

# An extra run protects just the files on its list, and tonight's run reaches back past it.
new_case $three_results
full
survey 0
mv tree/bench-1/lot-1 tree/bench-1/shipped-1
touch -d 2020-03-01 tree/limits.xlsx
survey 1 --files-only
printf '%s\0' ./bench-1/shipped-1/a.sor ./bench-1/shipped-1/b.sor ./limits.xlsx | cmp - out
mkdir lists
cp out lists/again
echo 0.30 > tree/bench-2/d.sor
log_list extra again
survey 0 --lists lists
echo longer > limits.xlsx
touch -d 2021-03-01 limits.xlsx
mv limits.xlsx tree/
survey 1 --lists lists
expect 'at risk: 1 outdated\.$'
expect_under 'Arrived with an old date' 'outdated  ./limits.xlsx'

# A delivery after a run casts doubt on just what's on the run's list, as that now stands.
new_case $three_results
full
survey 0
log_list incremental monday
mkdir -p staging/bench-1/lot-2
echo 0.30 > staging/bench-1/lot-2/d.sor
pause
cp -a staging/. tree/
survey 0 --lists lists
printf '%s\n' ./bench-1/lot-1/a.sor ./bench-2/old.sor > lists/monday
touch -d 2020-03-01 tree/bench-2/old.sor
survey 1 --lists lists
expect 'at risk: 2 in doubt\.$'
expect_under 'Arrived with an old date' 'in doubt  ./bench-2/old.sor'
expect_under "Can't be confirmed" 'in doubt  ./bench-1/lot-1/a.sor'

# After another full run, the lists may go, and their folder too.
full
rm -r lists
survey 0 --lists lists
