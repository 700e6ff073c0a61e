#!/bin/sh
# Runs the built program, $PROGRAM, on a tree that gets its results by `cp -a` or tar. Both set the
# dates of folders that are already there, which stamps them as a trip away and back would.
set -eu
. "$(dirname "$0")/helpers.sh"

by_cp() { cp -a staging/. tree/; }
by_tar() { tar -cf - -C staging . | tar -xf - -C tree; }

# Delivers one new lot to bench-1.
deliver() {
  lot=$((lot + 1))
  rm -rf staging
  mkdir -p staging/bench-1/lot-$lot
  [ $way = by_cp ] || sleep 1  # tar rounds dates down to a second, perhaps to before the last run.
  echo 0.30 > staging/bench-1/lot-$lot/c.sor
  pause
  $way
}

new_backed_up_benches() {
  new_case bench-1/lot-1/a.sor bench-2/b.sor
  lot=1
  full
  survey 0
}

expect_one_doubt() {
  survey 1
  expect 'at risk: 1 in doubt\.$'
  expect 'in doubt  ./bench-1/lot-1/a.sor  (same size and date as its copy'
  grep a.sor out > doubt
  survey 1 --folders-only
  [ "$(cat out)" = ./bench-1/lot-1/ ]
}

# Deliveries between runs raise no alarm.
for way in by_tar by_cp; do
  new_backed_up_benches
  for day in 1 2 3; do
    deliver
    survey 0
    incremental
    survey 0
  done
  [ -z "$(wrong_in_restore)" ]
done

# Nor does one beside a run that can't reach the bench.
way=by_cp
new_backed_up_benches
back_up 'copied ./bench-2/' ./bench-2/
deliver
survey 0

# A run that can reach it does, and a later delivery changes nothing.
new_backed_up_benches
incremental
deliver
expect_one_doubt
mv doubt first_doubt
sleep 1  # The report's times are in seconds.
deliver
expect_one_doubt
diff first_doubt doubt

# So does a run that's logged late.
new_backed_up_benches
noted=$(date -Ins)
pause
deliver
survey 0
incremental
survey 0
echo "$noted" >> runs
expect_one_doubt

# A file at risk keeps its word and its cause.
new_backed_up_benches
mv tree/bench-1/lot-1 tree/bench-1/shipped-1
for step in pause deliver; do
  $step
  survey 1
  expect 'at risk: 1 missing\.$'
  expect '^Moved or renamed (1)'
  expect 'missing   ./bench-1/shipped-1/a.sor  (folder ./bench-1/lot-1/ became ./bench-1/shipped-1/)'
done
