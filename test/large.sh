#!/bin/sh
# Runs the built program, $PROGRAM, on 100,000 files with ten years of nightly runs in the log.
set -eu

for lot in $(seq 50); do
  mkdir -p tree/results/lot-$lot
  (cd tree/results/lot-$lot && touch $(seq 2000))
done

seq -f '%g days ago' 3650 | date -Is -f - > runs
echo "$(date -Is -d '3651 days ago') full" >> runs
sleep 0.05
date -Ins >> runs
"$PROGRAM" tree --runs runs --history history > out
grep -q ' 0 of 100,000 files' out

# Eleven lots are renamed, which is one too many to propose one by one.
for lot in $(seq 11); do mv tree/results/lot-$lot tree/results/shipped-$lot; done
"$PROGRAM" tree --runs runs --history history > out || [ $? = 1 ]
[ "$(grep -c '^  missing .* became ' out)" = 22000 ]
tail -n 1 out | grep -qF './results/  (100,000 files'

"$PROGRAM" tree --runs runs --history history --report saved > verdict || [ $? = 1 ]
sed -n 3p out | cmp - verdict
sed 1d out > undated
sed 1d saved | cmp - undated

"$PROGRAM" tree --runs runs --history history --folders-only --max-folders 11 > out || [ $? = 1 ]
seq -f './results/shipped-%g/' 11 | LC_ALL=C sort | diff - out

# A full run's list lacks one lot, and a month of nightly lists follows.
mkdir lists
(cd tree && find . ! -path './results/lot-50/*') > lists/full
echo "$(date -Ins) full list full" >> runs
for lot in $(seq 20 49); do
  grep -F "/lot-$lot/" lists/full > lists/night-$lot
  echo "$(date -Ins) incremental list night-$lot" >> runs
done

"$PROGRAM" tree --runs runs --history history --lists lists --files-only > out || [ $? = 1 ]
seq -f './results/lot-50/%g' 2000 | LC_ALL=C sort | tr '\n' '\0' | cmp - out
