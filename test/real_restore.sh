#!/bin/sh
# Runs the built program, $PROGRAM, beside a real backup made with find and tar. What it reports has
# to be just what a real restore gets wrong, and copying the proposed folders has to mend that.
set -eu
. "$(dirname "$0")/helpers.sh"

mkdir -p tree/lot-7/otdr tree/limits tree/bench-2 tree/bench-3 tree/imports laptop/field
for file in tree/lot-7/otdr/a.sor tree/limits/loss.csv laptop/field/b.sor; do echo 1 > $file; done
mkfifo tree/pipe
ln -s /nowhere tree/link
full
survey 0
[ "$(stat -c %a history/surveys)" = 600 ]

mv tree/lot-7 tree/shipped-7
mv laptop/field tree/imports/
echo 2 > tree/limits/loss.csv
touch -d '30 days ago' tree/limits/loss.csv
echo 1 > tree/bench-3/good.csv
touch -d tomorrow tree/bench-3/early.csv
for unit in 1 2 3; do
  touch -d '3 hours ago' tree/bench-2/$unit.csv
  sleep 1.1
done

stamps > before
survey 1
stamps | diff before -
expect 'missing   ./shipped-7/otdr/a.sor  (folder ./lot-7/ became ./shipped-7/)'
expect 'missing   ./imports/field/b.sor .* came in with ./imports/field/'
expect 'outdated  ./limits/loss.csv .* arrived'
expect 'missing   ./bench-2/1.csv .* by a clock 3h 0m slow'
expect './bench-3/early.csv  (until'

incremental
awk '$1 == "missing" || $1 == "outdated" { print $2 }' out | sort > reported
wrong_in_restore | diff reported -

copy_proposed_folders
survey 0
[ -z "$(wrong_in_restore)" ]

# Names that aren't UTF-8, or that have a newline, survive the trip through the list and the log.
mv tree/shipped-7 "tree/$(printf 'Pr\374fung 7')"
mv tree/imports/field "tree/imports/$(printf 'two\nlines')"
copy_proposed_folders
survey 0
[ -z "$(wrong_in_restore)" ]

# A folder is taken out, worked on during a run, and put back, all between two surveys.
mv tree/bench-3 laptop/
echo 1 > laptop/bench-3/retest.csv
incremental
mv laptop/bench-3 tree/
[ "$(wrong_in_restore)" = ./bench-3/retest.csv ]
copy_proposed_folders
survey 0
[ -z "$(wrong_in_restore)" ]

# A history that would be saved in the tree through a link is refused.
ln -s tree/planted surveys
stamps > before
"$PROGRAM" tree --runs runs --history . 2> out || [ $? = 2 ]
expect 'symbolic link'
stamps | diff before -
