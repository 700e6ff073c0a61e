#!/bin/sh
# Saves reports on a real disk, with --report, and tries the places where one mustn't be saved.
set -eu
. "$(dirname "$0")/helpers.sh"

mkdir -p tree/bench-1/lot-1 tree/bench-2 lists reports
touch tree/bench-1/lot-1/a.sor tree/bench-1/lot-1/b.sor tree/bench-2/c.sor
full
survey 0

mv tree/bench-1/lot-1 tree/bench-1/shipped-1
survey 1
expect '^Moved or renamed (2):'
expect '^  missing   ./bench-1/shipped-1/a.sor '
expect '^  missing   ./bench-1/shipped-1/b.sor '
expect '^  ./bench-1/shipped-1/  (2 files'
sed 1d out > undated

# The file has to hold that report, but for the survey's time. It's then removed.
expect_saved() {
  head -n 1 "$1" | grep -q '^Survey of /.*/tree at '
  sed 1d "$1" | diff undated -
  rm "$1"
}

survey 1 --files-only --report tonight.txt
printf './bench-1/shipped-1/%s.sor\0' a b | cmp - out
expect_saved tonight.txt

survey 1 --folders-only --report tonight.txt
echo ./bench-1/shipped-1/ | diff - out
expect_saved tonight.txt

for file in tonight.txt "$PWD/reports/a b" tree/../tree.txt history/report lists/report \
    "$(printf 'Pr\374fung')"; do
  survey 1 --lists lists --report "$file"
  echo "After tonight's run, 2 of 3 files will be at risk: 2 missing." | diff - out
  expect_saved "$file"
done

# A link is followed, even to a file that's missing, and a file that's there keeps its mode.
ln -s reports/first latest
survey 1 --report latest
chmod 600 reports/first
survey 1 --report latest
[ -L latest ]
[ "$(stat -c %a reports/first)" = 600 ]
expect_saved reports/first

# Usage: refused FILE REASON
refused() {
  survey 2 --lists lists --files-only --report "$1" 2> errors
  [ ! -s out ]
  grep -q "the report can't be saved to $1: .*$2" errors || { cat errors; exit 1; }
}

refused nowhere/tonight.txt 'no such file or folder'
[ ! -e nowhere ]
refused reports "it's a folder"
refused history/surveys "history's own file"

# What can't be replaced in one step isn't written at all.
mkfifo pipe
refused pipe ''
echo kept > opened
refused /dev/fd/3 '' 3>> opened
echo kept | diff - opened

ln -s tree/planted to-missing
ln -s tree/bench-2 to-folder
ln tree/bench-2/c.sor hard
stamps > before
for file in tree/new tree/bench-2/c.sor to-missing to-folder/new to-folder/../new hard; do
  refused $file 'outside the tree'
done

stamps | diff before -

# The run log and the lists in use are kept, whichever side a link is on.
mv runs real-runs
ln -s real-runs runs
: > lists/real-monday
: > lists/tuesday
ln -s real-monday lists/monday
for day in monday tuesday; do echo "$(date -Ins) incremental list $day" >> runs; done
ln -s runs to-runs
ln -s lists to-lists
ln -s lists/tuesday to-list
ln real-runs hard-runs
cat runs lists/* > before
for file in runs real-runs to-runs "$PWD/runs" lists/../runs hard-runs lists/monday \
    lists/real-monday ./lists//tuesday to-lists/tuesday to-list; do
  refused "$file" 'the run log, or a list in use'
done

cat runs lists/* | cmp before -
survey 1 --lists lists --report lists/wednesday

# A log that comes through a pipe doesn't keep the report from being saved.
cat runs | "$PROGRAM" tree --runs /dev/stdin --history history --lists lists --report piped > out ||
  [ $? = 1 ]
[ -s piped ]
