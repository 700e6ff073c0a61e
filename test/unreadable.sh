#!/bin/sh
# Whatever the real kernel keeps from the survey has to be named, and makes the survey incomplete.
set -eu
. "$(dirname "$0")/helpers.sh"

# Modes don't stop root, so it runs this again without the two capabilities that override them.
mkdir -p -m 0 probe
if ls probe > /dev/null 2>&1; then
  without=--bounding-set=-dac_override,-dac_read_search
  setpriv $without sh -c '! ls probe' 2> /dev/null || skip "modes don't deny this user anything"
  exec setpriv $without sh "$0"
fi

trap 'chmod -R u+rwx .' EXIT

mkdir -p tree/locked tree/names-only/lot tree/unlisted tree/open
for folder in locked names-only names-only/lot unlisted open; do echo 1 > tree/$folder/x; done
full
survey 0

# Exit code 3 wins over 1, and what could be read is still reported.
mv tree/locked/x tree/locked/renamed
mv tree/open tree/shipped
chmod 000 tree/locked
chmod 444 tree/names-only
chmod 111 tree/unlisted
survey 3
expect '1 of 1 file will be at risk: 1 missing. THE SURVEY IS INCOMPLETE.'
sed -n "/^Couldn't be read/,\$p" out > ending
diff ending - << 'END'
Couldn't be read, so not checked (4):
  ./locked  (access is denied)
  ./names-only/lot  (access is denied)
  ./names-only/x  (access is denied)
  ./unlisted  (access is denied)

Folders to copy again (1):
  ./shipped/  (1 file, 2 B, 1 at risk)
END

survey 3 --folders-only 2> errors
echo ./shipped/ | diff - out
printf "backup-misses: couldn't read ./%s: \"access is denied\"\n" \
  locked names-only/lot names-only/x unlisted | diff - errors

mv out list
survey 3 --folders-only --report report 2> same-errors
cmp list out
cmp errors same-errors
sed -n "/^Couldn't be read/,\$p" report | diff ending -

# If the top can't be read, there's no survey at all.
cp history/surveys saved
cp report saved-report
for mode in 000 111 444; do
  chmod $mode tree
  survey 2 2> errors
  grep -q 'access is denied' errors
  cmp saved history/surveys
  survey 2 --report report 2> errors
  cmp saved-report report
done

# What happened out of sight is found once it can be seen.
chmod 755 tree
chmod 755 tree/*
survey 1
expect 'missing   ./locked/renamed  (was ./locked/x)'

# A walk can also run out of open files.
mkdir -p "tree/$(seq -s / 100)"
(ulimit -n 32 && survey 3 2> errors)
expect '^  ./1/2/3/.*  (too many files are open)'

# With --report, the one line that's printed says that the survey is incomplete.
rm -rf tree history runs
mkdir -p tree/bench-1/lot-1 tree/bench-2
touch tree/bench-1/lot-1/a.sor tree/bench-1/lot-1/b.sor tree/bench-2/c.sor
full
survey 0
chmod 000 tree/bench-2
survey 3 --report tonight.txt
echo "After tonight's run, 0 of 2 files will be at risk. THE SURVEY IS INCOMPLETE." | diff - out
grep -A 1 "^Couldn't be read, so not checked" tonight.txt | grep -qF '  ./bench-2  ('
