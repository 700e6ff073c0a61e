#!/bin/sh
# Runs README.md's commands on lists just as they're written, and restores what they copied.
set -eu
. "$(dirname "$0")/helpers.sh"

readme_commands ' full list ' > full.sh
readme_commands ' extra list ' > extra.sh
use_readme_names

mkdir -p results/lot
for odd in plain 'back\nslash' ' spaces ' '-C' '*' "$(printf 'Pr\374fung')"; do
  echo "$odd" > "results/lot/$odd"
done

ln -s nowhere results/lot/link
pause
. ./full.sh
survey 0 --lists lists

# The incremental run takes a new file, but can't list one with a newline, and misses a rename.
echo 1 > results/new
echo 2 > "results/$(printf 'two\nlines')"
mv results/lot results/shipped
pause
sed "s/-C /--newer-mtime=$started -C /; s/ full / incremental /" full.sh | sh -e
survey 1 --lists lists
expect '8 of 9 files will be at risk: 8 missing\.$'
expect 'missing   ./two\\x0alines  (not in the list'

# The second time, there's nothing to copy.
for time in first second; do
  . ./extra.sh
  survey 0 --lists lists
  mv tonight.txt $time.txt
done

grep -q '8 of 9 files will be at risk' first.txt
grep -q '0 of 9 files will be at risk' second.txt

mkdir restored
for archive in archives/*; do tar -xf "$archive" -C restored; done
diff -r --no-dereference -x lot results restored
