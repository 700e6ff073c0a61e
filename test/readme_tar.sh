#!/bin/sh
# Runs README.md's tar commands just as they're written, and restores what they copied.
set -eu
. "$(dirname "$0")/helpers.sh"
use_readme_commands
new_readme_case

mkdir -p results/lot
for odd in plain 'back\nslash' ' spaces ' '-C' '*' "$(printf 'Pr\374fung')"; do
  echo "$odd" > "results/lot/$odd"
done

ln -s nowhere results/lot/link
pause
. "$top/full.sh"
survey 0 --lists lists

# The incremental run takes a new file, but can't list one with a newline, and misses a rename.
echo 1 > results/new
echo 2 > "results/$(printf 'two\nlines')"
mv results/lot results/shipped
pause
since=$started sh -e "$top/incremental.sh"
survey 1 --lists lists
expect '8 of 9 files will be at risk: 8 missing\.$'
expect 'missing   ./two\\x0alines  (not in the list'

# The second time, there's nothing to copy.
for time in first second; do
  . "$top/extra.sh"
  survey 0 --lists lists
  mv tonight.txt $time.txt
done

grep -q '8 of 9 files will be at risk' first.txt
grep -q '0 of 9 files will be at risk' second.txt

mkdir restored
for archive in archives/*; do tar -xf "$archive" -C restored; done
diff -r --no-dereference -x lot results restored
