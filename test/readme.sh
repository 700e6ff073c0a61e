#!/bin/sh
# Runs README.md's commands on lists just as they're written, and restores what they copied.
set -eu
. "$(dirname "$0")/helpers.sh"

# Each indented block of that section goes in a file of its own.
sed -n '/^## Lists/,/^## How/p' "$(dirname "$0")/../README.md" |
  awk '/^    / { n += !inside; inside = 1; print > ("block-" n); next } { inside = 0 }'
mkdir bin
printf '#!/bin/sh\nexec "$PROGRAM" "$@"\n' > bin/backup-misses
chmod +x bin/backup-misses
PATH=$PWD/bin:$PATH

mkdir -p results/lot
ln -s results tree  # The helpers have other names for these two.
ln -s runs.log runs
for odd in plain 'back\nslash' ' spaces ' '-C' '*' "$(printf 'Pr\374fung')"; do
  echo "$odd" > "results/lot/$odd"
done

ln -s nowhere results/lot/link
pause
. ./block-1
survey 0 --lists lists

# The incremental run takes a new file, but can't list one with a newline, and misses a rename.
echo 1 > results/new
echo 2 > "results/$(printf 'two\nlines')"
mv results/lot results/shipped
pause
sed "s/-C /--newer-mtime=$started -C /; s/ full / incremental /" block-1 | sh -e
survey 1 --lists lists
expect '8 of 9 files will be at risk: 8 missing\.$'
expect 'missing   ./two\\x0alines  (not in the list'

# The second time, there's nothing to copy.
for time in first second; do
  . ./block-2
  survey 0 --lists lists
  mv tonight.txt $time.txt
done

grep -q '8 of 9 files will be at risk' first.txt
grep -q '0 of 9 files will be at risk' second.txt

mkdir restored
for archive in archives/*; do tar -xf "$archive" -C restored; done
diff -r --no-dereference -x lot results restored
