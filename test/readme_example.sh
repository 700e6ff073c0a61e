#!/bin/sh
# Runs README.md's first example just as it's written, and compares its report with the one shown.
set -eu
. "$(dirname "$0")/helpers.sh"

# The program is built already, so `stet release -o FILE` only has to put it there.
stet() { install_program "$3"; }

for text in 'stet release' 'mktemp -d' 'mv results/lot-7'; do
  readme_block "$text"
done > example.sh

(export TMPDIR="$top"; . ./example.sh) > printed || [ $? = 1 ]

for text in '2 of 4 files' 'Moved or renamed' 'with an old date' 'in the future' 'copy again'; do
  readme_block "$text"
done > shown

# Prints a report from its verdict on, without blank lines or the time at which a file arrived.
ending() { sed -n '/2 of 4 files/,$p' | sed '/^$/d; s/arrived [-0-9 :]*/arrived/'; }

sed 's/^    //' shown | ending > expected
ending < printed | diff expected -
