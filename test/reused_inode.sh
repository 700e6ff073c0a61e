#!/bin/sh
# Replaces a folder with another that has its inode number, so that only their birth times differ.
set -eu
. "$(dirname "$0")/helpers.sh"

inodes_in() { find "$1" -mindepth 1 -printf '%i %f\n' | sort -k 1,1; }

mkdir -p tree/lots laptop
[ "$(stat -c %W tree)" != 0 ] || skip "this disk has no birth times"

# Other programs may take the numbers that are freed, so try many folders, many times.
for attempt in $(seq 40); do
  mkdir $(seq -f 'tree/lots/old-%g' 50)
  full
  survey 0
  inodes_in tree/lots > freed
  rmdir tree/lots/*
  mkdir $(seq -f "tree/lots/new-$attempt-%g" 200)
  mv tree/lots/* laptop
  inodes_in laptop | join freed - > reused
  [ ! -s reused ] || break
done

read -r _ old new < reused || skip "this disk didn't reuse an inode number"

# The run would have copied this file, if its folder had been the one that was there before.
echo 1 > "laptop/$new/loss.csv"
incremental
mv "laptop/$new" "tree/lots/$old"

survey 1 --folders-only
echo "./lots/$old/" | diff - out
incremental
[ "$(wrong_in_restore)" = "./lots/$old/loss.csv" ]
