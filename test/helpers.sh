# What the scripts share: a real backup of ./tree, made with find and tar, a way to survey it, and
# README.md's commands.

# Usage: new_case [FILES]. Moves to a new folder, whose tree holds just these files.
top=$PWD
new_case() {
  cd "$(mktemp -d "$top/case.XXXXXX")"
  for file; do
    mkdir -p "$(dirname "tree/$file")"
    echo 0.31 > "tree/$file"
  done
}

# The kernel's stamps are only good to a few milliseconds, so keep events apart.
pause() { sleep 0.05; }

# Usage: back_up KIND FOLDER [TESTS FOR FIND]
archives=100
back_up() {
  kind=$1
  shift
  pause
  started=$(date -Ins)
  archives=$((archives + 1))
  (cd tree && find "$@" ! -type d ! -type p -print0 | tar -cf "../$archives.tar" --null -T -)
  printf '%s %s\n' "$started" "$kind" >> runs
  pause
}

full() { back_up full .; previous=$started; }
incremental() { back_up incremental . -newermt "$previous"; previous=$started; }

# Prints the files that a restore lacks, or has other contents for.
wrong_in_restore() {
  rm -rf restored
  mkdir restored
  for archive in *.tar; do tar -xmf "$archive" -C restored; done
  (cd tree && find . -type f ! -exec cmp -s {} ../restored/{} \; -print | sort)
}

# Usage: survey EXIT_CODE [OPTIONS]. The output goes in the file `out`.
survey() {
  expected=$1
  shift
  pause
  code=0
  "$PROGRAM" tree --runs runs --history history "$@" > out || code=$?
  [ "$code" = "$expected" ] || { echo "expected exit code $expected, not $code"; cat out; exit 1; }
  pause
}

expect() { grep -q -- "$1" out || { echo "expected '$1' in:"; cat out; exit 1; }; }

copy_proposed_folders() {
  survey 1 --folders-only
  while IFS= read -r folder; do back_up "copied $folder" "$folder"; done < out
}

stamps() { find tree/ -printf '%p %s %T@ %C@\n' | sort; }

skip() { echo "$1" > "$SKIP_FILE"; exit 0; }

# Usage: readme_block TEXT. Prints the indented block of README.md that has this text.
readme=$(dirname "$0")/../README.md
readme_block() {
  awk -v RS= -v text="$1" '/^    / && index($0, text) { print; n++ } END { exit n != 1 }' "$readme"
}

# Usage: install_program FILE. Makes that file run the built program.
install_program() {
  mkdir -p "$(dirname "$1")"
  printf '#!/bin/sh\nexec "$PROGRAM" "$@"\n' > "$1"
  chmod +x "$1"
}

# Saves README.md's copying commands in $top, as full.sh, incremental.sh, extra.sh and loop.sh, and
# puts the program on the path for them.
use_readme_commands() {
  readme_block ' full list ' > "$top/full.sh"
  readme_block ' extra list ' > "$top/extra.sh"
  readme_block ' --folders-only |' > "$top/loop.sh"

  # README.md gives these two changes in words. The run copies what's dated after $since.
  sed 's/-C /--newer-mtime="${since?}" -C /; s/ full / incremental /' "$top/full.sh" \
    > "$top/incremental.sh"

  install_program "$top/bin/backup-misses"
  PATH=$top/bin:$PATH
}

# Moves to a new folder with an empty tree, where the tree and the log have README.md's names too.
new_readme_case() {
  new_case
  mkdir results
  ln -s results tree
  ln -s runs.log runs
}
