#!/bin/sh
# Runs the built watcher, $PROGRAM, beside real booths, files and signals. It starts in an empty
# folder.
set -eu
booth="$(dirname "$0")/../demo/booth.sh"

fail() {
  echo "$1"
  cat lab/status/tally.txt log
  exit 1
}

await() {
  for _ in $(seq 300); do
    if grep -qsE -- "$1" lab/status/tally.txt; then return; fi
    sleep 0.1
  done
  fail "the tally never matched: $1"
}

start() {
  "$PROGRAM" lab 2>> log &
  watcher=$!
}

mkdir -p lab/data lab/excluded
cat > lab/study.json <<'END'
{"versions": ["A", "B", "C"], "booths": ["b1", "b2", "b3"], "trials": 3, "abandoned_after_seconds": 8}
END
start
trap 'kill "$watcher" 2> /dev/null || true' EXIT

# Three booths run four people each, at the same time.
booths=""
for name in b1 b2 b3; do
  (for turn in 1 2 3 4; do sh "$booth" lab "$name" "$name-$turn" 3; done) &
  booths="$booths $!"
done
for pid in $booths; do wait "$pid"; done
for name in b1 b2 b3; do await "^  $name-4 .*: complete"; done
for version in A B C; do await "^$version +[0-9]+ +0 +[0-9]+ +5$"; done

# Someone quits, and a copy of their file doesn't bring them back, but resuming does.
sh "$booth" lab b1 ann 1
sh "$booth" lab b2 bob 3 2
await '^  bob .*: failed'
await '^  ann .*: abandoned'
mkdir lab/data/backup
cp lab/data/b1-ann.csv lab/data/backup/ann.bak
await '^  ann .*: abandoned.*one session in 2 files'
sh "$booth" lab b1 ann 3
await '^  ann .*: complete.*resumed'

# A file is excluded while the watcher is dead, and the waiting assignments outlast that.
await '^  b2: free, next'
cp -r lab/status/next before
kill -KILL "$watcher"
wait "$watcher" || true
mv lab/data/b1-ann.csv lab/excluded/felt-ill
start
await '^  ann .*: excluded'
diff -r before lab/status/next
mv lab/excluded/felt-ill lab/data/ann.csv
await '^  ann .*: complete'
[ "$(grep -c ': complete' lab/status/tally.txt)" = 13 ] || fail "expected 13 complete sessions"

if "$PROGRAM" lab --once 2> err; then fail "a second watcher ran"; fi
grep -q 'another watcher' err

# Neither a pipe nor a name that isn't UTF-8 stops it.
mkfifo lab/data/pipe.csv
mv lab/data/ann.csv "lab/excluded/$(printf 'ann\377')"
await '^  ann .*: excluded'

kill -TERM "$watcher"
code=0
wait "$watcher" || code=$?
[ "$code" = 143 ] || fail "expected the exit code 143, but got $code"

# The lab is renamed under a watcher, and back, and then deleted and made again.
start
await '^  ann .*: excluded'
sleep 1
mv lab pilot
sleep 3
[ ! -e lab ] || fail "the watcher made its folder again"
mv pilot lab
mv lab/excluded/ann* lab/data/ann.csv
await '^  ann .*: complete'
mv lab pilot
rm -r pilot
mkdir lab
code=0
wait "$watcher" || code=$?
[ "$code" = 1 ] && grep -q 'folder was replaced' log || fail "expected the watcher to give up"
[ -z "$(ls lab)" ] || fail "the watcher wrote in another folder"
