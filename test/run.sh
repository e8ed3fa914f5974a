#!/bin/sh
# Tests the output and exit codes of the built program, $PROGRAM. It runs in an empty folder.
set -eu

# Runs a command, saves what it prints in the files out and err, and checks its exit code.
expect_exit() {
  expected_code=$1
  shift
  code=0
  "$@" > out 2> err || code=$?
  if [ "$code" != "$expected_code" ]; then
    echo "$*: expected exit code $expected_code, but got $code: $(cat err)"
    exit 1
  fi
}

expect_text() {
  grep -qF -- "$2" "$1" || { echo "expected '$2' in $1, but got: $(cat "$1")"; exit 1; }
}

examples=$(dirname "$0")/../examples

for name in hayride dogsled market; do
  expect_exit 1 "$PROGRAM" --middle "$examples/$name.json"
  expect_exit 0 "$PROGRAM" "$examples/$name.json" "$name.svg"
  expect_text "$name.svg" '>CLEAR<'
done

# These two cut a rounded corner.
expect_exit 1 "$PROGRAM" --middle "$examples/hayride.json"
expect_text out 'Tightest spot: unit 4 (last wagon) is 1.44 m over the left edge'
expect_exit 1 "$PROGRAM" --middle "$examples/dogsled.json"
expect_text out 'Tightest spot: unit 5 (sled) is 1.57 m over the right edge'

expect_exit 1 "$PROGRAM" --middle "$examples/market.json"
expect_text out 'NOT CLEAR: unit 1 (tractor) hits obstacle 1 (island) at step 134.'

expect_exit 1 "$PROGRAM" "$examples/semi.json"
expect_text out 'NOT CLEAR: unit 2 (stage trailer) crosses the left edge at step '

cp "$examples/semi.json" plan.json
ln -s plan.json link.svg
expect_exit 2 "$PROGRAM" --middle plan.json link.svg
ln plan.json hard.svg
expect_exit 2 "$PROGRAM" --middle plan.json hard.svg
expect_exit 2 "$PROGRAM" --middle link.svg plan.json
expect_exit 2 "$PROGRAM" --middle /dev/stdin plan.json < plan.json
expect_text err 'the picture would overwrite the plan'
cmp "$examples/semi.json" plan.json

# A link counts as the file that it leads to.
echo 'Put the <svg> picture on the poster.' | tee notes.txt > notes.copy
ln -s notes.txt notes.svg
expect_exit 2 "$PROGRAM" --middle plan.json notes.svg
expect_text err 'notes.svg: the picture would overwrite'
cmp notes.copy notes.txt
ln -s hayride.svg latest
expect_exit 1 "$PROGRAM" --middle plan.json latest
expect_text hayride.svg '>NOT CLEAR<'
ln -s new.svg dangling
expect_exit 1 "$PROGRAM" --middle plan.json dangling
cmp hayride.svg new.svg

# Devices and pipes aren't replaced, and nor is a file that a standard stream is added to.
expect_exit 1 "$PROGRAM" --middle plan.json /dev/null
mkfifo pipe
timeout 60 cat pipe > piped &
expect_exit 1 "$PROGRAM" --middle plan.json pipe
wait
cmp new.svg piped
for stream in /dev/stdout /dev/fd/1 /proc/self/fd/1 /dev/stderr /dev/fd/2 /proc/self/fd/2; do
  cp notes.txt log
  "$PROGRAM" --middle plan.json $stream >> log 2>&1 || [ $? = 1 ]
  expect_text log 'on the poster'
  expect_text log '>NOT CLEAR<'
done

expect_exit 2 "$PROGRAM" missing
expect_text err 'no such file or folder'

expect_exit 0 "$PROGRAM" --help
expect_text out usage
