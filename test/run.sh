#!/bin/sh
# Tests the output and exit codes of the built program, $PROGRAM. It runs in an empty folder.
set -eu

# Runs a command, saves what it prints in the files out and err, and checks its exit code.
expect_exit() {
  expected_code=$1
  shift
  code=0
  "$@" > out 2> err || code=$?
  if [ "$code" != "$expected_code" ]; then
    echo "$*: expected exit code $expected_code, but got $code: $(cat err)"
    exit 1
  fi
}

expect_text() {
  grep -qF -- "$2" "$1" || { echo "expected '$2' in $1, but got: $(cat "$1")"; exit 1; }
}

cp "$(dirname "$0")/../examples/bridge.net" .
expect_exit 1 "$PROGRAM" bridge.net list.csv < /dev/null
expect_text out 'Observations: 20  Rejected: 0  Unknowns: 8'

printf 'y\nwrong prism\ny\n\ns\n' > answers
expect_exit 0 "$PROGRAM" bridge.net list.csv < answers
expect_text out 'Saved 2 rejections.'
expect_text list.csv 'above 3.29: wrong prism'

ln -s bridge.net link
expect_exit 2 "$PROGRAM" bridge.net link --replace < answers
expect_text err "can't be saved over the network"

# Prints a review's answers, and has a command change the folder between its rejection and its save.
answer_around() {
  printf 'y\nwrong prism\n'
  for _ in $(seq 300); do
    if grep -q 'Step 2' out; then break; fi
    sleep 0.1
  done
  eval "$1"
  printf 's\n'
}

save_after() {
  cp bridge.net site.net
  : > out
  answer_around "$1" | expect_exit 1 "$PROGRAM" site.net "$2" --replace
  expect_text err "That list wasn't saved: the rejections can't be saved over the network"
  expect_text out 'above 3.29: wrong prism'
  cmp bridge.net "$2"
}

save_after 'ln -s site.net linked.csv' linked.csv
mkdir new
save_after 'rmdir new; ln -s . new' new/site.net
save_after 'mv site.net moved.csv' moved.csv

# A folder that goes missing during the review fails the save, and the list is printed.
mkdir lists
: > out
answer_around 'rmdir lists' | expect_exit 1 "$PROGRAM" bridge.net lists/out.csv
expect_text err "That list wasn't saved"
expect_text out 'above 3.29: wrong prism'

# An editor puts a new file in the network's place. Many disks give the old one's number to the next
# file that's made, but that doesn't make it the network.
cp bridge.net site.net
: > out
answer_around 'cp site.net edited; mv edited site.net; echo old > later.csv' \
  | expect_exit 0 "$PROGRAM" site.net later.csv --replace
expect_text later.csv 'above 3.29: wrong prism'

# The list is saved, but the cleaned network can't be after this change to the folder.
clean_after() {
  rm -f list.csv clean.net
  cp bridge.net site.net
  : > out
  answer_around "$1" | expect_exit 1 "$PROGRAM" site.net list.csv --clean "$2" --replace
  expect_text out 'Saved 1 rejection.'
  expect_text err "the cleaned network wasn't saved: $3"
  expect_text list.csv 'above 3.29: wrong prism'
}

clean_after 'ln -s site.net clean.net' clean.net "the cleaned network can't be saved over the network"
cmp bridge.net site.net
clean_after 'mv site.net clean.net' clean.net "the cleaned network can't be saved over the network"
cmp bridge.net clean.net
clean_after 'ln -s list.csv clean.net' clean.net "the cleaned network can't be saved over the list"
clean_after 'ln -s clean.net list.csv' clean.net "the cleaned network can't be saved over the list"
mkdir final
clean_after 'rmdir final' final/clean.net '"final/clean.net": no such file or folder'

ln list.csv twin.net
expect_exit 2 "$PROGRAM" bridge.net list.csv --clean twin.net --replace < answers
expect_text err "the cleaned network can't be saved over the list"

expect_exit 2 "$PROGRAM" missing list.csv
expect_text err 'no such file or folder'

expect_exit 0 "$PROGRAM" --help
expect_text out usage
