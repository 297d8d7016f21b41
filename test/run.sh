#!/bin/sh
# Tests the output and exit codes of the built program, $PROGRAM. It runs in an empty folder.
set -eu

# Runs a command, saves what it prints in the files out and err, and checks its exit code.
expect_exit() {
  expected_code=$1
  shift
  code=0
  "$@" > out 2> err || code=$?
  if [ "$code" != "$expected_code" ]; then
    echo "$*: expected exit code $expected_code, but got $code: $(cat err)"
    exit 1
  fi
}

expect_text() {
  grep -qF -- "$2" "$1" || { echo "expected '$2' in $1, but got: $(cat "$1")"; exit 1; }
}

printf '>1\nGATTACAG\n' > yana.fa
printf '>1\nTGTAATC\n' > puka.fa
printf '# yana: 1 marker\nyana\tCTGTA\t1\n# puka: no markers (it has no string of its own)\n' > expected
expect_exit 0 "$PROGRAM" -k 5 -c 1 yana.fa puka.fa
diff expected out

cp out list.txt
expect_exit 0 "$PROGRAM" --identify list.txt yana.fa
expect_text out '# yana: matches yana'

ln yana.fa hard.fa
ln -s yana.fa soft.fa
for link in hard soft; do
  expect_exit 2 "$PROGRAM" -k 5 yana.fa puka.fa $link.fa
  expect_text err "yana.fa for yana, and $link.fa for $link"
done

if [ -c /dev/full ]; then
  expect_exit 101 sh -c '"$PROGRAM" -k 5 yana.fa > /dev/full'
  expect_text err 'the report is incomplete'
  printf '>1\nGATTACAGR\n' > mixed.fa
  expect_exit 101 sh -c '"$PROGRAM" -k 5 mixed.fa > /dev/full'
  expect_text err 'mixed.fa: it has 1 mixed letter,'
  expect_exit 101 sh -c '"$PROGRAM" --identify list.txt yana.fa > /dev/full'
  expect_text err 'the answer is incomplete'
fi

mkfifo pipe.fa
expect_exit 1 "$PROGRAM" yana.fa pipe.fa
expect_text err "isn't a regular file"
expect_exit 1 "$PROGRAM" --identify pipe.fa yana.fa
expect_text err "isn't a regular file"

# The system gives this file's size as 0, as some mounted archives and drives do for theirs.
if [ -f /proc/version ]; then
  expect_exit 1 "$PROGRAM" -k 5 yana.fa /proc/version
  expect_text err "isn't the size"
fi

expect_exit 1 "$PROGRAM" missing
expect_text err 'no such file or folder'

expect_exit 0 "$PROGRAM" --help
expect_text out usage
