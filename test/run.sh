#!/bin/sh
# Tests the output and exit codes of the built program, $PROGRAM. It runs in an empty folder.
set -eu

# Runs a command, saves what it prints in the files out and err, and checks its exit code.
expect_exit() {
  expected_code=$1
  shift
  code=0
  "$@" > out 2> err || code=$?
  if [ "$code" != "$expected_code" ]; then
    echo "$*: expected exit code $expected_code, but got $code: $(cat err)"
    exit 1
  fi
}

expect_text() {
  grep -qF -- "$2" "$1" || { echo "expected '$2' in $1, but got: $(cat "$1")"; exit 1; }
}

printf 'mark,height\nBM 12A,100\n' > marks
cat > book <<'END'
loop,time,station,backsight,intermediate,foresight
1,08:00,BM 12A,1.5,,
1,09:00,bm12a,,,1.496
END
expect_exit 0 "$PROGRAM" marks book
expect_text out 'Loop 1: misclosure +4.0 mm'

expect_exit 2 "$PROGRAM" marks missing
expect_text err 'no such file or folder'

expect_exit 0 "$PROGRAM" marks book --save-catalog next
cmp marks next

# A broken link is a name that's taken, and nothing is written through it.
ln -s gone link
mkdir folder
for taken in next link folder; do
  expect_exit 2 "$PROGRAM" marks book --save-catalog $taken
  expect_text err "$taken: already exists"
done
test ! -e gone

expect_exit 3 "$PROGRAM" marks book --save-catalog nowhere/next
expect_text out 'Loop 1: misclosure +4.0 mm'
expect_text err nowhere/next

expect_exit 0 "$PROGRAM" --help
expect_text out usage
