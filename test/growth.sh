#!/bin/sh
# Runs books that are large in one way each. They take a few seconds, and would take minutes if the
# work grew as the square of their size.
set -eu

size=300000
header=loop,time,station,backsight,intermediate,foresight

# Takes what the book is like, and the exit code that it should give.
run() {
  code=0
  timeout 60 "$PROGRAM" marks book < answers > report 2> questions || code=$?
  if [ "$code" != "$2" ]; then
    echo "$1: exit code $code, where 124 means that it took over a minute"
    exit 1
  fi
}

awk -v size=$size 'BEGIN { print "mark,height"; for (n = 0; n < size; n++) printf "BM %06d,100\n", n }' > marks
awk -v size=$size -v header=$header 'BEGIN {
  print header
  print "1,08:00,BM 000000,1,,"
  for (n = 1; n < size; n++) printf "1,08:30,bm%06d,,1,\n", n
  print "1,09:00,BM 000000,,,1"
}' > book
: > answers
run "one loop that visits every mark" 0
test "$(grep -c ' exact$' report)" = $size

awk -v size=$size -v header=$header 'BEGIN {
  print header
  for (n = 0; n < size / 3; n++) {
    printf "%d,08:00,BM 000000,1,,\n%d,08:30,BM 000001,,%.4f,\n%d,09:00,BM 000000,,,1\n", n, n, n / 10000, n
  }
}' > book
echo $((size / 3 * 2 + 1)) > answers
run "many loops that disagree about one station, and are all flagged" 1
test "$(grep -c 'FLAGGED for re-running$' report)" = $((size / 3))

awk -v size=$size -v header=$header 'BEGIN {
  print header
  for (n = 1; n <= size / 4; n++) {
    printf "%d,08:00,BM 000000,1,,\n%d,08:20,BM %06d,,1,\n", n, n, n
    printf "%d,08:40,BM %06d,,2,\n%d,09:00,BM 000000,,,1\n", n, n, n
  }
}' > book
awk -v size=$size 'BEGIN { for (n = 0; n < size / 4; n++) print 3 }' > answers
run "many stations that each have their loop flagged" 1
test "$(grep -c ' re-run loop [0-9]*$' report)" = $((size / 4))

awk -v size=$size -v header=$header 'BEGIN {
  print header
  for (n = 0; n < size / 3; n++) {
    printf "%d,08:00,BM 000000,1,,\n%d,08:30,BM 000000,,%.4f,\n%d,09:00,BM 000000,,,1\n", n, n, 2 + n / 10000, n
  }
}' > book
echo 2 > answers
run "many loops that are checked on one mark, with as many values that would each flag them all" 1
test "$(grep -c ', and flag loops 0, 1, 2 and [0-9]* more$' questions)" = $((size / 3))
test "$(grep -c '^It was checked on "BM 000000"' report)" = $((size / 3))

awk -v size=$size -v header=$header 'BEGIN {
  print header
  for (n = 0; n < size / 2; n++) printf "%d,08:00,BM %06d,1,,\n%d,09:00,BM %06d,,,2\n", n, n, n, n
}' > book
: > answers
run "many loops that are beyond the limit" 1
test "$(grep -c ' -1000.0 mm ' questions)" = $((size / 2))
test "$(grep -c '^Its misclosure is beyond' report)" = $((size / 2))
