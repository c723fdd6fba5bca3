#!/bin/sh
# Runs books that are large in one way each. They take a few seconds, and would take minutes if the
# work grew as the square of their size.
set -eu

size=300000
header=loop,time,station,backsight,intermediate,foresight

run() {
  timeout 60 "$PROGRAM" marks book < answers > report 2> questions || {
    echo "$1: exit code $?, where 124 means that it took over a minute"
    exit 1
  }
}

awk -v size=$size 'BEGIN { print "mark,height"; for (n = 0; n < size; n++) printf "BM %06d,100\n", n }' > marks
awk -v size=$size -v header=$header 'BEGIN {
  print header
  print "1,08:00,BM 000000,1,,"
  for (n = 1; n < size; n++) printf "1,08:30,bm%06d,,1,\n", n
  print "1,09:00,BM 000000,,,1"
}' > book
: > answers
run "one loop that visits every mark"
test "$(grep -c ' exact$' report)" = $size
