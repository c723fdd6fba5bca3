#!/bin/sh
# Runs a book of 100,000 rows against a catalog of 20,000 marks, with 50 names to confirm and
# 10,000 repeats that disagree.
set -eu

awk 'BEGIN { print "mark,height"; for (n = 0; n < 20000; n++) print "BM " n ",100" }' > marks

# Each mark is levelled to four times, and the catalog gives it a fifth value. For the odd ones, the
# fourth is 10 mm off.
awk 'BEGIN {
  print "loop,time,station,backsight,intermediate,foresight"
  for (loop = 0; loop < 10000; loop++) {
    print loop ",08:00,BM 0,1.5,,"
    for (n = loop * 8; n < loop * 8 + 8; n++) {
      name = (n < 50 ? "Benchmark " : "bm") n % 20000
      print loop ",08:30," name ",," (n >= 60000 && n % 2 ? "1.51" : "1.5") ","
    }
    print loop ",09:00,BM 0,,,1.5"
  }
}' > book

awk 'BEGIN { for (n = 0; n < 10050; n++) print 1 }' > answers
"$PROGRAM" marks book < answers > report 2> questions

test "$(grep -c '^Which mark' questions)" = 50
test "$(grep -c '^Benchmark \([0-9]*\)  *BM \1  *confirmed$' report)" = 50
test "$(grep -c '^The values for' questions)" = 10000
test "$(grep -c ' 100.0000 .* 10.0  kept the catalog.s height$' report)" = 10000
test "$(grep -c ' agreed$' report)" = 10000

# The same again, with all four of a mark's loops flagged in answer to each repeat.
awk 'BEGIN { for (n = 0; n < 10050; n++) print (n < 50 ? 1 : 7) }' > answers
code=0
"$PROGRAM" marks book < answers > report 2> questions || code=$?

test "$code" = 1
test "$(grep -c '^Loop .*, FLAGGED for re-running$' report)" = 10000
test "$(grep -c '^BM [0-9]*  *100.0000  *5  *10.0  re-run loops .* and 1 more$' report)" = 10000
