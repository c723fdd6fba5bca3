#!/bin/sh
# Runs books that are large in one way each. They take a few seconds, and would take minutes if the
# work grew as the square of their size.
set -eu

size=300000
header=loop,time,station,backsight,intermediate,foresight

# Takes what the book is like, the exit code that it should give, and any options.
run() {
  title=$1 expected_code=$2
  shift 2
  code=0
  timeout 60 "$PROGRAM" marks book "$@" < answers > report 2> questions || code=$?
  if [ "$code" != "$expected_code" ]; then
    echo "$title: exit code $code, where 124 means that it took over a minute"
    exit 1
  fi
}

awk -v size=$size 'BEGIN { print "mark,height"; for (n = 0; n < size; n++) printf "BM %06d,100\n", n }' > marks
awk -v size=$size -v header=$header 'BEGIN {
  print header
  print "1,08:00,BM 000000,1,,"
  for (n = 1; n < size; n++) printf "1,08:30,bm%06d,,1,\n", n
  print "1,09:00,BM 000000,,,1"
}' > book
: > answers
run "one loop that visits every mark" 0
test "$(grep -c ' exact$' report)" = $size

awk -v size=$size -v header=$header 'BEGIN {
  print header
  for (n = 0; n < size / 3; n++) {
    printf "%d,08:00,BM 000000,1,,\n%d,08:30,BM 000001,,%.4f,\n%d,09:00,BM 000000,,,1\n", n, n, n / 10000, n
  }
}' > book
echo $((size / 3 * 2 + 1)) > answers
run "many loops that disagree about one station, and are all flagged" 1
test "$(grep -c 'FLAGGED for re-running$' report)" = $((size / 3))

awk -v size=$size -v header=$header 'BEGIN {
  print header
  for (n = 1; n <= size / 4; n++) {
    printf "%d,08:00,BM 000000,1,,\n%d,08:20,BM %06d,,1,\n", n, n, n
    printf "%d,08:40,BM %06d,,2,\n%d,09:00,BM 000000,,,1\n", n, n, n
  }
}' > book
awk -v size=$size 'BEGIN { for (n = 0; n < size / 4; n++) print 3 }' > answers
run "many stations that each have their loop flagged" 1
test "$(grep -c ' re-run loop [0-9]*$' report)" = $((size / 4))

awk -v size=$size -v header=$header 'BEGIN {
  print header
  for (n = 0; n < size / 3; n++) {
    printf "%d,08:00,BM 000000,1,,\n%d,08:30,BM 000000,,%.4f,\n%d,09:00,BM 000000,,,1\n", n, n, 2 + n / 10000, n
  }
}' > book
echo 2 > answers
run "many loops that are checked on one mark, with as many values that would each flag them all" 1
test "$(grep -c ', and flag loops 0, 1, 2 and [0-9]* more$' questions)" = $((size / 3))
test "$(grep -c '^It was checked on "BM 000000"' report)" = $((size / 3))

awk -v size=$size -v header=$header 'BEGIN {
  print header
  for (n = 0; n < size / 2; n++) printf "%d,08:00,BM %06d,1,,\n%d,09:00,BM %06d,,,2\n", n, n, n, n
}' > book
: > answers
run "many loops that are beyond the limit" 1
test "$(grep -c ' -1000.0 mm ' questions)" = $((size / 2))
test "$(grep -c '^Its misclosure is beyond' report)" = $((size / 2))

# Each loop of a chain is checked on a mark that the one before it sighted, 1 mm higher. The book has
# every `step`th loop, counting round and round, so a step of 1 is in order and 49999 is backward.
links=50000
awk -v links=$links 'BEGIN {
  print "mark,height\nT0,100\nPeg,"
  for (n = 1; n <= links; n++) print "T" n ","
}' > marks
chain() {
  awk -v links=$links -v header=$header -v step="$1" 'BEGIN {
    print header
    for (at = 0; at < links; at++) {
      n = at * step % links
      printf "%d,08:00,T%d,1,,\n%d,08:20,T%d,,0.999,\n", n, n, n, n + 1
      printf "%d,08:40,Peg,,%.3f,\n%d,09:00,T%d,,,1\n", n, (n == 0) + n / 1000, n, n
    }
  }' > book
}

for step in 1 49999 7919; do
  chain $step
  echo 3 > answers
  run "a chain with a step of $step, whose first loop is flagged" 1
  test "$(grep -c '^It stands on' report)" = $((links - 1))
  test "$(grep -c '^It rests on flagged loop 0\.$' report)" = $((links - 1))
  grep -q "^T$links  *150.0000 .* not repeated, resting on flagged loop 0$" report
done

run "a chain that all rests on a flag, so that none of it is saved" 1 --save-catalog unchanged
test "$(grep -c "^Didn't save the height of .* flagged loop 0\.$" questions)" = $links
cmp marks unchanged

chain 49999
printf 'line,08:00,T1,1,,\nline,09:00,T0,,,2\n' >> book
echo 2 > answers
run "a chain whose first new mark is in doubt, so that none of it is saved" 1 --save-catalog doubted
grep -q "^Didn't save the height of .T1., as loop line miscloses on it\.$" questions
test "$(grep -c ' as it stands on "T1", which is in doubt\.$' questions)" = $links
cmp marks doubted

awk -v links=$links -v header=$header 'BEGIN {
  print header
  for (n = 0; n < links; n++) {
    printf "a%d,08:00,Peg,1,,\na%d,08:30,T%d,,1,\na%d,09:00,Peg,,,1\n", n, n, n + 1, n
    printf "b%d,08:00,T0,1,,\nb%d,08:30,Peg,,1,\nb%d,09:00,T0,,,1\n", n, n, n
  }
}' > book
: > answers
run "many loops on one mark, whose height is carried from as many" 0
test "$(grep -c "carried from loops b0, b1, b2 and $((links - 3)) more\.$" report)" = $links

# Prints a catalog whose marks, after the first, all have this height.
catalog_at() {
  awk -v size=$size -v height="$1" 'BEGIN {
    printf "mark,height,note\r\nT0,100,\r\n"
    for (n = 1; n < size; n++) printf "T%d,%s,\"peg, red\"\r\n", n, height
  }'
}

catalog_at "" > marks
awk -v size=$size -v header=$header 'BEGIN {
  print header
  print "1,08:00,T0,1,,"
  for (n = size - 1; n > 0; n--) printf "1,08:30,T%d,,0.5,\n", n
  print "1,09:00,T0,,,1"
}' > book
run "one loop that sets every mark, from the last to the first" 0 --save-catalog filled
test "$(cat questions)" = "Saved $((size - 1)) new heights to filled."
catalog_at 100.5000 | cmp - filled
