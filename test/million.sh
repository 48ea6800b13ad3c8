#!/bin/sh
# Runs the demo on a million points, which tests optimized code on several cores, at three depths.
set -e

mkdir -p tmp
stet build demo/main.stet -o tmp/million
tmp/million 100 > tmp/million.txt
cat tmp/million.txt
grep -q '^1,000,000 points' tmp/million.txt
grep -q '^all 50 steps came back exactly' tmp/million.txt
grep -q '^F64: 35.08 bits a value' tmp/million.txt
grep -q '^F32: 6.09 bits a value' tmp/million.txt

# Fails unless the demo takes at most these bits a value as F64 and as F32, at this depth.
expect_at_most() {
  tmp/million 100 "$1" > tmp/million.txt
  cat tmp/million.txt
  grep -q '^all 50 steps came back exactly' tmp/million.txt
  awk -v wide="$2" -v narrow="$3" '
    $1 == "F64:" && $2 <= wide || $1 == "F32:" && $2 <= narrow { met++ }
    END { exit met != 2 }
  ' tmp/million.txt
}

expect_at_most 4 24 3.0
expect_at_most 8 16 3.0

for depth in 0 9 deep; do
  status=0
  tmp/million 3 $depth 2> tmp/million.txt || status=$?
  test $status = 2
  grep -q 'usage: demo' tmp/million.txt
done
