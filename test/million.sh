#!/bin/sh
# Runs the demo on a million points, which is the only test of optimized code on several cores.
set -e

mkdir -p tmp
stet build demo/main.stet -o tmp/million
tmp/million 100 > tmp/million.txt
cat tmp/million.txt
grep -q '^1,000,000 points' tmp/million.txt
grep -q '^all 50 steps came back exactly' tmp/million.txt
grep -q '^F64: 35.08 bits a value' tmp/million.txt
grep -q '^F32: 6.09 bits a value' tmp/million.txt
