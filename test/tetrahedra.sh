#!/bin/sh
# Runs the benchmark past its second key step. The digest is that of the first, untuned version,
# so this fails if a single packed byte changes.
set -e

mkdir -p tmp
stet build bench/main.stet -o tmp/tetrahedra
tmp/tetrahedra 100 52 > tmp/tetrahedra.txt
cat tmp/tetrahedra.txt
grep -q '^1,000,000 points, 34,930,764 pairs' tmp/tetrahedra.txt
grep -q 'digest dff8d9b7f3d0d6a0' tmp/tetrahedra.txt
grep -q '^all 52 steps came back exactly' tmp/tetrahedra.txt
