#!/bin/sh
# Runs the benchmark past its second key step. The digest is that of the first, untuned version,
# so this fails if the plan or a single byte of a block changes.
set -e

mkdir -p tmp
stet build bench/main.stet -o tmp/tetrahedra
tmp/tetrahedra 100 52 > tmp/tetrahedra.txt
cat tmp/tetrahedra.txt
grep -q '^1,000,000 points, 34,930,764 pairs' tmp/tetrahedra.txt
grep -q 'digest 690fcfa993bc7e47' tmp/tetrahedra.txt
grep -q '^all 52 steps came back exactly' tmp/tetrahedra.txt
