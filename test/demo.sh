#!/bin/sh
# Compares the demo's answers with what sort(1) makes of a file with many duplicates.
set -e
stet build demo/main.stet -o tmp/demo --quiet
awk 'BEGIN { srand(1); for (i = 0; i < 300000; i++) print int(rand() * rand() * 90000) - 5000 }' \
  > tmp/amounts.txt

expected=$(sort -n tmp/amounts.txt | sed -n '150000p; 150001p; 297000p')
tmp/demo tmp/amounts.txt 500 > tmp/demo.out
cat tmp/demo.out
test "$(tail -n 3 tmp/demo.out | sed 's/.* is //')" = "$expected"

printf '1\nten\n' > tmp/bad.txt
if tmp/demo tmp/bad.txt 500 2> tmp/demo.err; then exit 1; fi
grep -q "line 2 isn't a whole number" tmp/demo.err
