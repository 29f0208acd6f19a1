#!/bin/sh
# Compares the demo's answers with what sort(1) makes of a file with many duplicates.
set -e
stet build demo/main.stet -o tmp/demo --quiet
awk 'BEGIN { srand(1); for (i = 0; i < 300000; i++) print int(rand() * rand() * 90000) - 5000 }' \
  > tmp/amounts.txt

expected=$(sort -n tmp/amounts.txt | sed -n '150000p; 150001p; 297000p')
tmp/demo tmp/amounts.txt 500 > tmp/demo.out
cat tmp/demo.out
test "$(tail -n 3 tmp/demo.out | sed 's/.* is //')" = "$expected"

printf '1\nten\n' > tmp/bad.txt
if tmp/demo tmp/bad.txt 500 2> tmp/demo.err; then exit 1; fi
grep -q "line 2 isn't a whole number" tmp/demo.err
if grep -q changed tmp/demo.err; then exit 1; fi

# Runs the demo on a file that's been edited by the sed script $1 when it's read the second time.
# The first read is of a named pipe, and the edited file takes its name before that read can end.
run_on_changing_file() {
  rm -f tmp/changing.txt
  mkfifo tmp/changing.txt
  sed "$1" tmp/original.txt > tmp/edited.txt
  timeout 60 sh -c '{
    cat tmp/original.txt
    mv tmp/edited.txt tmp/changing.txt
  } > tmp/changing.txt' &

  status=0
  timeout 60 tmp/demo tmp/changing.txt 1000 > tmp/demo.out 2> tmp/demo.err || status=$?
  wait
  cat tmp/demo.out tmp/demo.err
}

# After the edit $1, the demo has to say so, fail with the reason $2, and print only the first pass.
check_change_is_reported() {
  run_on_changing_file "$1"
  test "$status" -eq 1
  head -n 4 tmp/unchanged.out | diff - tmp/demo.out
  grep -q 'the items changed' tmp/demo.err
  grep -qF "$2" tmp/demo.err
}

awk 'BEGIN { for (row = 0; row < 10000; row++) print row * 7919 % 10000 }' > tmp/original.txt
run_on_changing_file ''
test "$status" -eq 0
grep -q 'low_median is 4999$' tmp/demo.out
cp tmp/demo.out tmp/unchanged.out

check_change_is_reported 's/^17$/9017/' 'contradict the earlier passes'
check_change_is_reported 's/^17$/18/; s/^9017$/9016/' 'contradict the earlier passes'
check_change_is_reported '/^17$/d' 'this pass had 9999 items'
check_change_is_reported '3s/.*/ten/' "line 3 isn't a whole number"
