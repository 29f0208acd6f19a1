#!/bin/sh
# Compares the demo's answers with what sort(1) makes of a file with many duplicates.
set -e
stet build demo/main.stet -o tmp/demo --quiet
awk 'BEGIN { srand(1); for (i = 0; i < 300000; i++) print int(rand() * rand() * 90000) - 5000 }' \
  > tmp/amounts.txt

expected=$(sort -n tmp/amounts.txt | sed -n '150000p; 150001p; 297000p')
tmp/demo tmp/amounts.txt 500 > tmp/demo.out
cat tmp/demo.out
test "$(tail -n 3 tmp/demo.out | sed 's/.* is //')" = "$expected"

# Given the arguments from $3 on, the demo has to exit with $1 and have $2 in its message. It
# mustn't print anything else, or say that the file changed.
check_fails() {
  expected_status=$1 message=$2
  shift 2
  status=0
  tmp/demo "$@" > tmp/demo.out 2> tmp/demo.err || status=$?
  test "$status" -eq "$expected_status"
  test ! -s tmp/demo.out
  grep -qF "$message" tmp/demo.err
  if grep -q changed tmp/demo.err; then exit 1; fi
}

# On a file of the lines $1, the demo has to fail with the message $2.
check_refused() {
  printf "$1" > tmp/bad.txt
  check_fails 1 "$2" tmp/bad.txt 1000
}

check_refused '1\nten\n' "line 2 isn't a whole number"

answers() { tail -n 3 tmp/demo.out | sed 's/.* is //' | tr '\n' ' '; }

echo 5 > tmp/rows.txt
check_fails 2 'usage: demo FILE MEMORY_LIMIT'
check_fails 2 'usage: demo FILE MEMORY_LIMIT' tmp/rows.txt x
check_fails 1 'memory_limit is 95, and these ranks need 96' tmp/rows.txt 95
check_fails 1 tmp/no_such_file.txt tmp/no_such_file.txt 1000
tmp/demo tmp/rows.txt 96 > tmp/demo.out
test "$(answers)" = '5 5 5 '

# Runs the demo on a file that's been edited by the sed script $1 when it's read the second time.
# The first read is of a named pipe, and the edited file takes its name before that read can end.
run_on_changing_file() {
  rm -f tmp/changing.txt
  mkfifo tmp/changing.txt
  sed "$1" tmp/original.txt > tmp/edited.txt
  timeout 60 sh -c '{
    cat tmp/original.txt
    mv tmp/edited.txt tmp/changing.txt
  } > tmp/changing.txt' &

  status=0
  timeout 60 tmp/demo tmp/changing.txt 1000 > tmp/demo.out 2> tmp/demo.err || status=$?
  wait
  cat tmp/demo.out tmp/demo.err
}

# After the edit $1, the demo has to say so, fail with the reason $2, and print only the first pass.
check_change_is_reported() {
  run_on_changing_file "$1"
  test "$status" -eq 1
  head -n 4 tmp/unchanged.out | diff - tmp/demo.out
  grep -q 'the items changed' tmp/demo.err
  grep -qF "$2" tmp/demo.err
}

awk 'BEGIN { for (row = 0; row < 10000; row++) print row * 7919 % 10000 }' > tmp/original.txt
run_on_changing_file ''
test "$status" -eq 0
grep -q 'low_median is 4999$' tmp/demo.out
cp tmp/demo.out tmp/unchanged.out

check_change_is_reported 's/^17$/9017/' 'contradict the earlier passes'
check_change_is_reported 's/^17$/18/; s/^9017$/9016/' 'contradict the earlier passes'
check_change_is_reported '/^17$/d' 'this pass had 9999 items'
check_change_is_reported '3s/.*/ten/' "line 3 isn't a whole number"

# A file without weights has its candidates counted as items.
grep -q 'low_median is between [0-9]* and [0-9]*, among at most [0-9]* items$' tmp/unchanged.out

for rows in '10 3\n20\n30 4\n40 1\n' ' 10\t3\r\n20 \n30 \t +4\n40  1'; do
  printf "$rows" > tmp/rows.txt
  tmp/demo tmp/rows.txt 1000 > tmp/demo.out
  test "$(grep After tmp/demo.out)" = 'After pass 1:'
  test "$(answers)" = '30 30 40 '
done

# Spells out some good lines for `check_refused`, with $1 as the third.
third() { printf '%s' "10 3\n20\n$1\n40 1\n"; }

check_refused "$(third '30 -4')" "line 3 is refused: a weight can't be negative"
check_refused "$(third '-30 -9223372036854775808')" "line 3 is refused: a weight can't be negative"
check_refused "$(third '30 9999999999999998')" \
  "line 3 is refused: the weights given in one pass can't"
for line in '30 4 5' '30 4.5' 'ten 4' '30,4' '30\r4' '30 99999999999999999999' ''; do
  check_refused "$(third "$line")" "line 3 isn't a whole number"
done

no_spaces="is refused: numbers can't have spaces between thousands"
check_refused '1 000\n2 500\n3 250\n' "line 1 $no_spaces"
check_refused '2 500\n-3 050\n' "line 2 $no_spaces"

printf '1 0\n2 500\n3  050\n4 0050\n5 05\n' > tmp/rows.txt
tmp/demo tmp/rows.txt 1000 > tmp/demo.out
test "$(answers)" = '2 2 4 '
printf '1\t050\n' > tmp/rows.txt
tmp/demo tmp/rows.txt 1000 > tmp/demo.out
test "$(answers)" = '1 1 1 '

check_refused '1 0\n2 0\n' 'a stream of 2 items with a total weight of 0 has no low_median'
check_refused '' 'a stream of 0 items has no low_median'

# Prints each number under $1, with itself as its weight.
amounts() {
  awk -v count="$1" 'BEGIN { for (row = 0; row < count; row++) print n = row * 7919 % count, n }'
}

amounts 10000 > tmp/original.txt
run_on_changing_file ''
test "$status" -eq 0
test "$(answers)" = '7071 7071 9949 '
grep -q 'low_median is between [0-9]* and [0-9]*, weighing at most [0-9]*$' tmp/demo.out
if grep -q among tmp/demo.out; then exit 1; fi
cp tmp/demo.out tmp/unchanged.out

check_change_is_reported 's/^17 17$/17 18/; s/^18 18$/18 17/' 'contradict the earlier passes'
check_change_is_reported 's/^17 17$/17 18/' 'contradict the earlier passes'
check_change_is_reported 's/^0 0$/1 0/' 'contradict the earlier passes'
check_change_is_reported '3s/ / -/' 'line 3 is refused'
check_change_is_reported 's/^17 17$/17 017/' 'spaces between thousands'

run_on_changing_file 's/^1 1$/1/'
test "$status" -eq 0
diff tmp/unchanged.out tmp/demo.out

amounts 1000000 > tmp/amounts.txt
timeout 10 tmp/demo tmp/amounts.txt 1000 > tmp/demo.out
grep -q 'low_median is 707106$' tmp/demo.out
