#!/bin/sh
# Searches millions of items for 999 quantiles with the optimized build, with a call at every item.
set -e
stet build bench/many_ranks.stet -o tmp/many_ranks --quiet

# With the call $1, a search of $2 items has to give every answer within ten seconds, and a first
# line that matches $3.
check() {
  timeout 10 tmp/many_ranks "$1" "$2" > tmp/many_ranks.out || { echo "$1: exit $?"; exit 1; }
  echo "$1, $2 items: $(head -n 1 tmp/many_ranks.out)"
  head -n 1 tmp/many_ranks.out | grep -qx "$3"
  step=$(($2 / 1000))
  test "$(tail -n +2 tmp/many_ranks.out)" = "$(seq $((step - 1)) $step $((999 * step - 1)))"
}

for call in no_call wobble double fall; do check $call 4000000 '[123] passes'; done
check wobble 16000000 '[123] passes'
check ask 16000000 '3 passes, 88012 held'
