#!/bin/sh
# Finds the median of 16 million items with the optimized build, in the passes that README.md gives.
set -e
stet build bench/main.stet -o tmp/bench --quiet

# With the weights $1, or with none, the median is $2. With the limit $3, the three orders take $4,
# $5 and $6 passes.
check() {
  weights=$1 median=$2 limit=$3
  shift 3
  for order in scattered rising converging; do
    output=$(tmp/bench "$order" 16777216 "$limit" ${weights#none})
    echo "$order, weights $weights, memory $limit: $output"
    case $output in
      "median $median after $1 passes "*) shift ;;
      *) exit 1 ;;
    esac
  done
}

check none 8388608 100000 2 2 2
check none 8388608 1000 3 3 4
check none 8388608 32 8 8 21

# These medians were found by adding up the weights in order.
check even 8388608 1000 3 3 4
check even 8388608 32 9 8 22
check by_value 11863283 1000 3 3 3
check by_value 11863283 32 8 8 9
check uneven 8388615 1000 3 3 4
check uneven 8388615 32 7 8 18
check few_huge 8385866 1000 1 2 2
check few_huge 8385866 32 4 4 8
